// Series of bits, for claims to use. Each is read as if zeros went on forever on both sides of it.

part proofs/streams

pub spec fn bit(bits: [Bool], at: Int) -> Bool { 0 <= at < bits.size and bits[at] }

// Each byte's highest bit comes first.
pub spec fn byte_bit(bytes: [u8], at: Int) -> Bool {
  opaque

  0 <= at < 8 * bytes.size and has_bit(bytes[at / 8], 7 - at % 8)
}

// Whether the bytes have these bits from `from` on, and then only zeros.
pub spec fn spells(bytes: [u8], from: Int, bits: [Bool]) -> Bool {
  opaque

  every at in from..max(8 * bytes.size, from + bits.size) {
    byte_bit(bytes, at) == bit(bits, at - from)
  }
}

// Whether `padded` is these bytes, followed by any number of zeros.
pub spec fn is_padded(padded: [u8], bytes: [u8]) -> Bool {
  padded.starts_with(bytes) and every i in bytes.size..padded.size { padded[i] == 0 }
}

// The low bits of a number, highest first.
pub spec fn low_bits(value: u64, count: Int) -> [Bool] {
  opaque

  claim result.size == max(count, 0)

  range_list(0, count).map(at => has_bit(value, count - 1 - at))
}

// Whether there are no bits, or else a one among the last 32.
pub spec fn ends_soon(bits: [Bool]) -> Bool {
  opaque

  bits.size == 0 or any at in bits.size - 32..bits.size { bit(bits, at) }
}

// Whether two series first differ at `at`, where it's `high` that has the one.
pub spec fn is_below(low: [Bool], high: [Bool], at: Int) -> Bool {
  opaque

  not bit(low, at)
    and bit(high, at)
    and every before in 0..at { bit(low, before) == bit(high, before) }
}
