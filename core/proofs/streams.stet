// Lemmas that tie series of bits to bytes and words.

part of streams

pub proof fn spells_at(bytes: [u8], from: Int, bits: [Bool], at: Int) {
  require spells(bytes, from, bits), from <= at

  claim byte_bit(bytes, at) == bit(bits, at - from)
}

pub proof fn agree_before(low: [Bool], high: [Bool], at: Int, before: Int) {
  require is_below(low, high, at), before < at

  claim bit(low, before) == bit(high, before)
}

pub proof fn stays_below(front: [Bool], low: [Bool], high: [Bool], at: Int) {
  require is_below(low, high, at)

  claim is_below(front + low, front + high, front.size + at)
}

// The highest bit below `limit` at which two numbers differ.
pub spec fn top_difference(low: u64, high: u64, limit: Int) -> Int {
  opaque

  require 0 <= limit < 64, low < high, low >> limit == high >> limit
  decreases limit

  claim 0 <= result < limit and not has_bit(low, result) and has_bit(high, result)
  claim low >> (result + 1) == high >> (result + 1)

  if low >> (limit - 1) == high >> (limit - 1) {
    top_difference(low, high, limit - 1)
  } else {
    limit - 1
  }
}

pub proof fn agree_above(a: u64, b: u64, limit: Int, k: Int) {
  require 0 <= limit <= k < 64, a >> limit == b >> limit

  claim has_bit(a, k) == has_bit(b, k) by bits
}

pub spec fn byte_at(bytes: [u8], i: Int) -> u8 {
  if 0 <= i < bytes.size { bytes[i] } else { 0 }
}

pub proof fn bit_of_byte(bytes: [u8], i: Int, k: Int) {
  require 0 <= i, 0 <= k < 8

  claim byte_bit(bytes, 8 * i + 7 - k) == has_bit(byte_at(bytes, i), k)
}

// The first bit at which the bytes at `i` differ.
spec fn byte_difference(low: [u8], high: [u8], i: Int) -> Int {
  opaque

  require 0 <= i, byte_at(low, i) < byte_at(high, i)

  claim 8 * i <= result < 8 * i + 8 and not byte_bit(low, result) and byte_bit(high, result)
  claim every at in 8 * i..result { byte_bit(low, at) == byte_bit(high, at) }

  k = top_difference(byte_at(low, i), byte_at(high, i), 8)
  bit_of_byte(low, i, k)
  bit_of_byte(high, i, k)
  prove every at in 8 * i..8 * i + 7 - k { byte_bit(low, at) == byte_bit(high, at) } by {
    bit_of_byte(low, i, 8 * i + 7 - at)
    bit_of_byte(high, i, 8 * i + 7 - at)
    agree_above(byte_at(low, i), byte_at(high, i), k + 1, 8 * i + 7 - at)
  }

  8 * i + 7 - k
}

// Bytes sort as the bits that they spell do, however many zeros they end with.
pub proof fn bytes_sort_as_bits(a: [u8], b: [u8], low: [Bool], high: [Bool], at: Int) {
  require spells(a, 0, low), spells(b, 0, high), is_below(low, high, at)

  claim a.less(b)

  first_difference_decides(a, b, at, 0)
}

proof fn first_difference_decides(a: [u8], b: [u8], at: Int, i: Int) {
  require not byte_bit(a, at), byte_bit(b, at)
  require every before in 0..at { byte_bit(a, before) == byte_bit(b, before) }
  require 0 <= 8 * i <= at, i <= a.size, i < b.size, a[..i] == b[..i]
  decreases at - 8 * i

  claim a.less(b)

  less_past(a, b, i)
  if i == a.size or a[i] < b[i] { return }
  if b[i] < a[i] {
    other = byte_difference(b, a, i)
    prove at <= other
    prove other <= at
    return
  }

  if at < 8 * i + 8 {
    bit_of_byte(a, i, 8 * i + 7 - at)
    bit_of_byte(b, i, 8 * i + 7 - at)
    return
  }

  first_difference_decides(a, b, at, i + 1)
}

pub proof fn low_bit(value: u64, count: Int, at: Int) {
  require 0 <= at < count

  claim low_bits(value, count)[at] == has_bit(value, count - 1 - at)
}

pub proof fn shifted_right(word: u64, count: Int, k: Int) {
  require 0 <= count < 64, 0 <= k < 64

  claim has_bit(word >> count, k) == has_bit(word, k + count) by bits
}

pub proof fn shifted_in(word: u64, value: u64, count: Int, k: Int) {
  require 0 <= count < 64, 0 <= k < 64, value >> count == 0

  claim has_bit((word <<% count) | value, k)
    == if k < count { has_bit(value, k) } else { has_bit(word, k - count) } by bits
}

pub proof fn byte_of_load(bytes: [u8], at: Int, j: Int) {
  require 0 <= at, at + 8 <= bytes.size, 0 <= j < 8

  claim bytes[at + j] == u8.wrap(bytes.load_be64(at) >> (56 - 8 * j))
}

pub proof fn bit_of_word_byte(word: u64, j: Int, k: Int) {
  require 0 <= j < 8, 0 <= k < 8

  claim has_bit(u8.wrap(word >> (56 - 8 * j)), k) == has_bit(word, 56 - 8 * j + k) by bits
}

pub proof fn low_bits_join(first: u64, first_count: Int, second: u64, second_count: Int) {
  require 0 <= first_count, 0 <= second_count, first_count + second_count < 64
  require second >> second_count == 0

  spec both = (first <<% second_count) | second
  spec count = first_count + second_count
  spec joined = low_bits(first, first_count) + low_bits(second, second_count)
  claim low_bits(both, count) == joined

  prove every at in 0..count { low_bits(both, count)[at] == joined[at] } by {
    low_bit(both, count, at)
  }
}

// Bits have only one spelling, apart from zeros at its end.
pub proof fn spelling_is_unique(bytes: [u8], other: [u8], bits: [Bool]) {
  require spells(bytes, 0, bits), spells(other, 0, bits), bytes.last() != 0

  claim is_padded(other, bytes) and not other.less(bytes)

  prove every i in 0..max(bytes.size, other.size) { byte_at(bytes, i) == byte_at(other, i) } by {
    at = if byte_at(bytes, i) < byte_at(other, i) {
      byte_difference(bytes, other, i)
    } else {
      byte_difference(other, bytes, i)
    }

    spells_at(bytes, 0, bits, at)
    spells_at(other, 0, bits, at)
  }

  prove byte_at(bytes, bytes.size - 1) == byte_at(other, bytes.size - 1)

  less_past(other, bytes, bytes.size)
}

pub proof fn padding_changes_nothing(padded: [u8], bytes: [u8], bits: [Bool]) {
  require is_padded(padded, bytes)

  claim spells(padded, 0, bits) == spells(bytes, 0, bits)
}
