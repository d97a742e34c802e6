// Why the buffer has all the bits so far, though each store only writes the last word.

part of writer

// Whether the word has the last 64 bits.
pub spec fn ends_with(bits: [Bool], word: u64) -> Bool {
  opaque

  every k in 0..64 { has_recent_bit(bits, word, k) }
}

spec fn has_recent_bit(bits: [Bool], word: u64, k: Int) -> Bool {
  opaque

  has_bit(word, k) == bit(bits, bits.size - 1 - k)
}

// Whether this is the byte at `i` when the bits are packed.
spec fn is_byte(bits: [Bool], i: Int, byte: u8) -> Bool {
  opaque

  every k in 0..8 { has_bit(byte, k) == bit(bits, 8 * i + 7 - k) }
}

// Whether the moved bytes are right, and so are the first `count` of the buffer's.
spec fn Writer.holds(self, buffer: Buffer, count: Int) -> Bool {
  ends_with(@bits, @recent)
    and @bits.size == 8 * @moved.size + @end - 7
    and @end >= (if @moved.size == 0 { 7 } else { 64 })
    and @end < 8 * buffer_size + max_stored_bits
    and (every i in 0..@moved.size { is_byte(@bits, i, @moved[i]) })
    and every i in 8..min(8 + count, buffer.size) { is_byte(@bits, @moved.size + i - 8, buffer[i]) }
}

proof fn recent_bit(bits: [Bool], word: u64, k: Int) {
  require ends_with(bits, word), k < 64

  claim has_bit(word, k) == bit(bits, bits.size - 1 - k)
}

pub proof fn shift_in(bits: [Bool], word: u64, value: u64, count: Int) {
  require ends_with(bits, word), 0 <= count < 64, value >> count == 0

  claim ends_with(bits + low_bits(value, count), (word <<% count) | value)

  prove every k in 0..64 {
    has_recent_bit(bits + low_bits(value, count), (word <<% count) | value, k)
  } by {
    streams.shifted_in(word, value, count, k)
  }
}

proof fn byte_of_recent(bits: [Bool], recent: u64, padding: Int, j: Int, i: Int) {
  require ends_with(bits, recent), 0 <= padding < 8, 0 <= j < 8
  require bits.size + padding == 8 * (i + 8 - j)

  spec byte = u8.wrap((recent <<% padding) >> (56 - 8 * j))
  claim is_byte(bits, i, byte)

  prove every k in 0..8 { has_bit(byte, k) == bit(bits, 8 * i + 7 - k) } by {
    streams.bit_of_word_byte(recent <<% padding, j, k)
    recent_bit(bits, recent, 56 - 8 * j + k - padding)
  }
}

proof fn last_word_is_stored(writer: Writer, before: Buffer, after: Buffer) {
  spec at = writer.end >> 3

  require writer.holds(before, at - 8), at + 8 <= after.size
  require after[..at] == before[..at], after.load_be64(at) == writer.recent <<% (~writer.end & 7)

  claim writer.is_stored(after)

  prove every i in 8..8 + at { is_byte(writer.bits, writer.moved.size + i - 8, after[i]) } by {
    if i >= at {
      streams.byte_of_load(after, at, i - at)
      byte_of_recent(writer.bits, writer.recent, ~writer.end & 7, i - at, writer.moved.size + i - 8)
    }
  }
}

proof fn last_one_is_recent(writer: Writer, buffer: Buffer) {
  require writer.is_stored(buffer), streams.ends_soon(writer.bits)

  spec zeros = writer.recent.trailing_zeros()
  claim if writer.recent == 0 {
    writer.bits.size == 0 and writer.moved.size == 0
  } else {
    zeros + 8 <= writer.end
  }
}

proof fn bytes_spell_bits(writer: Writer, buffer: Buffer, size: Int) {
  spec zeros = writer.recent.trailing_zeros()

  require writer.is_stored(buffer), writer.recent != 0
  require size == (writer.end - zeros) >> 3, 1 <= size <= buffer.size - 8

  spec bytes = writer.moved + buffer[8..8 + size]
  claim spells(bytes, 0, writer.bits) and bytes.last() != 0

  recent_bit(writer.bits, writer.recent, zeros)
}
