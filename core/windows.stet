// Reads an encoding's bits a word at a time, as if zeros went on forever after it.

import ./streams { byte_at, byte_bit }

// A word that's loaded from the byte where a bit is has at least this many bits from there on.
pub const window_bits = 57

// Whether a word begins with the `count` bits that the bytes have from `at` on.
pub spec fn is_window(word: u64, bytes: [u8], at: Int, count: Int) -> Bool {
  opaque

  every k in 0..count { has_window_bit(word, bytes, at, k) }
}

spec fn has_window_bit(word: u64, bytes: [u8], at: Int, k: Int) -> Bool {
  opaque

  has_bit(word, 63 - k) == byte_bit(bytes, at + k)
}

// Returns the first eight bytes, padded with zeros.
pub inline fn first_word(bytes: [u8]) -> u64 {
  claim has_bytes(result, bytes, 0) by { cases min(bytes.size, 8) }

  if bytes.size < 4 { return bytes.load_le64_padded().swap_bytes() }
  second = min(4, bytes.size - 4)
  (u64(bytes.load_be32(0)) << 32) | (u64(bytes.load_be32(second)) << (32 - 8 * second))
}

// Returns the bits from this one on, of which at least 57 are the encoding's or padding.
pub inline fn window_at(source: [u8], at: Size) -> u64 {
  claim if at < 8 * source.size { is_window(result, source, at, window_bits) }

  word_at = min(at >> 3, source.size - 8)
  word = source.load_be64(word_at)
  prove every j in 0..8 {
    u8.wrap(word >> (56 - 8 * j)) == byte_at(source, word_at + j)
  } by {
    streams.byte_of_load(source, word_at, j)
  }

  proof bytes_make_window(word, source, word_at, at - 8 * word_at + window_bits)
  proof if at < 8 * source.size {
    window_slides(
      word,
      source,
      8 * word_at,
      at - 8 * word_at + window_bits,
      at - 8 * word_at,
      window_bits,
    )
  }

  word <<% (at - 8 * word_at)
}

pub inline fn without_padding(encoded: [u8]) -> [u8] {
  claim streams.is_padded(encoded, result) and result.last() != 0

  if encoded.last() != 0 { return encoded }
  last = encoded.find_last_where(byte => byte != 0) else return []
  encoded[..last + 1]
}

pub spec fn has_bytes(word: u64, bytes: [u8], from: Int) -> Bool {
  every j in 0..8 { u8.wrap(word >> (56 - 8 * j)) == byte_at(bytes, from + j) }
}

// A word that has the last byte is right about all the zeros after it too.
pub proof fn bytes_make_window(word: u64, bytes: [u8], from: Int, count: Int) {
  require has_bytes(word, bytes, from), 0 <= from, count <= 64 or bytes.size <= from + 8

  claim is_window(word, bytes, 8 * from, count)

  prove every k in 0..count { has_window_bit(word, bytes, 8 * from, k) } by {
    streams.bit_of_byte(bytes, from + k / 8, 7 - k % 8)
    if k < 64 { streams.bit_of_word_byte(word, k / 8, 7 - k % 8) }
  }
}

pub proof fn word_pads_bytes(word: u64, bytes: [u8]) {
  require has_bytes(word, bytes, 0), bytes.size < 8

  claim streams.is_padded(word.be_bytes(), bytes)
}

pub proof fn window_bit(word: u64, bytes: [u8], at: Int, count: Int, k: Int) {
  require is_window(word, bytes, at, count), 0 <= k < count

  claim has_bit(word, 63 - k) == byte_bit(bytes, at + k)
}

pub proof fn window_slides(word: u64, bytes: [u8], at: Int, count: Int, shift: Int, left: Int) {
  require is_window(word, bytes, at, count), 0 <= shift < 64, left <= count - shift

  claim is_window(word <<% shift, bytes, at + shift, left)

  prove every k in 0..left { has_window_bit(word <<% shift, bytes, at + shift, k) } by {
    window_bit(word, bytes, at, count, k + shift)
  }
}

pub proof fn window_narrows(word: u64, bytes: [u8], at: Int, count: Int, left: Int) {
  require is_window(word, bytes, at, count), left <= count

  claim is_window(word, bytes, at, left)
}

pub proof fn padding_is_unseen(word: u64, padded: [u8], bytes: [u8], at: Int, count: Int) {
  require is_window(word, padded, at, count), streams.is_padded(padded, bytes), 0 <= at

  claim is_window(word, bytes, at, count)
}

// Whether the bytes' last one is just before `end`.
pub spec fn is_end(bytes: [u8], end: Int) -> Bool {
  opaque

  claim if result { 0 < end <= 8 * bytes.size and byte_bit(bytes, end - 1) }

  byte_bit(bytes, end - 1) and every at in end..8 * bytes.size { not byte_bit(bytes, at) }
}

pub proof fn end_is_found(bytes: [u8]) {
  require bytes.size > 0, bytes.last() != 0

  spec last = bytes[bytes.size - 1]
  spec end = 8 * bytes.size - last.trailing_zeros()
  claim is_end(bytes, end)
}

pub proof fn zeros_follow_end(bytes: [u8], end: Int, at: Int, count: Int) {
  require is_end(bytes, end), end <= at

  claim is_window(0, bytes, at, count) and streams.spells(bytes, at, [])
}
