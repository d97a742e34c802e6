// Says what a key's encoding is, for claims to use. Nothing here is compiled.

import ./codes
import ./plans { Plan }
import ./ranges
import ./streams { bit, is_below, spells }

part proofs/format

// What a plan means. Its symbols are the end of a key, and then each range.
pub spec data Format { plan: Plan }

pub spec fn Format.is_sound(self) -> Bool {
  opaque

  @plan.has_sound_ranges() and codes.is_tree(@plan.lengths)
}

// An unsound plan has no symbols.
pub spec fn Format.count(self) -> Int {
  opaque

  claim 0 <= result <= (1 << 20) + 1 and (result > 0) == @is_sound()

  if @is_sound() { @plan.lengths.size } else { 0 }
}

pub spec fn Format.start(self, symbol: Int) -> [u8] {
  opaque

  claim result.size <= 255
  claim (result.size > 0) == (0 < symbol < @count())

  if 0 < symbol < @count() { @plan.starts[symbol - 1] } else { [] }
}

pub spec fn Format.prefix_size(self, symbol: Int) -> Int {
  opaque

  claim 0 <= result <= @start(symbol).size
  claim (result > 0) == (0 < symbol < @count())

  if not (0 < symbol < @count()) { return 0 }
  ranges.prefix_is_never_empty(@plan.starts, symbol - 1)
  ranges.prefix_size(@plan.starts, symbol - 1)
}

pub spec fn Format.prefix(self, symbol: Int) -> [u8] { @start(symbol)[..@prefix_size(symbol)] }

pub spec fn Format.length(self, symbol: Int) -> Int {
  opaque

  claim 1 <= result <= 32

  if 0 <= symbol < @count() { @plan.lengths[symbol] } else { 1 }
}

// A symbol's code, in the high bits of a number.
pub spec fn Format.number(self, symbol: Int) -> u32 {
  opaque

  if not (0 <= symbol < @count()) { return 0 }
  codes.codes_ascend(@plan.lengths, symbol, @count())
  u32(codes.code_at(@plan.lengths, symbol))
}

// A symbol's code, highest bit first.
pub spec fn Format.code(self, symbol: Int) -> [Bool] {
  opaque

  claim result.size == @length(symbol)

  range_list(0, @length(symbol)).map(at => has_bit(@number(symbol), 31 - at))
}

// The last symbol whose start isn't above the key.
pub spec fn Format.symbol_of(self, key: [u8]) -> Int {
  opaque

  @plan.starts.find_where(start => key.less(start)) else @plan.starts.size
}

// Repeatedly finds the range of what's left of the key, writes its code and consumes its prefix.
pub spec fn Format.bits(self, key: [u8]) -> [Bool] {
  opaque

  decreases key.size

  claim result.size <= 32 * key.size

  symbol = @symbol_of(key)
  size = @prefix_size(symbol)
  if 0 < size <= key.size { @code(symbol) + @bits(key[size..]) } else { [] }
}

// Whether the bytes are the key's encoding, followed by any number of zeros.
pub spec fn Format.encodes(self, key: [u8], bytes: [u8]) -> Bool { spells(bytes, 0, @bits(key)) }

pub proof fn Format.keeps_order(self, a: [u8], b: [u8], encoded_a: [u8], encoded_b: [u8]) {
  require @is_sound(), @encodes(a, encoded_a), @encodes(b, encoded_b)

  claim if a.less(b) { encoded_a.less(encoded_b) }
  claim if b.less(a) { encoded_b.less(encoded_a) }

  if a.less(b) {
    streams.bytes_sort_as_bits(encoded_a, encoded_b, @bits(a), @bits(b), @difference(a, b))
  }

  if b.less(a) {
    streams.bytes_sort_as_bits(encoded_b, encoded_a, @bits(b), @bits(a), @difference(b, a))
  }
}

pub proof fn Format.limits_growth(self, key: [u8], encoded: [u8]) {
  require @encodes(key, encoded), encoded.last() != 0

  claim encoded.size <= 4 * key.size
}

// A prefix that has ranges of its own costs no more than one byte does.
pub proof fn Format.limits_growth_after(self, prefix: [u8], key: [u8], encoded: [u8]) {
  require @is_sound(), @encodes(key, encoded), encoded.last() != 0, key.starts_with(prefix)
  require @plan.starts.has(prefix)
  require ranges.end_of(prefix).is_empty() or @plan.starts.has(ranges.end_of(prefix))

  claim encoded.size <= 4 + 4 * (key.size - prefix.size)

  @first_step(key)
  symbol = @symbol_of(key)
  ranges.prefix_is_consumed(@plan.starts, symbol - 1, prefix, key)
  prove @bits(key).size <= 32 + 32 * (key.size - prefix.size)
}
