// An output is a few codes that are written together. They're kept above a byte for their length.

import ./streams { low_bits }

pub const max_output_bits = 24

pub spec fn is_output(output: u32) -> Bool {
  output & 0xff <= max_output_bits and u64(output >> 8) >> Int(output & 63) == 0
}

pub spec fn output_bits(output: u32) -> [Bool] { low_bits(output >> 8, output & 63) }

// Returns an output that has the codes of both, or none if they don't fit.
pub inline fn join(first: u32, second: u32) -> u32? {
  proved require is_output(first), is_output(second)

  claim if result is some(both) {
    is_output(both) and output_bits(both) == output_bits(first) + output_bits(second)
  }

  length = (first & 0xff) + (second & 0xff)
  if length > max_output_bits { return none }
  both = ((first & ~0xff) << Int(second & 0xff)) | (second & ~0xff) | length
  prove first & 63 == first & 0xff and second & 63 == second & 0xff
  proof parts_stay_apart(first, second, first & 0xff, second & 0xff, length)
  proof streams.low_bits_join(first >> 8, first & 63, second >> 8, second & 63)
  both
}

proof fn parts_stay_apart(first: u32, second: u32, first_length: Int, shift: Int, length: u32) {
  require 0 <= first_length,
    0 <= shift,
    first_length + shift <= max_output_bits,
    length <= max_output_bits
  require u64(first >> 8) >> first_length == 0, u64(second >> 8) >> shift == 0

  spec both = ((first & ~0xff) <<% shift) | (second & ~0xff) | length
  spec codes = (u64(first >> 8) <<% shift) | (second >> 8)
  claim both & 0xff == length and both & 63 == length
  claim u64(both >> 8) == codes
  claim codes >> (first_length + shift) == 0
}
