// An output is a few codes that are written together. It's a number whose low byte is their length
// in bits, and whose other three bytes have the codes, at their low end.

import ./streams { low_bits }

const length_bits = 8

pub const max_output_bits = 24

// A length always fits in six bits, so this reads the same as a mask for its whole byte would. But
// a shift by a count under 64 needs no guard, and the processor masks a shift's count this way in
// any case, so there it's free.
const length_mask = 63

// Claims have their own copy of the layout, so that a slip in the code isn't in them too.
pub spec fn stated_codes(output: u32) -> u32 { output >> 8 }

pub spec fn stated_length(output: u32) -> u32 { output & 63 }

// This limits the whole low byte, since the encoder adds up lengths without masking them.
pub spec fn is_output(output: u32) -> Bool {
  output & 0xff <= max_output_bits and u64(stated_codes(output)) >> Int(stated_length(output)) == 0
}

pub spec fn output_bits(output: u32) -> [Bool] {
  low_bits(stated_codes(output), stated_length(output))
}

pub inline fn of(codes: u32, length: u32) -> u32 { (codes << length_bits) | length }

inline fn codes_of(output: u32) -> u32 { output >> length_bits }

pub inline fn length_of(output: u32) -> u32 { output & length_mask }

// Shifts an output's codes into the low end of a word.
pub inline fn shifted_into(word: u64, output: u32) -> u64 {
  (word <<% Int(length_of(output))) | codes_of(output)
}

// Returns an output that has the codes of both, or none if they don't fit.
pub inline fn join(first: u32, second: u32) -> u32? {
  proved require is_output(first), is_output(second)

  claim if result is some(both) {
    is_output(both) and output_bits(both) == output_bits(first) + output_bits(second)
  }

  length = length_of(first) + length_of(second)
  if length > max_output_bits { return none }
  proof parts_stay_apart(first, second, stated_length(first), stated_length(second), length)
  proof streams.low_bits_join(
    stated_codes(first),
    stated_length(first),
    stated_codes(second),
    stated_length(second),
  )
  of((codes_of(first) << Int(length_of(second))) | codes_of(second), length)
}

proof fn parts_stay_apart(first: u32, second: u32, first_length: Int, shift: Int, length: u32) {
  require 0 <= first_length,
    0 <= shift,
    first_length + shift <= max_output_bits,
    length <= max_output_bits
  require u64(stated_codes(first)) >> first_length == 0, u64(stated_codes(second)) >> shift == 0

  spec both = (((stated_codes(first) <<% shift) | stated_codes(second)) <<% 8) | length
  spec codes = (u64(stated_codes(first)) <<% shift) | stated_codes(second)
  claim both & 0xff == length and stated_length(both) == length
  claim u64(stated_codes(both)) == codes
  claim codes >> (first_length + shift) == 0
}
