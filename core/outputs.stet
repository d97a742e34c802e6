// An output is a few codes that are written together. They're kept above a byte for their length.

import ./streams { low_bits }

pub const max_output_bits = 24

pub spec fn is_output(output: u32) -> Bool {
  output & 0xff <= max_output_bits and u64(output >> 8) >> Int(output & 63) == 0
}

pub spec fn output_bits(output: u32) -> [Bool] { low_bits(output >> 8, output & 63) }
