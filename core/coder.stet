// Turns keys into bits and back, given the ranges and the lengths of their codes.
//
// An encoded key is the codes of its ranges, highest bit first, padded with zeros to a whole byte,
// and without any zero bytes at its end. The code that's all zeros belongs to no range. It stands
// for the end of the key, so padding sorts before anything that a longer key could have there.

import hint
import ./codes { Length }
import ./finder { Finder }
import ./ranges

// A code, in the high bits of `bits`, and the prefix that it stands for.
data Symbol { bits: u32, length: Length, prefix_at: u32, prefix_size: u8 }

// Decoding looks up this many bits at once, and searches among the codes that start with them.
const lookup_bits = 14

// Encoded bytes are gathered on the stack, this many at a time.
const buffer_size = 56

pub type Coder {
  finder: Finder,
  // The end of a key, and then each range.
  symbols: List<Symbol>,
  prefixes: List<u8>,
  // For each value of the first lookup_bits bits, the first symbol that they could be part of.
  first_symbols: List<u32>,
}

// The first length is for the end of a key. Returns none if no alphabetic code has these lengths.
pub fn Coder.new(starts: [List<u8>], lengths: [Length]) -> Coder? {
  require lengths.size == starts.size + 1

  var symbols = List<Symbol>(), prefixes = List<u8>()
  all_bits = try codes.assign(lengths)
  for i, bits in all_bits {
    prefix: [u8] = if i == 0 { [] } else { ranges.prefix_of(starts, i - 1) }
    prefix_at = u32(prefixes.size)
    symbols.push(Symbol { bits, length: lengths[i], prefix_at, prefix_size: u8(prefix.size) })
    prefixes.extend(prefix)
  }

  first_symbols = List.filled_by((1 << lookup_bits) + 1, high => {
    u32(all_bits.partition_point(bits => bits <= high << (32 - lookup_bits)) - 1)
  })

  Coder { finder: Finder(starts), symbols, prefixes, first_symbols }
}

pub fn Coder.encode_into(self, key: [u8], edit out: List<u8>) {
  // Every step stores a whole word, and moves on by the bytes that it filled, with no branch.
  var buffer = [u8(0); buffer_size + 8], filled = 0
  var pending = u64(0), pending_bits = 0
  start = out.size
  @finder.split(key, range => {
    symbol = @symbols[range + 1]
    pending |= (u64(symbol.bits) << 32) >> pending_bits
    pending_bits += symbol.length
    buffer.store_be64(filled, pending)
    filled += pending_bits >> 3
    pending <<%= pending_bits & ~7
    pending_bits &= 7
    if filled > buffer_size {
      hint.cold_path()
      out.extend(buffer[..filled])
      filled = 0
    }
  })

  buffer.store_be64(filled, pending)
  out.extend(buffer[..filled + Int(pending != 0)])
  out.truncate(start + without_padding(out[start..]).size)
}

// Appends the prefixes that the bits stand for. Any bits stand for something.
pub fn Coder.decode_into(self, encoded: [u8], edit out: List<u8>) {
  bytes = without_padding(encoded)
  last = bytes.last() else return
  end = 8 * bytes.size - last.trailing_zeros()
  var at = 0
  while at < end {
    window = bytes[at / 8..].load_le64_padded().swap_bytes() <<% (at % 8)
    symbol = @symbol_at(u32(window >> 32))
    out.extend(@prefixes[symbol.prefix_at..][..symbol.prefix_size])
    at += symbol.length
  }
}

// Returns the symbol whose code these bits start with.
fn Coder.symbol_at(self, bits: u32) -> Symbol {
  high = Int(bits >> (32 - lookup_bits))
  candidates = @symbols[@first_symbols[high]..@first_symbols[high + 1] + 1]
  candidates[candidates.partition_point(symbol => symbol.bits <= bits) - 1]
}

pub fn without_padding(encoded: [u8]) -> [u8] {
  last = encoded.find_last_where(byte => byte != 0) else return []
  encoded[..last + 1]
}
