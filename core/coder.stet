// Turns keys into bits and back, given the ranges and the lengths of their codes.
//
// An encoded key is the codes of its ranges, highest bit first, padded with zeros to a whole byte,
// and without any zero bytes at its end. The code that's all zeros belongs to no range. It stands
// for the end of the key, so padding sorts before anything that a longer key could have there.

import ./codes { Length }
import ./finder { Finder }
import ./ranges

// A code, in the high bits of `bits`, and the prefix that it stands for.
data Symbol { bits: u32, length: Length, prefix_at: u32, prefix_size: u8 }

// Decoding looks up this many bits at once, and searches among the codes that start with them.
const lookup_bits = 14

// Bytes are gathered on the stack, and moved to the output once there are more than this.
const buffer_size = 96

// Prefixes are copied in blocks of a fixed size, which is quicker than copying just enough.
const block_size = 32

pub type Coder {
  finder: Finder,
  // The end of a key, and then each range.
  symbols: List<Symbol>,
  prefixes: List<u8>,
  // For each value of the first lookup_bits bits, the first symbol that they could be part of,
  // above 8 bits for the length of its code. Having that here saves waiting for the symbol.
  lookup: List<u32>,
}

// The first length is for the end of a key. Returns none if no alphabetic code has these lengths.
pub fn Coder.new(starts: [List<u8>], lengths: [Length]) -> Coder? {
  require lengths.size == starts.size + 1

  var symbols = List<Symbol>(), prefixes = List<u8>()
  all_bits = try codes.assign(lengths)
  for i, bits in all_bits {
    prefix: [u8] = if i == 0 { [] } else { ranges.prefix_of(starts, i - 1) }
    prefix_at = u32(prefixes.size)
    symbols.push(Symbol { bits, length: lengths[i], prefix_at, prefix_size: u8(prefix.size) })
    prefixes.extend(prefix)
  }

  prefixes.grow_by(block_size, 0)

  var lookup = List<u32>(), first = 0
  lookup.reserve_exact((1 << lookup_bits) + 1)
  for high in 0..=1 << lookup_bits {
    while first + 1 < symbols.size and all_bits[first + 1] <= high << (32 - lookup_bits) {
      first += 1
    }

    lookup.push(u32((first << 8) + lengths[first]))
  }

  Coder { finder: Finder(starts), symbols, prefixes, lookup }
}

pub fn Coder.encode_into(self, key: [u8], edit out: List<u8>) {
  // Every step stores a whole word, and moves on by the bytes that it filled, with no branch.
  var buffer = [u8(0); buffer_size + 8], filled = 0
  var pending = u64(0), pending_bits = 0
  start = out.size
  @finder.split(key, range => {
    symbol = @symbols[range + 1]
    pending |= (u64(symbol.bits) << 32) >> pending_bits
    pending_bits += symbol.length
    buffer.store_be64(filled, pending)
    filled += pending_bits >> 3
    pending <<%= pending_bits & ~7
    pending_bits &= 7
    if filled > buffer_size {
      out.extend(buffer[..filled])
      filled = 0
    }
  })

  buffer.store_be64(filled, pending)
  out.extend(buffer[..filled + Int(pending != 0)])
  out.truncate(start + without_padding(out[start..]).size)
}

// Appends the prefixes that the bits stand for. Any bits stand for something.
pub fn Coder.decode_into(self, encoded: [u8], edit out: List<u8>) {
  bytes = without_padding(encoded)
  last = bytes.last() else return
  end = 8 * bytes.size - last.trailing_zeros()
  var buffer = [u8(0); buffer_size + block_size], filled = 0
  tail = finder.tail_of(bytes)
  var at = 0
  while at < end {
    window = if (at >> 3) + 8 <= bytes.size {
      bytes.load_be64(at >> 3) <<% (at & 7)
    } else {
      tail <<% (64 - 8 * bytes.size + at)
    }

    (symbol, length) = @symbol_at(u32(window >> 32))
    at += length
    prefix = @prefixes[symbol.prefix_at..]
    if filled > buffer_size or symbol.prefix_size > block_size {
      out.extend(buffer[..filled])
      out.extend(prefix[..symbol.prefix_size])
      filled = 0
    } else {
      buffer[filled..filled + block_size].copy_from(prefix[..block_size])
      filled += symbol.prefix_size
    }
  }

  out.extend(buffer[..filled])
}

// Returns the symbol whose code these bits start with, and that code's length.
inline fn Coder.symbol_at(self, bits: u32) -> (Symbol, Int) {
  high = Int(bits >> (32 - lookup_bits))
  (first, length) = (Int(@lookup[high] >> 8), Int(@lookup[high] & 0xff))
  if length <= lookup_bits { return (@symbols[first], length) }

  candidates = @symbols[first..(@lookup[high + 1] >> 8) + 1]
  symbol = candidates[candidates.partition_point(candidate => candidate.bits <= bits) - 1]
  (symbol, symbol.length)
}

pub fn without_padding(encoded: [u8]) -> [u8] {
  last = encoded.find_last_where(byte => byte != 0) else return []
  encoded[..last + 1]
}
