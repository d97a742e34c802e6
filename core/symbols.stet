// The ranges and their codes, packed together for the encoder and the decoder.

import ./codes { Length }
import ./ranges

// A range's code, in the high bits of `bits`, and where its start is kept.
pub data Symbol { bits: u32, start_at: u32, length: Length, start_size: u8, prefix_size: u8 }

// Prefixes are copied in blocks of a fixed size, which is quicker than copying just enough.
pub const block_size = 48

pub type Symbols {
  // The end of a key, whose start is empty, and then each range.
  pub readonly all: List<Symbol>,
  // The starts, end to end, and then a block of padding.
  pub readonly bytes: List<u8>,
  // The symbol whose start is each single byte.
  pub readonly singles: [u32; 256],
}

// The first length is for the end of a key. Returns none if no alphabetic code has these lengths.
pub fn Symbols.new(starts: [List<u8>], lengths: [Length]) -> Symbols? {
  require lengths.size == starts.size + 1

  claim if result is some(symbols) { symbols.all.size == lengths.size }

  all_bits = try codes.assign(lengths)
  var all = List<Symbol>(), bytes = List<u8>(), singles = [u32(0); 256]
  all.reserve_exact(lengths.size)
  bytes.reserve_exact(starts.sum(start => start.size) + block_size)
  for i, bits in all_bits {
    start: [u8] = if i == 0 { [] } else { starts[i - 1] }
    all.push(Symbol {
      bits,
      start_at: u32(bytes.size),
      length: lengths[i],
      start_size: u8(start.size),
      prefix_size: if i == 0 { 0 } else { u8(ranges.prefix_of(starts, i - 1).size) },
    })

    bytes.extend(start)
    if start is [byte] { singles[byte] = u32(i) }
  }

  bytes.grow_by(block_size, 0)
  Symbols { all, bytes, singles }
}

pub fn Symbols.start(self, i: Size) -> [u8] { @bytes[@all[i].start_at..][..@all[i].start_size] }

pub inline fn Symbols.byte(self, i: Size, depth: Size) -> u8 { @bytes[@all[i].start_at + depth] }

// Returns how much of the space of codes some symbols take, which is about how busy they are.
pub fn Symbols.weight(self, from: Size, to: Size) -> Int {
  (if to < @all.size { Int(@all[to].bits) } else { 1 << 32 }) - @all[from].bits
}

// Returns about how many bytes a step of encoding consumes, going by the weights.
pub fn Symbols.mean_prefix_size(self) -> Int {
  @all.sum(symbol => Int(symbol.prefix_size) << (32 - Int(symbol.length))) >> 32
}
