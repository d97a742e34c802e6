// The ranges and their codes, packed together for the encoder and the decoder.

import ./codes { Length }
import ./format { Format }
import ./plans { Plan }
import ./ranges

// A range's code, in the high bits of `bits`, and where its start is kept.
pub data Symbol { bits: u32, start_at: u32, length: Length, start_size: u8, prefix_size: u8 }

// Prefixes are copied in blocks of a fixed size, which is quicker than copying just enough.
pub const block_size = 48

pub type Symbols {
  // The end of a key, whose start is empty, and then each range.
  pub readonly all: List<Symbol>,
  // The starts, end to end, and then a block of padding.
  pub readonly bytes: List<u8>,
  // The symbol whose start is each single byte.
  pub readonly singles: [u32; 256],
  pub readonly format: ProofOnly<Format>,
}
  claim @format.is_sound() and @all.size == @format.count()
  claim @bytes.size >= block_size and are_packed(@format, @all, @bytes[..@bytes.size - block_size])
  claim are_singles(@format, @singles, @all.size)

// Whether a symbol has what the format gives the one at `i`.
pub spec fn Symbol.is_packed(self, format: Format, i: Int, bytes: [u8]) -> Bool {
  @bits == format.number(i)
    and @length == format.length(i)
    and @prefix_size == format.prefix_size(i)
    and @start_size == format.start(i).size
    and @start_at + @start_size <= bytes.size
    and bytes[@start_at..@start_at + @start_size] == format.start(i)
}

spec fn are_packed(format: Format, all: [Symbol], bytes: [u8]) -> Bool {
  opaque

  every i in 0..all.size { all[i].is_packed(format, i, bytes) }
}

spec fn are_singles(format: Format, singles: [u32; 256], count: Int) -> Bool {
  opaque

  every i in 0..count {
    if format.start(i).size == 1 { singles[format.start(i)[0]] == i }
  }
}

pub proof fn Symbols.unpack(self, i: Int) {
  require 0 <= i < @all.size

  claim @all[i].is_packed(@format, i, @bytes) and @all[i].start_at + block_size <= @bytes.size
  claim if @format.start(i).size == 1 { @singles[@format.start(i)[0]] == i }
}

// The first length is for the end of a key. Returns none if no alphabetic code has these lengths.
pub fn Symbols.new(starts: [List<u8>], lengths: [Length]) -> Symbols? {
  proved require ranges.is_sound(starts), lengths.size == starts.size + 1

  claim (result is not none) == codes.is_tree(lengths)
  claim if result is some(symbols) { symbols.format.plan == Plan { starts, lengths } }

  all_bits = try codes.assign(lengths)
  spec format = Format { plan: Plan { starts, lengths } }
  prove format.count() == lengths.size
  var all = List<Symbol>(), bytes = List<u8>(), singles = [u32(0); 256]
  all.reserve_exact(lengths.size)
  bytes.reserve_exact(starts.sum(start => start.size) + block_size)
  for i, bits in all_bits {
    invariant all.size == i and are_packed(format, all, bytes)

    // No two starts are equal, so a single byte's symbol is never overwritten.
    invariant are_singles(format, singles, i)

    start: [u8] = if i == 0 { [] } else { starts[i - 1] }
    prove every j in 0..i { format.start(j) != start }
    all.push(Symbol {
      bits,
      start_at: u32(bytes.size),
      length: lengths[i],
      start_size: u8(start.size),
      prefix_size: if i == 0 { 0 } else { u8(ranges.prefix_of(starts, i - 1).size) },
    })

    bytes.extend(start)
    prove all[i].is_packed(format, i, bytes)
    if start is [byte] { singles[byte] = u32(i) }
  }

  bytes.grow_by(block_size, 0)
  Symbols { all, bytes, singles, format: proof_only(format) }
}

pub fn Symbols.start(self, i: Size) -> [u8] {
  claim result == @format.start(i)

  @bytes[@all[i].start_at..][..@all[i].start_size]
}

pub inline fn Symbols.byte(self, i: Size, depth: Size) -> u8 {
  claim if depth < @format.start(i).size { result == @format.start(i)[depth] }

  @bytes[@all[i].start_at + depth]
}

// Returns how much of the space of codes some symbols take, which is about how busy they are.
pub fn Symbols.weight(self, from: Size, to: Size) -> Int {
  (if to < @all.size { Int(@all[to].bits) } else { 1 << 32 }) - @all[from].bits
}

// Returns about how many bytes a step of encoding consumes, going by the weights.
pub fn Symbols.mean_prefix_size(self) -> Int {
  @all.sum(symbol => Int(symbol.prefix_size) << (32 - Int(symbol.length))) >> 32
}
