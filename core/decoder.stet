// Turns bits back into keys.
//
// Not every series of codes is an encoding, as a range also limits what can follow its prefix.
// Encoding keeps the order of keys, so those limits can be encoded too, and then checked by looking
// at the bits that follow a code.

import ./encoder { Encoder }
import ./symbols { Symbols, block_size }

// Decoding looks up this many bits at once, and searches among the codes that start with them.
const lookup_bits = 14

// A word that's loaded from the byte where a code starts has at least this many bits from there on.
const window_bits = 57

// Bytes are gathered on the stack, and moved to the output once there are more than this.
internal const buffer_size = 96

// A symbol's prefix, and the `count` values from `low` up, of the 32 bits after its code, for which
// the rest of the key is surely in its range. A value just outside them may need more bits to tell.
data Entry { prefix_at: u32, prefix_size: u8, low: u32 = 0, count: u32 = 0 }

pub type Decoder {
  // For each value of the first lookup_bits bits, the first symbol that they could be part of, and
  // the length of its code. Each step waits for the last one's length, so that table is kept small.
  firsts: List<u32>,
  lengths: List<u8>,
  entries: List<Entry>,
} where firsts.size == (1 << lookup_bits) + 1 and lengths.size == firsts.size

pub fn Decoder.new(symbols: Symbols, encoder: Encoder) -> Decoder {
  all = symbols.all
  var first = 0
  firsts = List.filled_by((1 << lookup_bits) + 1, high => {
    while first + 1 < all.size and all[first + 1].bits <= high << (32 - lookup_bits) { first += 1 }
    u32(first)
  })

  var scratch = List<u8>()
  entries = List.filled_by(all.size, i => entry_for(symbols, encoder, i, edit scratch))
  Decoder { lengths: firsts.map(i => u8(all[i].length)), firsts, entries }
}

fn entry_for(symbols: Symbols, encoder: Encoder, i: Size, edit scratch: List<u8>) -> Entry {
  symbol = symbols.all[i]
  never_sure = Entry { prefix_at: symbol.start_at, prefix_size: symbol.prefix_size }

  // The end of a key is never written, and a very long code leaves too few bits in the window.
  if i == 0 or symbol.length > window_bits - 32 { return never_sure }

  start = symbols.start(i)
  (first, has_more) = leading_bits(symbols, encoder, start[symbol.prefix_size..], edit scratch)
  low = Int(first) + Int(has_more)
  var end = u32.max_value()
  if i + 1 < symbols.all.size
      and symbols.start(i + 1).strip_prefix(start[..symbol.prefix_size]) is some(limit) {
    end = leading_bits(symbols, encoder, limit, edit scratch).0
  }

  if low < end { Entry { ..never_sure, low: u32(low), count: end - u32(low) } } else { never_sure }
}

// Returns the first 32 bits of a key's encoding, and whether any later ones are set.
fn leading_bits(
  symbols: Symbols,
  encoder: Encoder,
  key: [u8],
  edit scratch: List<u8>,
) -> (u32, Bool) {
  scratch.clear()
  encoder.encode_into(symbols, key, edit scratch)
  (u32.wrap(scratch.load_le64_padded()).swap_bytes(), scratch.size > 4)
}

// Appends the prefixes that the bits stand for. Any bits stand for something. Returns true if they
// are surely that key's encoding, as it does for nearly all that are.
pub inline fn Decoder.decode_into(
  self,
  symbols: Symbols,
  encoded: [u8],
  edit out: List<u8>,
) -> Bool {
  bytes = without_padding(encoded)
  last = bytes.last() else return true
  end = 8 * bytes.size - last.trailing_zeros()
  padded = bytes.load_le64_padded().le_bytes()
  source = if bytes.size >= 8 { bytes } else { padded[..] }

  var buffer = [u8(0); buffer_size + block_size], filled: Size = 0
  var at: Size = 0, is_sure = true
  while at < end {
    // This loop takes the usual steps, and makes no calls, so that its values stay in registers.
    // It looks up each code in what's left of the last window, so as not to wait for a load.
    var ahead = window_at(source, at)
    while at < end and filled <= buffer_size {
      high = Int(ahead >> (64 - lookup_bits))
      length = Int(@lengths[high])
      if length > lookup_bits { break }
      ahead = window_at(source, at) <<% length
      entry = @entries[@firsts[high]]
      if not entry.surely_allows(ahead) or entry.prefix_size > block_size { break }
      filled += copy_block(symbols.bytes, entry, edit buffer[filled..])
      at += length
    }

    if at >= end { break }
    window = window_at(source, at)
    index = @find_code(symbols, window)
    (entry, length) = (@entries[index], symbols.all[index].length)
    is_sure &= entry.surely_allows(window <<% length)
    at += length
    if filled <= buffer_size and entry.prefix_size <= block_size {
      filled += copy_block(symbols.bytes, entry, edit buffer[filled..])
    } else {
      out.extend(buffer[..filled])
      out.extend(symbols.bytes[entry.prefix_at..][..entry.prefix_size])
      filled = 0
    }
  }

  out.extend(buffer[..filled])
  is_sure
}

// Returns the bits from this one on, of which at least window_bits are the encoding's or padding.
inline fn window_at(source: [u8], at: Size) -> u64 {
  word_at = min(at >> 3, source.size - 8)
  source.load_be64(word_at) <<% (at - 8 * word_at)
}

inline fn Entry.surely_allows(self, ahead: u64) -> Bool { u32(ahead >> 32) -% @low < @count }

// Copies a block that starts with the entry's prefix, and returns the size of that prefix.
inline fn copy_block(prefixes: [u8], entry: Entry, edit to: [u8]) -> u8 {
  from = Int(entry.prefix_at)
  to[..block_size].copy_from(prefixes[from..from + block_size])
  entry.prefix_size
}

// Returns the symbol whose code the window starts with.
inline fn Decoder.find_code(self, symbols: Symbols, window: u64) -> Int {
  (bits, high) = (u32(window >> 32), Int(window >> (64 - lookup_bits)))
  (first, last) = (Int(@firsts[high]), Int(@firsts[high + 1]))
  first + symbols.all[first + 1..last + 1].partition_point(later => later.bits <= bits)
}

pub inline fn without_padding(encoded: [u8]) -> [u8] {
  if encoded.last() != 0 { return encoded }
  last = encoded.find_last_where(byte => byte != 0) else return []
  encoded[..last + 1]
}
