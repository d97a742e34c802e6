// Gives the automaton a head start on a key that begins as many others do.
//
// A key's head is a number of its first bytes, which depends on the very first. If they're all
// still pending once they've been read, a hash table gives their state at once. It's only a
// shortcut: a head that it lacks is read a byte at a time, with the same result.

import ./pending { State, root }
import ./symbols { Symbols }

// A head is read as three words, which may overlap.
const min_size = 8
const max_size = 24

// A lookup costs about as much as this many transitions.
const lookup_cost = 4

// Of two heads with one slot, only the busier is kept, so most slots have to be free.
const slots_per_head = 16

type HeadSize = u8 where it <= max_size

pub type Heads {
  // For each first byte. It's 0 if a lookup wouldn't pay.
  sizes: [HeadSize; 256],
  slots: List<Head>,
}

// Where a head is among the symbols' bytes, and the state that it leads to.
data Head { at: u32, state: u16 }

pub fn Heads.new(symbols: Symbols, states: [State]) -> Heads {
  sizes = best_sizes(symbols, states)
  var chosen =
    states.filter(state => state.depth > 0 and state.depth == sizes[symbols.byte(state.from, 0)])
  chosen.sort_by_int(state => symbols.weight(state.from, state.to))
  heads = chosen.map(state => Head { at: symbols.all[state.from].start_at, state: state.number })

  // A free slot has a real head too, which no key that hashes there can match.
  var slots = if heads.first() is some(any) {
    List.filled(heads.size * slots_per_head, any)
  } else {
    []
  }

  for head in heads {
    words = words_of(symbols.bytes[head.at..], sizes[symbols.bytes[head.at]])
    slots[slot_of(words, slots.size)] = head
  }

  Heads { sizes, slots }
}

// A longer head saves more, but fewer keys have one that's known.
fn best_sizes(symbols: Symbols, states: [State]) -> [HeadSize; 256] {
  var weights = List.filled(256, [0; max_size + 1])
  for state in states {
    if min_size <= state.depth <= max_size {
      weights[symbols.byte(state.from, 0)][state.depth] += symbols.weight(state.from, state.to)
    }
  }

  var sizes = [HeadSize(0); 256]
  for byte, from in symbols.singles {
    var most = lookup_cost
      * symbols.weight(from, if byte < 255 { symbols.singles[byte + 1] } else { symbols.all.size })
    for size, weight in weights[byte] {
      if size * weight > most { (sizes[byte], most) = (u8(size), size * weight) }
    }
  }

  sizes
}

// Returns how many of the key's bytes can be skipped, and the state after them. It's none for a
// head that isn't known. The caller branches on that, so it needn't wait for the comparison to go
// on.
pub inline fn Heads.skip(self, symbols: Symbols, key: [u8]) -> (Size, u16)? {
  if key.size < min_size { return (0, root) }
  size = @sizes[key[0]]
  if size < min_size or size > key.size { return (0, root) }
  words = words_of(key, size)
  head = @slots[slot_of(words, @slots.size)]
  known = words_of(symbols.bytes[head.at..Int(head.at) + size], size)
  if (words.0 ^ known.0) | (words.1 ^ known.1) | (words.2 ^ known.2) != 0 { return none }
  (size, head.state)
}

inline fn words_of(key: [u8], size: Size) -> (u64, u64, u64) {
  require min_size <= size <= key.size

  (key.load_le64(0), key.load_le64((size - 8) >> 1), key.load_le64(size - 8))
}

inline fn slot_of(words: (u64, u64, u64), slot_count: Size) -> Int {
  hash = (words.0 *% 0x9e37_79b9_7f4a_7c15)
    ^ (words.1 *% 0xbf58_476d_1ce4_e5b9)
    ^ (words.2.swap_bytes() *% 0x94d0_49bb_1331_11eb)
  Int(hash.mul_high(u64(slot_count)))
}
