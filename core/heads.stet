// Gives the automaton a head start on a key that begins as many others do.
//
// A key's head is a number of its first bytes, which depends on the very first. If they're all
// still pending once they've been read, a hash table gives their state at once. It's only a
// shortcut: a head that it lacks is read a byte at a time, with the same result.

import ./automaton { Model }
import ./pending { State, root }
import ./symbols { Symbols }

// A head is read as three words, which may overlap.
const min_size = 8
const max_size = 24

// A lookup costs about as much as this many transitions.
const lookup_cost = 4

// Of two heads with one slot, only the busier is kept, so most slots have to be free.
const slots_per_head = 16

type HeadSize = u8 where it <= max_size

pub type Heads {
  // For each first byte. It's 0 if a lookup wouldn't pay.
  sizes: [HeadSize; 256],
  slots: List<Head>,
  pub readonly model: ProofOnly<Model>,
}

pub spec fn Heads.suit(self, bytes: [u8]) -> Bool {
  opaque

  (@slots.size > 0 or every size in @sizes { size == 0 })
    and every head in @slots { head.is_right(@sizes, bytes, @model) }
}

// Where a head is among the symbols' bytes, and the state that it leads to.
data Head { at: u32, state: u16 }

// Whether a head's bytes are just those that are pending in its state.
spec fn Head.is_right(self, sizes: [HeadSize; 256], bytes: [u8], model: Model) -> Bool {
  opaque

  stem = model.bytes(@state)
  root <= @state < model.count()
    and @at + max_size <= bytes.size
    and stem.size == sizes[bytes[@at]]
    and bytes[@at..].starts_with(stem)
}

pub fn Heads.new(symbols: Symbols, states: [State], model: ProofOnly<Model>) -> Heads {
  proved require model.is_sound(), model.format == symbols.format, model.states == states

  claim result.suit(symbols.bytes) and result.model == model

  sizes = best_sizes(symbols, states)
  var chosen = List<(Head, Int)>()
  for state in states {
    invariant every pair in chosen { pair.0.is_right(sizes, symbols.bytes, model) }

    if state.depth > 0 and state.depth == sizes[symbols.byte(state.from, 0)] {
      head = Head { at: symbols.all[state.from].start_at, state: state.number }
      chosen.push((head, symbols.weight(state.from, state.to)))
    }
  }

  chosen.sort_by_int(((_, weight)) => weight)
  heads = chosen.map(((head, _)) => head)

  // A free slot has a real head too, which no key that hashes there can match.
  filler = heads.first() else return Heads { sizes: [0; 256], slots: [], model }
  var slots = List.filled(heads.size * slots_per_head, filler)
  for head in heads {
    words = words_of(symbols.bytes[head.at..], sizes[symbols.bytes[head.at]])
    slots[slot_of(words, slots.size)] = head
  }

  Heads { sizes, slots, model }
}

// A longer head saves more, but fewer keys have one that's known.
fn best_sizes(symbols: Symbols, states: [State]) -> [HeadSize; 256] {
  var weights = List.filled(256, [0; max_size + 1])
  for state in states {
    if min_size <= state.depth <= max_size {
      weights[symbols.byte(state.from, 0)][state.depth] += symbols.weight(state.from, state.to)
    }
  }

  var sizes = [HeadSize(0); 256]
  for byte, from in symbols.singles {
    var most = lookup_cost
      * symbols.weight(from, if byte < 255 { symbols.singles[byte + 1] } else { symbols.all.size })
    for size, weight in weights[byte] {
      if size * weight > most { (sizes[byte], most) = (u8(size), size * weight) }
    }
  }

  sizes
}

// Returns how many of the key's bytes can be skipped, and the state after them. It's none for a
// head that isn't known. The caller branches on that, so it needn't wait for the comparison to go
// on.
pub inline fn Heads.skip(self, symbols: Symbols, key: [u8]) -> (Size, u16)? {
  proved require @suit(symbols.bytes)

  spec model = @model
  claim if result is some((skipped, state)) and (skipped, state) != (0, root) {
    root <= state < model.count()
      and skipped == model.bytes(state).size
      and key.starts_with(model.bytes(state))
  }

  if key.size < min_size { return (0, root) }
  size = @sizes[key[0]]
  if size < min_size or size > key.size { return (0, root) }
  words = words_of(key, size)
  head = @slots[slot_of(words, @slots.size)]
  known = words_of(symbols.bytes[head.at..Int(head.at) + size], size)
  if not are_equal(words, known) { return none }
  prove head.is_right(@sizes, symbols.bytes, model)
  (size, head.state)
}

inline fn words_of(key: [u8], size: Size) -> (u64, u64, u64) {
  require min_size <= size <= key.size

  (key.load_le64(0), key.load_le64((size - 8) >> 1), key.load_le64(size - 8))
}

// Compares them with just one branch.
inline fn are_equal(a: (u64, u64, u64), b: (u64, u64, u64)) -> Bool {
  claim result == (a.0 == b.0 and a.1 == b.1 and a.2 == b.2)

  (a.0 ^ b.0) | (a.1 ^ b.1) | (a.2 ^ b.2) == 0
}

inline fn slot_of(words: (u64, u64, u64), slot_count: Size) -> Int {
  hash = (words.0 *% 0x9e37_79b9_7f4a_7c15)
    ^ (words.1 *% 0xbf58_476d_1ce4_e5b9)
    ^ (words.2.swap_bytes() *% 0x94d0_49bb_1331_11eb)
  Int(hash.mul_high(u64(slot_count)))
}
