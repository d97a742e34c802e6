// The automaton's states, each of which stands for some bytes whose range isn't known yet.

import ./format { Format }
import ./ranges { extends }
import ./streams { byte_at }
import ./symbols { Symbols }

part proofs/pending

// The state in which no bytes are pending. The traps come before it, and the others after.
pub const root: u16 = 2

// The `depth` pending bytes, and the symbols from `from` up to `to`, whose starts go on past them.
pub data State { from: u32, to: u32, depth: u8, number: u16 = 0 }

pub spec fn State.bytes(self, format: Format) -> [u8] {
  format.start(@from)[..min(Int(@depth), format.start(@from).size)]
}

pub spec fn State.suits(self, format: Format) -> Bool {
  @from < @to and @bytes(format).size == @depth and is_group(format, @from, @to, @bytes(format))
}

// Returns the states, breadth first, or none if there would be more than max_states.
pub fn states_of(symbols: Symbols, max_states: Int) -> List<State>? {
  claim if result is some(states) {
    are_breadth_first(symbols.format, states) and are_numbered(states)
  }

  var states: List<State> = [State { from: 1, to: u32(symbols.all.size), depth: 0 }]
  var places = List<Int>()
  while states.get(places.size) is some(found) {
    invariant are_breadth_first(symbols.format, states)
    invariant places.size >= states.size
      or states[states.size - 1].depth <= states[places.size].depth + 1

    state = copy found
    proof state_at(symbols.format, states, places.size, places.size)
    var rest = copy state, likeliest = u8(0), most = 0, choices = 0
    while rest.from < rest.to {
      (from, byte) = (rest.from, symbols.byte(rest.from, rest.depth))
      longer = rest.pass(symbols, byte, proof_only(state))
      if longer.from < longer.to { states.push(longer) }
      weight = symbols.weight(from, rest.from)
      if weight > most { (likeliest, most) = (byte, weight) }
      choices += 1
    }

    if states.size > max_states { return none }

    // States that are likely to read the same byte are numbered together, with the busiest first,
    // so that the transitions that are used share few lines of the cache.
    kind = (Int(choices <= 2) << 8) + likeliest
    places.push(((kind + 1) << 33) - symbols.weight(state.from, state.to))
  }

  number(edit states, places)
  states
}

// The root comes first, and then the others in the order of their places.
fn number(edit states: List<State>, places: [Int]) {
  require not states.is_empty()

  claim are_numbered(states) and differ_in_numbers(old states, states)

  var others = List.filled_by(states.size - 1, i => i + 1)
  others.sort_by_int(i => places[i])
  order = [0] + others

  for rank, i in order { states[i].number = u16(root + rank) }

  proof order_numbers_all(states, order)
}

// Drops the starts whose next byte is this one, and returns those of them that go on past it.
pub fn State.pass(edit self, symbols: Symbols, byte: u8, whole: ProofOnly<State>) -> State {
  spec format = symbols.format
  proved require whole.suits(format), @is_rest_of(format, whole)
  proved require @from < @to, whole.next_byte(format, @from) == byte

  claim @is_rest_of(format, whole) and @from > old @from
  claim whole.next_byte(format, @from - 1) == byte and result.depth == whole.depth + 1
  claim if result.from < result.to {
    result.suits(format) and result.bytes(format) == whole.bytes(format) + [byte]
  } else {
    @from == old @from + 1 and format.start(old @from) == whole.bytes(format) + [byte]
  }

  from = @from + u32(symbols.all[@from].start_size == @depth + 1)
  while @from < @to and symbols.byte(@from, @depth) == byte { @from += 1 }

  proof run_is_group(format, whole, old @from, @from)
  State { from, to: @from, depth: @depth + 1 }
}
