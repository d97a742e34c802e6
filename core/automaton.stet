// A state machine that encodes a key with one transition for each byte, and seldom has to branch.
//
// A state stands for the bytes that are pending: those that have been read but whose range isn't
// known yet, because some starts go on past them. A transition writes the codes of all the ranges
// that its byte settles, which is usually none or one, and leads to the state for what's left over.
//
// Two kinds of transition lead to a trap, which is a state with no way out. So the encoder can take
// several transitions blindly, and only then see whether it has to go back and take care.
// - A foreign byte is in no longer start, so it's always a range by itself, and its code fits an
//   output. Neighboring ones share a column, which has only the pending bytes' codes.
// - A transition is stuck if its codes don't fit an output. It then only names the first symbol,
//   and the bytes after that one's prefix are read again.

import ./symbols { Symbol, Symbols }

pub const foreign: u16 = 0
pub const stuck: u16 = 1

// The state in which no bytes are pending. The traps come before it, and the others after.
pub const root: u16 = 2

// The first column is for the end of a key.
pub const end_column: u32 = 0

// An output is some codes, above a byte for their length.
const max_output_bits = 24

// States and outputs are numbered in 16 bits.
const max_count = 1 << 16

// A larger table would take over 4 MB, and miss the cache as often as a search does.
const max_transitions = 1 << 20

pub data Transition { next: u16, output: u16 = 0 }

pub data Automaton {
  // Where each byte's column is in `transitions`.
  columns: [u32; 256],
  transitions: List<Transition>,
  // Each symbol's code by itself, and then series of codes. The first is empty.
  outputs: List<u32>,
  // The code of each foreign byte, or nothing for any other.
  foreign_outputs: [u32; 256],
  // How many bytes are pending in each state.
  depths: List<u8>,
}
  where depths.size > root
    and depths.size <= transitions.size
    and columns.all(column => column + depths.size <= transitions.size)
    and transitions.all(step => step.next < depths.size and step.output < outputs.size)

// The `depth` pending bytes, and the symbols from `from` up to `to`, whose starts go on past them.
pub data State { from: u32, to: u32, depth: u8, number: u16 = 0 }

// Returns an automaton and its states, or none if its table would be too large.
pub fn build(symbols: Symbols) -> (Automaton, List<State>)? {
  if symbols.all.size > max_count { return none }
  alphabet = Alphabet.of(symbols)
  states = try states_of(symbols, min(max_transitions / alphabet.columns.size, max_count) - root)
  count = states.size + root
  var builder = Builder {
    count,
    columns: alphabet.offsets(count),
    transitions: List.filled(count * alphabet.columns.size, Transition { next: foreign }),
    outputs: List.filled_by(symbols.all.size, i => if i == 0 {
      0
    } else {
      output_of(symbols.all[i])
    }),
  }

  var depths = List.filled(count, u8(0))
  for state in states {
    builder.fill(symbols, alphabet, states, state)
    depths[state.number] = state.depth
  }

  builder.outputs.shrink_to_fit()
  Builder { columns, transitions, outputs, .. } = take builder
  var foreign_outputs = [u32(0); 256]
  for byte, column in alphabet.column_of {
    if alphabet.columns[column].is_foreign {
      foreign_outputs[byte] = outputs[symbols.singles[byte]]
    }
  }

  (Automaton { columns, transitions, outputs, foreign_outputs, depths }, states)
}

// Returns the output that has just this symbol's code, or nothing if that's too long.
fn output_of(symbol: Symbol) -> u32 {
  if symbol.length > max_output_bits { return 0 }
  ((symbol.bits >> (32 - Int(symbol.length))) << 8) | symbol.length
}

// A column is for one byte, or for the foreign ones from `byte` up.
data Column { byte: u8, is_foreign: Bool }

data Alphabet { columns: List<Column>, column_of: [Size; 256] }

fn Alphabet.of(symbols: Symbols) -> Alphabet {
  var has_column = [false; 256]
  for i, symbol in symbols.all {
    if symbol.start_size < 2 and symbol.length <= max_output_bits { continue }
    for byte in symbols.start(i) { has_column[byte] = true }
  }

  // The end of a key is like a foreign byte that sorts before all others.
  var columns: List<Column> = [Column { byte: 0, is_foreign: true }], column_of = [Size(0); 256]
  for byte in 0..256 {
    if has_column[byte] or not columns[columns.size - 1].is_foreign {
      columns.push(Column { byte: u8(byte), is_foreign: not has_column[byte] })
    }

    column_of[byte] = columns.size - 1
  }

  Alphabet { columns, column_of }
}

// Returns where each byte's column is, if they all have this size.
fn Alphabet.offsets(self, size: Size) -> [u32; 256] {
  var offsets = [u32(0); 256]
  for byte, column in @column_of { offsets[byte] = u32(column * size) }
  offsets
}

// Returns the states, breadth first, or none if there would be more than max_states.
fn states_of(symbols: Symbols, max_states: Int) -> List<State>? {
  var states: List<State> = [State { from: 1, to: u32(symbols.all.size), depth: 0 }]
  var places = List<Int>()
  while states.get(places.size) is some(found) {
    state = copy found
    var rest = copy state, likeliest = u8(0), most = 0, choices = 0
    while rest.from < rest.to {
      (from, byte) = (rest.from, symbols.byte(rest.from, rest.depth))
      longer = rest.pass(symbols, byte)
      if longer.from < longer.to { states.push(longer) }
      weight = symbols.weight(from, rest.from)
      if weight > most { (likeliest, most) = (byte, weight) }
      choices += 1
    }

    if states.size > max_states { return none }

    // States that are likely to read the same byte are numbered together, with the busiest first,
    // so that the transitions that are used share few lines of the cache.
    kind = (Int(choices <= 2) << 8) + likeliest
    places.push(
      if state.depth == 0 { 0 } else { ((kind + 1) << 33) - symbols.weight(state.from, state.to) }
    )
  }

  var order = List.filled_by(states.size, i => i)
  order.sort_by_int(i => places[i])
  for rank, i in order { states[i].number = u16(root + rank) }
  states
}

// Drops the starts whose next byte is this one, and returns those of them that go on past it.
fn State.pass(edit self, symbols: Symbols, byte: u8) -> State {
  from = @from + u32(symbols.all[@from].start_size == @depth + 1)
  while @from < @to and symbols.byte(@from, @depth) == byte { @from += 1 }
  State { from, to: @from, depth: @depth + 1 }
}

data Builder {
  count: Size,
  columns: [u32; 256],
  transitions: List<Transition>,
  outputs: List<u32>,
  // How many of the states are led to by the transitions so far.
  reached: Size = 1,
}

// Fills in a state's transitions. They rely on those of the shallower states.
fn Builder.fill(edit self, symbols: Symbols, alphabet: Alphabet, states: [State], state: State) {
  // The columns go up through the starts, and a byte that no start has here is in the last range
  // that was passed.
  var rest = copy state, settled = @settle(symbols, state, state.from - 1)
  for i, column in alphabet.columns {
    offset = i * @count
    if state.depth == 0 {
      if column.is_foreign { continue }
      rest.from = symbols.singles[column.byte]
    }

    first = rest.from
    var step: Transition? = none
    if not column.is_foreign
        and first < rest.to
        and symbols.byte(first, rest.depth) == column.byte {
      longer = rest.pass(symbols, column.byte)
      settled = @settle(symbols, state, rest.from - 1)
      if longer.from < longer.to {
        step = Transition { next: states[@reached].number }
        @reached += 1
      } else if symbols.all[first].prefix_size > state.depth {
        step = settled
      }
    }

    @transitions[offset + state.number] = step else @follow(settled, offset, rest.from - 1)
  }
}

// Returns the transition that writes this symbol, and then reads the pending bytes past its prefix.
fn Builder.settle(edit self, symbols: Symbols, state: State, symbol: Size) -> Transition {
  Symbol { length, prefix_size, .. } = symbols.all[symbol]
  var step = Transition {
    next: if length > max_output_bits { stuck } else { root },
    output: u16(symbol),
  }

  for depth in Int(prefix_size)..state.depth {
    step = @follow(step, @columns[symbols.byte(state.from, depth)], symbol)
  }

  step
}

// Returns a transition that does what `step` does, beginning with `symbol`, and then reads a
// column.
inline fn Builder.follow(edit self, step: Transition, column: Size, symbol: Size) -> Transition {
  gave_up = Transition { next: stuck, output: u16(symbol) }
  if step.next < root { return gave_up }
  later = @transitions[column + step.next]
  if later.next == stuck { return gave_up }
  if later.output == 0 { return Transition { next: later.next, output: step.output } }

  (first, second) = (@outputs[step.output], @outputs[later.output])
  length = (first & 0xff) + (second & 0xff)
  if length > max_output_bits or @outputs.size == max_count { return gave_up }
  @outputs.push(((first & ~0xff) << Int(second & 0xff)) | (second & ~0xff) | length)
  Transition { next: later.next, output: u16(@outputs.size - 1) }
}
