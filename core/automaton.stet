// A state machine that encodes a key with one lookup for each byte, and seldom has to branch.
//
// A state stands for the bytes that are pending: those that have been read but whose range isn't
// known yet, because some starts go on past them. A transition writes the codes of all the ranges
// that its byte settles, which is usually none or one, and leads to the state for what's left over.
//
// Three things are left out of the table, to keep it small enough for the cache. Each has a number
// above the states', so that the encoder finds them all with one comparison.
// - A run is a stretch where only one byte leads on toward any start. It's compared all at once.
// - A foreign byte is in no longer start, so it's always a range by itself, and its code fits a
//   transition. Neighboring ones share a column, which has only the pending bytes' codes.
// - A transition is stuck if its codes don't fit, or what's left over ends inside a run. The
//   encoder then searches for the range of the pending bytes.

import arrays
import ./symbols { Symbol, Symbols }

pub const foreign: u16 = 0xffff

// This is added to the number of the state whose transition is stuck.
pub const stuck: u16 = 0x8000

// A transition's codes are kept above six bits for their length.
pub const max_code_bits = 26

// A larger table would take over 6 MB, and miss the cache as often as a search does.
const max_cells = 1 << 20

// Leaving the table for a run costs nearly as much as this many transitions.
const min_run = 8

// A run is compared as two words, which may overlap.
const max_run = 16

// The `depth` pending bytes, and the symbols from `from` up to `to`, whose starts go on past them.
pub data Pending { from: u32, to: u32, depth: u8 }

// The run's bytes begin with `first` and end with `last`, and lead to a state.
pub data Run { first: u64, last: u64, size: RunSize, state: u16 }

pub type RunSize = u8 where min_run <= it <= max_run

pub data Automaton {
  state_count: u16,
  // Where each byte's column is in `nexts` and `codes`. The one at 0 is for the end of a key.
  columns: [u32; 256],
  nexts: List<u16>,
  codes: List<u32>,
  // The code of each foreign byte, kept as a transition's is.
  foreign_codes: [u32; 256],
  runs: List<Run>,
  // For each state, and then each run.
  pendings: List<Pending>,
} where codes.size == nexts.size and columns.all(column => column + state_count <= nexts.size)

// Returns none if the table would be too large.
pub fn Automaton.new(symbols: Symbols) -> Automaton? {
  alphabet = Alphabet.of(symbols)
  graph = try Graph.of(symbols, min(max_cells / alphabet.columns.size, Int(stuck) / 2))
  count = graph.states.size
  var pendings = graph.states
    .map(state => (state.place(symbols), state))
    .sorted_by(pair => pair.0)
    .map(pair => pair.1)
  for (entry, _) in graph.runs { pendings.push(entry) }

  var builder = Builder {
    count,
    numbers: Map(),
    columns: arrays.map(alphabet.column_of, column => u32(column * count)),
    nexts: List.filled(count * alphabet.columns.size, u16(0)),
    codes: List.filled(count * alphabet.columns.size, u32(0)),
  }

  for number, pending in pendings { builder.numbers[pending.id()] = u16(number) }
  for pending in graph.states { builder.fill(symbols, alphabet, pending) }
  runs = graph.runs.map(((entry, exit)) => run_of(symbols, entry, exit, builder.number_of(exit)))
  foreign_codes = arrays.map(symbols.singles, i => step_for(symbols.all[i]).packed())

  Builder { columns, nexts, codes, .. } = take builder
  Automaton { state_count: u16(count), columns, nexts, codes, foreign_codes, runs, pendings }
}

fn Pending.id(self) -> Int { (Int(@from) << 8) + @depth }

fn Pending.bytes(self, symbols: Symbols) -> [u8] { symbols.start(@from)[..@depth] }

// Returns how much of the space of codes these symbols take, which is about how busy they are.
fn Pending.weight(self, symbols: Symbols) -> Int {
  last = symbols.all[@to - 1]
  Int(last.bits) - symbols.all[@from].bits + (1 << (32 - Int(last.length)))
}

// Returns a state's place in the columns. Those that are likely to read the same byte go together,
// with the busiest first, so that the transitions that are used share few lines of the cache.
fn Pending.place(self, symbols: Symbols) -> Int {
  if @depth == 0 { return Int.min_value() }
  var rest = copy self, likeliest = u8(0), most = 0, choices = 0
  while rest.from < rest.to {
    (from, byte) = (rest.from, symbols.start(rest.from)[rest.depth])
    _ = rest.pass(symbols, byte)
    weight = Pending { ..self, from, to: rest.from }.weight(symbols)
    if weight > most { (likeliest, most) = (byte, weight) }
    choices += 1
  }

  (Int(choices <= 2) << 41) + (Int(likeliest) << 33) - @weight(symbols)
}

fn run_of(symbols: Symbols, entry: Pending, exit: Pending, state: u16) -> Run {
  bytes = exit.bytes(symbols)[entry.depth..]
  Run {
    first: bytes.load_be64(0),
    last: bytes.load_be64(bytes.size - 8),
    size: u8(bytes.size),
    state,
  }
}

// A column is for one byte, or for the foreign ones from `byte` up.
data Column { byte: u8, is_foreign: Bool }

data Alphabet { columns: List<Column>, column_of: [Size; 256] }

fn Alphabet.of(symbols: Symbols) -> Alphabet {
  var has_column = [false; 256]
  for i, symbol in symbols.all {
    if symbol.start_size < 2 and symbol.length <= max_code_bits { continue }
    for byte in symbols.start(i) { has_column[byte] = true }
  }

  // The end of a key is like a foreign byte that sorts before all others.
  var columns: List<Column> = [Column { byte: 0, is_foreign: true }], column_of = [Size(0); 256]
  for byte in 0..256 {
    if has_column[byte] or not columns[columns.size - 1].is_foreign {
      columns.push(Column { byte: u8(byte), is_foreign: not has_column[byte] })
    }

    column_of[byte] = columns.size - 1
  }

  Alphabet { columns, column_of }
}

// The states, with the shallowest first, and where each run begins and ends.
data Graph { states: List<Pending>, runs: List<(Pending, Pending)> }

// Returns none if there would be more than max_states.
fn Graph.of(symbols: Symbols, max_states: Int) -> Graph? {
  var states: List<Pending> = [Pending { from: 1, to: u32(symbols.all.size), depth: 0 }]
  var runs = List<(Pending, Pending)>(), done = 0
  while done < states.size {
    var rest = copy states[done]
    done += 1
    while rest.from < rest.to {
      next = rest.pass(symbols, symbols.start(rest.from)[rest.depth])
      if next.from == next.to { continue }
      if states.size == max_states { return none }
      exit = next.run_exit(symbols)
      if exit != next { runs.push((next, exit)) }
      states.push(exit)
    }
  }

  states.sort_by_int(state => state.depth)
  Graph { states, runs }
}

// Drops the starts whose next byte is this one, and returns those of them that go on past it.
fn Pending.pass(edit self, symbols: Symbols, byte: u8) -> Pending {
  var from = @from
  while @from < @to and symbols.start(@from)[@depth] == byte {
    if symbols.all[@from].start_size == @depth + 1 { from += 1 }
    @from += 1
  }

  Pending { from, to: @from, depth: @depth + 1 }
}

// Returns what's pending after the run that begins here, or the same if there's none.
fn Pending.run_exit(self, symbols: Symbols) -> Pending {
  first = symbols.start(@from)
  shared = first[..first.size - 1].common_prefix(symbols.start(@to - 1)).size
  end = min(shared, Int(@depth) + max_run)
  if end - @depth >= min_run { Pending { ..self, depth: u8(end) } } else { self }
}

// Codes that are to be written, in the low `length` bits, and what comes after them.
data Step { bits: u32 = 0, length: Int = 0, next: u16 }

fn Step.packed(self) -> u32 { (@bits << 6) | u32(@length) }

data Builder {
  count: Size,
  numbers: Map<Int, u16>,
  columns: [u32; 256],
  nexts: List<u16>,
  codes: List<u32>,
}

fn Builder.number_of(self, pending: Pending) -> u16 {
  @numbers.get(pending.id()) else panic("every state and run has a number")
}

// Fills in a state's transitions. They rely on those of the shallower states.
fn Builder.fill(edit self, symbols: Symbols, alphabet: Alphabet, pending: Pending) {
  state = @number_of(pending)

  // The columns go up through the starts, and a byte that no start has here is in the last range
  // that was passed.
  var rest = copy pending, settled = @settle(symbols, pending, pending.from - 1)
  for i, column in alphabet.columns {
    offset = i * @count
    var step = if state == 0 { Step { next: foreign } } else { @follow(settled, offset) }
    if not column.is_foreign {
      if state == 0 { rest.from = u32(symbols.singles[column.byte]) }
      before = rest.from
      longer = rest.pass(symbols, column.byte)
      if rest.from != before {
        settled = @settle(symbols, pending, rest.from - 1)
        step = if longer.from < longer.to {
          Step { next: @number_of(longer) }
        } else if symbols.all[before].prefix_size > pending.depth {
          step_for(symbols.all[before])
        } else {
          @follow(settled, offset)
        }
      }
    }

    @nexts[offset + state] = if step.next == stuck { stuck + state } else { step.next }
    @codes[offset + state] = step.packed()
  }
}

// Returns the step that writes this symbol, and then reads the pending bytes past its prefix.
fn Builder.settle(self, symbols: Symbols, pending: Pending, symbol: Size) -> Step {
  var step = step_for(symbols.all[symbol])
  bytes = pending.bytes(symbols)
  for byte in bytes[min(Int(symbols.all[symbol].prefix_size), bytes.size)..] {
    step = @follow(step, @columns[byte])
  }

  step
}

fn step_for(symbol: Symbol) -> Step {
  if symbol.length > max_code_bits { return Step { next: stuck } }
  Step { bits: symbol.bits >> (32 - Int(symbol.length)), length: symbol.length, next: 0 }
}

// Returns a step that goes on from this one by a column's transition.
inline fn Builder.follow(self, step: Step, column: Size) -> Step {
  if step.next >= @count { return Step { next: stuck } }
  (next, code) = (@nexts[column + step.next], @codes[column + step.next])
  length = Int(code & 63)
  if stuck <= next < foreign or step.length + length > max_code_bits { return Step { next: stuck } }
  Step { bits: (step.bits << length) | (code >> 6), length: step.length + length, next }
}
