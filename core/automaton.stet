// A state machine that encodes a key with one transition for each byte, and seldom has to branch.
//
// A state stands for the bytes that are pending: those that have been read but whose range isn't
// known yet, because some starts go on past them. A transition writes the codes of all the ranges
// that its byte settles, which is usually none or one, and leads to the state for what's left over.
//
// Two kinds of transition lead to a trap, which is a state with no way out. So the encoder can take
// several transitions blindly, and only then see whether it has to go back and take care.
// - A foreign byte is in no longer start, so it's always a range by itself, and its code fits an
//   output. Neighboring ones share a column, which has only the pending bytes' codes.
// - A transition is stuck if its codes don't fit an output. It then only names the first symbol,
//   and the bytes after that one's prefix are read again.

import ./alphabets { Alphabet }
import ./format { Format }
import ./outputs { is_output, join, max_output_bits, output_bits }
import ./pending { State, root, states_of }
import ./ranges
import ./symbols { Symbol, Symbols }

part proofs/automaton

pub const foreign: u16 = 0
pub const stuck: u16 = 1

// The first column is for the end of a key.
pub const end_column: u32 = 0

// States and outputs are numbered in 16 bits.
const max_count = 1 << 16

// A larger table would take over 4 MB, and miss the cache as often as a search does.
const max_transitions = 1 << 20

pub data Transition { next: u16, output: u16 = 0 }

pub type Automaton {
  // Where each byte's column is in `transitions`.
  pub readonly columns: [u32; 256],
  pub readonly transitions: List<Transition>,
  // Each symbol's code by itself, and then series of codes. The first is empty.
  pub readonly outputs: List<u32>,
  // The code of each foreign byte, or nothing for any other.
  pub readonly foreign_outputs: [u32; 256],
  // How many bytes are pending in each state.
  pub readonly depths: List<u8>,
  pub readonly model: ProofOnly<Model>,
}
  where depths.size > root
    and depths.size <= transitions.size
    and columns.all(column => column + depths.size <= transitions.size)
    and transitions.all(step => step.next < depths.size and step.output < outputs.size)
  claim @model.is_sound() and @model.is_filled(@transitions, @outputs, @model.states.size, 0)
  claim @model.has_offsets(@columns) and @model.has_depths(@depths)
  claim @model.has_foreign_outputs(@foreign_outputs, 256)

// Returns an automaton and its states, or none if its table would be too large.
pub fn build(symbols: Symbols) -> (Automaton, List<State>)? {
  claim if result is some((machine, states)) {
    machine.model.format == symbols.format and machine.model.states == states
  }

  if symbols.all.size > max_count { return none }
  alphabet = Alphabet.of(symbols)
  states = try states_of(symbols, min(max_transitions / alphabet.columns.size, max_count) - root)
  model: ProofOnly<Model> = proof_only(Model { format: symbols.format, alphabet, states })
  var builder = Builder(symbols, alphabet, states.size + root, model)
  for done in 0..states.size {
    // The states come breadth first, so all that are shallower than this one are filled in.
    invariant builder.model == model and builder.is_filled(done, 0)

    builder.fill(symbols, alphabet, states, done)
  }

  builder.outputs.shrink_to_fit()
  Builder { columns, transitions, outputs, .. } = take builder
  foreign_outputs = foreign_outputs_of(symbols, alphabet, model)
  depths = depths_of(states, model)
  (Automaton { columns, transitions, outputs, foreign_outputs, depths, model }, states)
}

fn foreign_outputs_of(symbols: Symbols, alphabet: Alphabet, model: ProofOnly<Model>) -> [u32; 256] {
  proved require model.is_sound(), model.format == symbols.format, model.alphabet == alphabet

  claim model.has_foreign_outputs(result, 256)

  var found = [u32(0); 256]
  for byte, column in alphabet.column_of {
    output = if alphabet.columns[column].is_foreign {
      output_of(symbols, symbols.singles[byte])
    } else {
      0
    }

    found[byte] = output
  }

  found
}

fn depths_of(states: [State], model: ProofOnly<Model>) -> List<u8> {
  proved require model.is_sound(), model.states == states

  claim model.has_depths(result)

  var depths = List.filled(states.size + root, u8(0))
  for state in states { depths[state.number] = state.depth }

  depths
}

// Returns the output that has just this symbol's code, or nothing if that's too long.
fn output_of(symbols: Symbols, i: Size) -> u32 {
  claim is_output(result) and has_code(symbols.format, i, result)

  Symbol { bits, length, .. } = symbols.all[i]
  proof symbols.format.code_is_low_bits(i)
  if length > max_output_bits { return 0 }
  outputs.of(bits >> (32 - Int(length)), length)
}

data Builder {
  count: Size,
  columns: [u32; 256],
  transitions: List<Transition>,
  outputs: List<u32>,
  // How many of the states are led to by the transitions so far.
  reached: Size = 1,
  model: ProofOnly<Model>,
}

fn Builder.new(
  symbols: Symbols,
  alphabet: Alphabet,
  count: Size,
  model: ProofOnly<Model>,
) -> Builder {
  proved require model.is_sound(), model.format == symbols.format, model.alphabet == alphabet
  proved require count == model.count()

  claim result.model == model and result.is_filled(0, 0)

  var outputs: List<u32> = [0]
  for i in 1..symbols.all.size { outputs.push(output_of(symbols, i)) }

  transitions = List.filled(count * alphabet.columns.size, Transition { next: foreign })
  proof model.traps_are_filled(transitions, outputs)
  Builder { count, columns: alphabet.offsets(count), transitions, outputs, model }
}

// Fills in the transitions of the state at `done`. They rely on those of the shallower states.
fn Builder.fill(edit self, symbols: Symbols, alphabet: Alphabet, states: [State], done: Size) {
  proved require @is_filled(done, 0), done < states.size
  proved require @model.format == symbols.format,
    @model.alphabet == alphabet,
    @model.states == states

  claim @model == old @model and @is_filled(done + 1, 0)

  // The columns go up through the starts, and a byte that no start has here is in the last range
  // that was passed.
  spec model = @model
  state = states[done]
  proof model.knows_state(done)
  var rest = copy state
  var settled = @settle(symbols, state, state.from - 1, proof_only(Place { done, filled: 0 }))
  for i, column in alphabet.columns {
    invariant @model == model and @is_filled(done, i) and rest.is_rest_of(model.format, state)
    invariant state.depth == 0 or model.is_cut(state, rest.from, i)
    invariant @settles(settled, state, rest.from - 1)

    if state.depth == 0 and not column.is_foreign {
      proof symbols.unpack(symbols.format.single(column.byte))
      proof model.single_is_next(state, column.byte)
      rest.from = symbols.singles[column.byte]
    }

    first = rest.from
    place: ProofOnly<Place> = proof_only(Place { done, filled: i })
    proof pending.member(model.format, state, first)
    if not column.is_foreign
        and first < rest.to
        and symbols.byte(first, rest.depth) == column.byte {
      longer = rest.pass(symbols, column.byte, proof_only(state))
      settled = @settle(symbols, state, rest.from - 1, place)
      if longer.from < longer.to {
        child = states[@reached]
        if child.from != longer.from or child.depth != longer.depth {
          panic("the states are reached in their order")
        }

        proof model.descent_is_right(done, i, @reached)
        @reached += 1
        @put(state, i, Transition { next: child.number }, proof_only(done))
        continue
      }

      proof model.last_byte_decides(state, first, i)
      proof symbols.unpack(first)
      if symbols.all[first].prefix_size > state.depth {
        proof model.settled_is_right(done, i, first, settled, @outputs[settled.output])
        @put(state, i, settled, proof_only(done))
        continue
      }
    } else if state.depth == 0 {
      proof model.foreign_root_is_right(done, i)
      @put(state, i, Transition { next: foreign }, proof_only(done))
      continue
    } else {
      proof model.gap_decides(state, first, i)
    }

    spec earlier = @outputs[settled.output]
    step = @follow(settled, i * @count, rest.from - 1, place, proof_only(i))
    proof model.sequel_is_right(
      done,
      i,
      rest.from - 1,
      Effect.of(settled, earlier),
      Effect.of(step, @outputs[step.output]),
    )
    @put(state, i, step, proof_only(done))
  }

  proof model.row_is_done(@transitions, @outputs, done)
}

inline fn Builder.put(
  edit self,
  state: State,
  column: Size,
  step: Transition,
  done: ProofOnly<Size>,
) {
  proved require @is_filled(done, column),
    @model.states.get(done) == state,
    step.output < @outputs.size
  proved require @model.is_right(Effect.of(step, @outputs[step.output]), state.number, column)

  claim @model == old @model and @outputs == old @outputs and @is_filled(done, column + 1)

  @transitions[column * @count + state.number] = step
  proof @model.cell_is_filled(old @transitions, @transitions, @outputs, done, column)
}

// Returns the transition that writes this symbol, and then reads the pending bytes past its prefix.
fn Builder.settle(
  edit self,
  symbols: Symbols,
  state: State,
  symbol: Size,
  place: ProofOnly<Place>,
) -> Transition {
  proved require @is_filled(place.done, place.filled), @model.format == symbols.format
  proved require @model.states.get(place.done) == state, symbol >= state.from - 1

  claim @extends(old self)
    and @is_filled(place.done, place.filled)
    and @settles(result, state, symbol)

  Symbol { length, prefix_size, .. } = symbols.all[symbol]
  var step = Transition {
    next: if length > max_output_bits { stuck } else { root },
    output: u16(symbol),
  }

  spec model = @model
  spec stem = state.bytes(model.format)
  proof model.knows_state(place.done)
  proof model.code_begins(@outputs, step, stem, symbol)
  if prefix_size >= state.depth { return step }

  for depth in Int(prefix_size)..state.depth {
    invariant model.is_shallower(step.next, depth)

    // The step is right for the first `depth` bytes of any key with this stem and this symbol.
    invariant model.begins(Effect.of(step, @outputs[step.output]), stem, symbol, depth)

    byte = symbols.byte(state.from, depth)
    spec earlier = Effect.of(step, @outputs[step.output])
    step = @follow(step, @columns[byte], symbol, place, proof_only(model.alphabet.column_of[byte]))
    proof model.sequel_begins(earlier, Effect.of(step, @outputs[step.output]), stem, symbol, depth)
  }

  step
}

// Returns a transition that does what `step` does, beginning with `symbol`, and then reads a
// column.
inline fn Builder.follow(
  edit self,
  step: Transition,
  offset: Size,
  symbol: Size,
  place: ProofOnly<Place>,
  column: ProofOnly<Size>,
) -> Transition {
  proved require @is_filled(place.done, place.filled), place.done < @model.states.size
  proved require column < @model.alphabet.columns.size,
    offset == column * @count,
    symbol < @model.format.count()
  proved require @model.is_shallower(step.next, @model.states[place.done].depth),
    step.output < @outputs.size

  claim @extends(old self) and @is_filled(place.done, place.filled)
  claim result.output < @outputs.size
    and @model.is_sequel(
      Effect.of(step, (old @outputs)[step.output]),
      Effect.of(result, @outputs[result.output]),
      symbol,
      column,
    )

  gave_up = Transition { next: stuck, output: u16(symbol) }
  if step.next < root { return gave_up }
  later = @transitions[offset + step.next]
  if later.next == stuck { return gave_up }

  proof @model.shallower_is_filled(@transitions, @outputs, place, step.next, column)
  spec first = Effect.of(step, @outputs[step.output])
  spec second = Effect.of(later, @outputs[later.output])
  var sequel = Transition { next: later.next, output: step.output }
  if later.output != 0 {
    both = join(@outputs[step.output], @outputs[later.output]) else return gave_up
    if @outputs.size == max_count { return gave_up }
    proof @model.output_is_added(@transitions, @outputs, place, both)
    sequel.output = u16(@outputs.size)
    @outputs.push(both)
  }

  proof @model.effects_join(
    first,
    second,
    Effect.of(sequel, @outputs[sequel.output]),
    symbol,
    column,
  )
  sequel
}
