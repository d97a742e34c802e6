// What each transition has to do, why the builder's do that, and what the encoder can rely on.

part of automaton

// What an automaton's states and columns stand for.
pub spec data Model { format: Format, alphabet: Alphabet, states: List<State> }

// The states before `done` have all their transitions, and that one has its first `filled`.
data Place { done: Size, filled: Size }

// A transition, and the bits of its output.
spec data Effect { next: u16, output: u16, bits: List<Bool> }

spec fn Effect.of(step: Transition, output: u32) -> Effect {
  Effect { next: step.next, output: step.output, bits: output_bits(output) }
}

pub spec fn Model.is_sound(self) -> Bool {
  @format.is_sound()
    and @alphabet.suits(@format)
    and pending.are_breadth_first(@format, @states)
    and pending.are_numbered(@states)
}

pub spec fn Model.count(self) -> Int { root + @states.size }

// The bytes that are pending in the state with this number.
pub spec fn Model.bytes(self, number: Int) -> [u8] {
  opaque

  claim result.size <= 255

  i = pending.position_of(@states, number)
  if 0 <= i < @states.size { @states[i].bytes(@format) } else { [] }
}

spec fn Model.is_shallower(self, number: Int, depth: Int) -> Bool {
  number < root or (number < @count() and @bytes(number).size < depth)
}

// Whether an effect does the right thing once `size` of a key's bytes have been read. Its end
// counts as one.
spec fn Model.reads(self, effect: Effect, key: [u8], size: Int) -> Bool {
  opaque

  if effect.next == stuck {
    return key.size > 0 and @format.symbol_of(key) == effect.output
  }

  left = if effect.next == foreign { 1 } else { @bytes(effect.next).size }
  0 <= size - left <= key.size
    and (effect.next == foreign or key[size - left..].starts_with(@bytes(effect.next)))
    and @format.bits(key) == effect.bits + @format.bits(key[size - left..])
}

spec fn Model.leads_to(self, key: [u8], stem: [u8], column: Int) -> Bool {
  key.starts_with(stem) and @alphabet.column_at(key, stem.size) == column
}

spec fn Model.fits(self, effect: Effect, column: Int) -> Bool {
  effect.next == stuck or (effect.next == foreign) == @alphabet.is_foreign(column)
}

// Whether an effect suits every key that comes to this state and column.
spec fn Model.is_right(self, effect: Effect, number: Int, column: Int) -> Bool {
  opaque

  if number < root { return effect.next < root }
  stem = @bytes(number)
  @fits(effect, column) and @is_shallower(effect.next, stem.size + 2) and every key: [u8] {
    if @leads_to(key, stem, column) { @reads(effect, key, stem.size + 1) }
  }
}

// Whether an effect suits the first `size` bytes of every key that has this stem and this symbol.
spec fn Model.begins(self, effect: Effect, stem: [u8], symbol: Int, size: Int) -> Bool {
  opaque

  every key: [u8] {
    if key.size > 0 and key.starts_with(stem) and @format.symbol_of(key) == symbol {
      @reads(effect, key, size)
    }
  }
}

// Whether `sequel` does what `first` does and then reads a column, for keys with this symbol.
spec fn Model.is_sequel(self, first: Effect, sequel: Effect, symbol: Int, column: Int) -> Bool {
  if sequel.next == stuck { return sequel.output == symbol }
  first.next >= root
    and @fits(sequel, column)
    and @is_shallower(sequel.next, @bytes(first.next).size + 2)
    and @goes_on(first, sequel, column)
}

spec fn Model.goes_on(self, first: Effect, sequel: Effect, column: Int) -> Bool {
  opaque

  sequel.bits.size >= first.bits.size
    and sequel.bits[..first.bits.size] == first.bits
    and @is_right(
      Effect { next: sequel.next, output: 0, bits: sequel.bits[first.bits.size..] },
      first.next,
      column,
    )
}

// Whether every key with this stem and column has this symbol.
spec fn Model.decides(self, stem: [u8], column: Int, symbol: Int, max_prefix_size: Int) -> Bool {
  opaque

  every key: [u8] {
    if @leads_to(key, stem, column) {
      key.size > 0
        and @format.symbol_of(key) == symbol
        and @format.prefix_size(symbol) <= max_prefix_size
    }
  }
}

// Whether a state's starts before `cut` are just those whose next byte has an earlier column.
spec fn Model.is_cut(self, state: State, cut: Int, column: Int) -> Bool {
  (cut == state.from or @alphabet.column_of[state.next_byte(@format, cut - 1)] < column)
    and (cut == state.to or @alphabet.column_of[state.next_byte(@format, cut)] >= column)
}

spec fn has_code(format: Format, symbol: Int, output: u32) -> Bool {
  opaque

  format.length(symbol) > max_output_bits or output_bits(output) == format.code(symbol)
}

spec fn Model.has_outputs(self, outputs: [u32]) -> Bool {
  opaque

  claim if result { outputs.size >= max(@format.count(), 1) and outputs[0] == 0 }

  outputs.size >= max(@format.count(), 1)
    and outputs[0] == 0
    and (every output in outputs { is_output(output) })
    and every i in 1..@format.count() { has_code(@format, i, outputs[i]) }
}

spec fn Model.cell(self, number: Int, column: Int) -> Int {
  opaque

  column * @count() + number
}

spec fn Model.has_cell(
  self,
  transitions: [Transition],
  outputs: [u32],
  number: Int,
  column: Int,
) -> Bool {
  opaque

  at = @cell(number, column)
  0 <= at < transitions.size
    and transitions[at].output < outputs.size
    and @is_right(Effect.of(transitions[at], outputs[transitions[at].output]), number, column)
}

spec fn Model.is_due(self, number: Int, column: Int, done: Int, filled: Int) -> Bool {
  i = pending.position_of(@states, number)
  number < root or i < done or (i == done and column < filled)
}

spec fn Model.is_filled(
  self,
  transitions: [Transition],
  outputs: [u32],
  done: Int,
  filled: Int,
) -> Bool {
  opaque

  claim if result { @has_outputs(outputs) }

  @has_outputs(outputs) and every number in 0..@count() {
    every column in 0..@alphabet.columns.size {
      not @is_due(number, column, done, filled) or @has_cell(transitions, outputs, number, column)
    }
  }
}

spec fn Model.has_offsets(self, offsets: [u32; 256]) -> Bool {
  opaque

  every byte in 0..256 { offsets[byte] == @alphabet.column_of[byte] * @count() }
}

spec fn Model.has_depths(self, depths: [u8]) -> Bool {
  opaque

  claim if result { depths.size == @count() }

  depths.size == @count() and every state in @states { depths.get(state.number) == state.depth }
}

spec fn Model.is_foreign_output(self, byte: u8, output: u32) -> Bool {
  opaque

  if not @alphabet.is_foreign(@alphabet.column_of[byte]) { return output == 0 }
  @format.is_sound()
    and is_output(output)
    and output_bits(output) == @format.code(@format.single(byte))
}

spec fn Model.has_foreign_outputs(self, outputs: [u32; 256], count: Int) -> Bool {
  opaque

  every byte in 0..min(count, 256) { @is_foreign_output(u8(byte), outputs[byte]) }
}

spec fn Builder.is_filled(self, done: Int, filled: Int) -> Bool {
  @model.is_sound()
    and @count == @model.count()
    and @model.has_offsets(@columns)
    and @model.is_filled(@transitions, @outputs, done, filled)
}

spec fn Builder.extends(self, earlier: Builder) -> Bool {
  @model == earlier.model and earlier.outputs.is_prefix_of(@outputs)
}

// Whether a transition writes this symbol, and then reads the pending bytes past its prefix.
spec fn Builder.settles(self, step: Transition, state: State, symbol: Int) -> Bool {
  size = @model.format.prefix_size(symbol)
  step.output < @outputs.size
    and @model.begins(
      Effect.of(step, @outputs[step.output]),
      state.bytes(@model.format),
      symbol,
      max(size, state.depth),
    )
    and if size >= state.depth {
      step.next == root or step.next == stuck
    } else {
      @model.is_shallower(step.next, state.depth)
    }
}

pub proof fn Model.knows_state(self, i: Int) {
  require @is_sound(), 0 <= i < @states.size

  spec state = @states[i]
  claim state.suits(@format) and root <= state.number < @count()
  claim @bytes(state.number) == state.bytes(@format) and @bytes(root).size == 0
  claim state.depth == 0 or state.from > 1

  if @format.single(0) > 1 { @format.starts_ascend(1, @format.single(0)) }
}

proof fn Model.cell_is_due(
  self,
  transitions: [Transition],
  outputs: [u32],
  done: Int,
  filled: Int,
  number: Int,
  column: Int,
) {
  require @is_filled(transitions, outputs, done, filled), @is_due(number, column, done, filled)
  require 0 <= number < @count(), 0 <= column < @alphabet.columns.size

  claim @has_cell(transitions, outputs, number, column)
}

proof fn Model.traps_are_filled(self, transitions: [Transition], outputs: [u32]) {
  require @is_sound(), @has_outputs(outputs), transitions.size == @count() * @alphabet.columns.size
  require every step in transitions { step.next == foreign and step.output == 0 }

  claim @is_filled(transitions, outputs, 0, 0)
}

proof fn Model.row_is_done(self, transitions: [Transition], outputs: [u32], done: Int) {
  require @is_filled(transitions, outputs, done, @alphabet.columns.size)

  claim @is_filled(transitions, outputs, done + 1, 0)
}

proof fn Model.cell_is_filled(
  self,
  before: [Transition],
  after: [Transition],
  outputs: [u32],
  done: Int,
  filled: Int,
) {
  require @is_sound(), @is_filled(before, outputs, done, filled), 0 <= done < @states.size

  spec own = @states[done].number
  spec at = filled * @count() + own

  require 0 <= at < after.size, after.size == before.size
  require every i in 0..after.size { i == at or after[i] == before[i] }
  require after[at].output < outputs.size,
    @is_right(Effect.of(after[at], outputs[after[at].output]), own, filled)

  claim @is_filled(after, outputs, done, filled + 1)

  prove every number in 0..@count() {
    every column in 0..@alphabet.columns.size {
      not @is_due(number, column, done, filled + 1) or @has_cell(after, outputs, number, column)
    }
  } by {
    if number != own or column != filled {
      @cell_is_due(before, outputs, done, filled, number, column)
    }
  }
}

proof fn Model.output_is_added(
  self,
  transitions: [Transition],
  outputs: [u32],
  place: Place,
  output: u32,
) {
  require @is_filled(transitions, outputs, place.done, place.filled), is_output(output)

  claim @is_filled(transitions, outputs + [output], place.done, place.filled)
}

proof fn Model.shallower_is_filled(
  self,
  transitions: [Transition],
  outputs: [u32],
  place: Place,
  number: Int,
  column: Int,
) {
  require @is_sound(),
    @is_filled(transitions, outputs, place.done, place.filled),
    place.done < @states.size
  require number >= root,
    @is_shallower(number, @states[place.done].depth),
    0 <= column < @alphabet.columns.size

  spec at = column * @count() + number
  claim 0 <= at < transitions.size
    and transitions[at].output < outputs.size
    and @is_right(Effect.of(transitions[at], outputs[transitions[at].output]), number, column)
  claim every output in outputs { is_output(output) }

  @cell_is_due(transitions, outputs, place.done, place.filled, number, column)
}

proof fn Model.code_begins(self, outputs: [u32], step: Transition, stem: [u8], symbol: Int) {
  require @is_sound(), @has_outputs(outputs), step.output == symbol < @format.count()
  require step.next == if @format.length(symbol) > max_output_bits { stuck } else { root }

  spec effect = Effect.of(step, outputs[symbol])
  claim @begins(effect, stem, symbol, @format.prefix_size(symbol))

  prove every key: [u8] {
    if key.size > 0 and @format.symbol_of(key) == symbol {
      @reads(effect, key, @format.prefix_size(symbol))
    }
  } by {
    @format.first_step(key)
  }
}

proof fn Model.right_effect_reads(self, effect: Effect, number: Int, column: Int, key: [u8]) {
  require @is_right(effect, number, column), number >= root, @leads_to(key, @bytes(number), column)
  require key.size <= 1 << 48

  claim @reads(effect, key, @bytes(number).size + 1)
}

proof fn Model.effects_join(
  self,
  first: Effect,
  second: Effect,
  sequel: Effect,
  symbol: Int,
  column: Int,
) {
  require first.next >= root, @is_right(second, first.next, column)
  require sequel.next == second.next, second.next != stuck, sequel.bits == first.bits + second.bits

  claim @is_sequel(first, sequel, symbol, column)
}

proof fn Model.sequel_reads(self, first: Effect, sequel: Effect, key: [u8], size: Int) {
  require 0 < key.size <= 1 << 48, @reads(first, key, size)
  require @is_sequel(first, sequel, @format.symbol_of(key), @alphabet.column_at(key, size))

  claim @reads(sequel, key, size + 1)

  if sequel.next == stuck { return }
  second = Effect { next: sequel.next, output: 0, bits: sequel.bits[first.bits.size..] }
  depth = @bytes(first.next).size
  rest = key[size - depth..]
  @right_effect_reads(second, first.next, @alphabet.column_at(key, size), rest)
}

proof fn Model.sequel_begins(
  self,
  first: Effect,
  sequel: Effect,
  stem: [u8],
  symbol: Int,
  size: Int,
) {
  require @begins(first, stem, symbol, size), 0 <= size < stem.size
  require @is_sequel(first, sequel, symbol, @alphabet.column_of[stem[size]])

  claim @begins(sequel, stem, symbol, size + 1)
}

proof fn Model.sequel_is_right(
  self,
  i: Int,
  column: Int,
  symbol: Int,
  first: Effect,
  sequel: Effect,
) {
  require @is_sound(), 0 <= i < @states.size

  spec stem = @states[i].bytes(@format)

  require @decides(stem, column, symbol, stem.size)
    or (@decides(stem, column, symbol, stem.size + 1) and @format.prefix_size(symbol) <= stem.size)
  require @begins(first, stem, symbol, max(@format.prefix_size(symbol), stem.size))
  require @is_shallower(first.next, stem.size), @is_sequel(first, sequel, symbol, column)

  claim @is_right(sequel, @states[i].number, column)

  prove every key: [u8] {
    if @leads_to(key, stem, column) { @reads(sequel, key, stem.size + 1) }
  } by {
    @sequel_reads(first, sequel, key, stem.size)
  }
}

proof fn Model.settled_is_right(
  self,
  i: Int,
  column: Int,
  symbol: Int,
  step: Transition,
  output: u32,
) {
  require @is_sound(), 0 <= i < @states.size, not @alphabet.is_foreign(column)

  spec stem = @states[i].bytes(@format)

  require @decides(stem, column, symbol, stem.size + 1), step.next == root or step.next == stuck
  require @begins(Effect.of(step, output), stem, symbol, stem.size + 1)

  claim @is_right(Effect.of(step, output), @states[i].number, column)
}

proof fn Model.descent_is_right(self, i: Int, column: Int, child: Int) {
  require @is_sound(), 0 <= i < @states.size, 0 <= child < @states.size
  require 0 <= column < @alphabet.columns.size, not @alphabet.is_foreign(column)

  spec stem = @states[i].bytes(@format)

  require @states[child].bytes(@format) == stem + [@alphabet.columns[column].byte]

  spec effect = Effect.of(Transition { next: @states[child].number }, 0)
  claim @is_right(effect, @states[i].number, column)
}

proof fn Model.foreign_root_is_right(self, i: Int, column: Int) {
  require @is_sound(), 0 <= i < @states.size, @states[i].depth == 0, @alphabet.is_foreign(column)

  spec effect = Effect.of(Transition { next: foreign }, 0)
  claim @is_right(effect, @states[i].number, column)
}

proof fn Model.single_is_next(self, state: State, byte: u8) {
  require @is_sound(), state.suits(@format), state.depth == 0

  spec symbol = @format.single(byte)
  claim state.from <= symbol < state.to and state.next_byte(@format, symbol) == byte
  claim symbol == state.from or state.next_byte(@format, symbol - 1) < byte

  @format.starts_ascend(symbol - 1, symbol)
}

// A key is below a state's start if it has a lower next byte or none, and below any later start.
proof fn key_is_below(format: Format, state: State, symbol: Int, key: [u8]) {
  require state.suits(format),
    state.from <= symbol <= state.to,
    key.starts_with(state.bytes(format))
  require symbol == state.to
    or key.size == state.depth
    or key[state.depth] < state.next_byte(format, symbol)

  claim format.symbol_of(key) < symbol

  stem = state.bytes(format)
  if symbol == format.count() { return }
  if symbol < state.to { return }

  format.starts_ascend(state.from, symbol)
  if key.size > stem.size { ranges.outsider_decides(key, stem, format.start(symbol)) }
}

proof fn key_is_above(format: Format, state: State, symbol: Int, key: [u8]) {
  require state.suits(format),
    state.from - 1 <= symbol < state.to,
    key.starts_with(state.bytes(format))
  require symbol < state.from
    or (key.size > state.depth and state.next_byte(format, symbol) < key[state.depth])

  claim format.symbol_of(key) >= symbol

  stem = state.bytes(format)
  format.compare(key, symbol)
  if symbol >= state.from { return }

  format.starts_ascend(symbol, state.from)
  ranges.outsider_decides(format.start(state.from), stem, format.start(symbol))
}

proof fn Model.last_byte_decides(self, state: State, symbol: Int, column: Int) {
  require @is_sound(), state.suits(@format), state.from <= symbol < state.to
  require 0 <= column < @alphabet.columns.size, not @alphabet.is_foreign(column)

  spec stem = state.bytes(@format)
  spec byte = @alphabet.columns[column].byte

  require @format.start(symbol) == stem + [byte]
  require symbol + 1 == state.to or byte < state.next_byte(@format, symbol + 1)

  claim @decides(stem, column, symbol, stem.size + 1)

  prove every key: [u8] {
    if @leads_to(key, stem, column) { key.size > 0 and @format.symbol_of(key) == symbol }
  } by {
    key_is_below(@format, state, symbol + 1, key)
    @format.compare(key, symbol)
    less_past(key, @format.start(symbol), stem.size + 1)
  }
}

proof fn Model.gap_decides(self, state: State, cut: Int, column: Int) {
  require @is_sound(), state.suits(@format), state.from <= cut <= state.to, state.depth > 0
  require 0 <= column < @alphabet.columns.size, @is_cut(state, cut, column)
  require @alphabet.is_foreign(column)
    or cut == state.to
    or state.next_byte(@format, cut) != @alphabet.columns[column].byte

  spec stem = state.bytes(@format)
  claim @is_cut(state, cut, column + 1) and @decides(stem, column, cut - 1, stem.size)

  prove every key: [u8] {
    if @leads_to(key, stem, column) {
      @format.symbol_of(key) == cut - 1 and @format.prefix_size(cut - 1) <= stem.size
    }
  } by {
    key_is_below(@format, state, cut, key)
    key_is_above(@format, state, cut - 1, key)
    @format.first_step(key)
  }
}

// Whether these are the bits of all that's been read of a key, apart from the state's pending
// bytes.
pub spec fn Model.has_read(self, key: [u8], at: Int, state: Int, bits: [Bool]) -> Bool {
  opaque

  claim if result { root <= state < @count() and 0 <= at <= key.size }

  from = at - @bytes(state).size
  root <= state < @count()
    and 0 <= from
    and at <= key.size
    and key[from..].starts_with(@bytes(state))
    and @format.bits(key) == bits + @format.bits(key[from..])
}

// This falls with each transition, even one that's stuck and has some bytes read again.
pub spec fn Model.work_left(self, key: [u8], at: Int, state: Int) -> Int {
  256 * (key.size - at) + 255 * @bytes(state).size
}

pub spec fn Automaton.offset_at(self, key: [u8], at: Int) -> u32 {
  if 0 <= at < key.size { @columns[key[at]] } else { end_column }
}

// The transition for a key's byte, or for its end.
pub spec fn Automaton.transition(self, key: [u8], at: Int, state: Int) -> Transition {
  @transitions.get(@offset_at(key, at) + state) else Transition { next: foreign }
}

pub spec fn Automaton.output(self, step: Transition) -> u32 { @outputs.get(step.output) else 0 }

proof fn Automaton.transition_is_right(self, key: [u8], at: Int, state: Int) {
  require 0 <= state < @model.count()

  spec step = @transition(key, at, state)
  spec column = @model.alphabet.column_at(key, at)
  claim is_output(@output(step)) and @model.is_right(Effect.of(step, @output(step)), state, column)
}

pub proof fn Automaton.traps_hold(self, key: [u8], at: Int, state: Int) {
  require 0 <= state < root

  claim @transition(key, at, state).next < root

  @transition_is_right(key, at, state)
}

proof fn Model.foreign_byte_is_a_range(self, key: [u8]) {
  require @is_sound(), key.size > 0, @alphabet.is_foreign(@alphabet.column_of[key[0]])

  claim @format.bits(key) == @format.code(@format.single(key[0])) + @format.bits(key[1..])

  (symbol, single) = (@format.symbol_of(key), @format.single(key[0]))
  @format.first_step(key)
  if symbol != single {
    @format.starts_ascend(min(symbol, single), max(symbol, single))
  }
}

proof fn Automaton.reads_rest(self, key: [u8], at: Int, state: Int, bits: [Bool]) {
  require key.size <= 1 << 48, @model.has_read(key, at, state, bits)

  spec step = @transition(key, at, state)
  spec effect = Effect.of(step, @output(step))
  spec depth = @model.bytes(state).size
  claim depth <= at and @model.reads(effect, key[at - depth..], depth + 1)
  claim step.next < @model.count() and @model.fits(effect, @model.alphabet.column_at(key, at))
  claim is_output(@output(step))

  @transition_is_right(key, at, state)
}

pub proof fn Automaton.reads_byte(self, key: [u8], at: Int, state: Int, bits: [Bool]) {
  spec step = @transition(key, at, state)

  require at < key.size <= 1 << 48, @model.has_read(key, at, state, bits), step.next != stuck

  spec own = @foreign_outputs[key[at]]
  spec longer = bits + output_bits(@output(step))
  claim is_output(@output(step)) and is_output(own)
  claim @model.has_read(key, at + 1, max(step.next, root), longer + output_bits(own))
  claim if step.next >= root { @model.has_read(key, at + 1, step.next, longer) }
  claim @model.work_left(key, at + 1, max(step.next, root)) < @model.work_left(key, at, state)

  @reads_rest(key, at, state, bits)
  @model.has_foreign_output(@foreign_outputs, key[at])
  if step.next == foreign { @model.foreign_byte_is_a_range(key[at..]) }
}

proof fn Model.has_foreign_output(self, outputs: [u32; 256], byte: Int) {
  require @has_foreign_outputs(outputs, 256), 0 <= byte < 256

  claim @is_foreign_output(u8(byte), outputs[byte])
}

pub proof fn Automaton.reads_end(self, key: [u8], state: Int, bits: [Bool]) {
  spec step = @transition(key, key.size, state)

  require key.size <= 1 << 48, @model.has_read(key, key.size, state, bits), step.next != stuck

  claim is_output(@output(step)) and bits + output_bits(@output(step)) == @model.format.bits(key)

  @reads_rest(key, key.size, state, bits)
}

pub proof fn Automaton.gets_unstuck(self, key: [u8], at: Int, state: Int, bits: [Bool]) {
  spec step = @transition(key, at, state)

  require key.size <= 1 << 48, @model.has_read(key, at, state, bits), step.next == stuck

  spec format = @model.format
  claim @depths.get(state) == u8(@model.bytes(state).size) and @model.bytes(root).size == 0
  claim format.prefix_size(step.output) > 0
  claim step.output < format.count()
    and state < @depths.size
    and @model.has_read(
      key,
      at - @depths[state] + format.prefix_size(step.output),
      root,
      bits + format.code(step.output),
    )

  @reads_rest(key, at, state, bits)
  depth = @model.bytes(state).size
  format.first_step(key[at - depth..])
}
