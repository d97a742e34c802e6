// Turns keys into bits, by an automaton if that suits the table, or else by searching.

import ./automaton { Automaton, end_column, stuck }
import ./finder { Finder }
import ./heads { Heads }
import ./outputs { max_output_bits, output_bits, stated_codes, stated_length }
import ./pending { root }
import ./ranges
import ./symbols { Symbols }
import ./writer { Buffer, Writer, appends, ends_with, max_stored_bits, new_buffer, shift_in }

part proofs/encoder

// This many transitions are taken between one store and the next.
const stride = 8

// A search takes longer to start than an automaton, but reads seven bytes at a time. So it's the
// quicker one if prefixes are mostly this long.
const long_prefix = 24

pub type Encoder = machine(Automaton, Heads) | searching(Finder)

// Whether this was made for these symbols.
pub spec fn Encoder.suits(self, symbols: Symbols) -> Bool {
  match self {
    :machine(machine, heads) => machine.model.format == symbols.format
      and heads.model == machine.model
      and heads.suit(symbols.bytes)
    :searching(finder) => finder.starts.all == symbols.format.plan.starts
  }
}

pub fn Encoder.new(starts: [List<u8>], symbols: Symbols) -> Encoder {
  proved require ranges.is_sound(starts), starts == symbols.format.plan.starts

  claim result.suits(symbols)

  machine = if symbols.mean_prefix_size() < long_prefix {
    Encoder.with_automaton(symbols)
  } else {
    none
  }

  machine else :searching(Finder(starts))
}

internal fn Encoder.with_automaton(symbols: Symbols) -> Encoder? {
  claim if result is some(encoder) { encoder.suits(symbols) }

  (machine, states) = try automaton.build(symbols)
  :machine(machine, Heads(symbols, states, machine.model))
}

pub fn Encoder.encode_into(self, symbols: Symbols, key: [u8], edit out: List<u8>) {
  proved require @suits(symbols)

  claim never panics
  claim terminates
  claim appends(old out, out, symbols.format.bits(key))

  match self {
    :machine(machine, heads) => encode_by_automaton(machine, heads, symbols, key, edit out)
    :searching(finder) => encode_by_search(finder, symbols, key, edit out)
  }
}

simd fn encode_by_search(finder: Finder, symbols: Symbols, key: [u8], edit out: List<u8>) {
  proved require finder.starts.all == symbols.format.plan.starts

  claim appends(old out, out, symbols.format.bits(key))

  spec format = symbols.format
  front: ProofOnly<List<u8>> = proof_only(out)
  var buffer = new_buffer(), writer = Writer {}, at: Size = 0
  while at < key.size {
    invariant at <= key.size and format.bits(key) == writer.bits + format.bits(key[at..])

    (range, size) = finder.find(key, at)
    proof format.range_is_next(key, at, range, size)
    at += size
    writer.make_room(edit buffer, edit out, front)
    write_code(symbols, range + 1, edit writer, edit buffer)
  }

  proof format.bits_end_soon(key)
  writer.finish(buffer, edit out, front)
}

inline fn write_code(symbols: Symbols, i: Size, edit writer: Writer, edit buffer: Buffer) {
  proved require writer.is_stored(buffer), writer.has_room(), i < symbols.all.size

  claim writer.is_stored(buffer) and writer.moved == old writer.moved
  claim writer.bits == old writer.bits + symbols.format.code(i)

  symbol = symbols.all[i]
  proof symbols.format.code_is_low_bits(i)
  writer.write(symbol.bits, symbol.length, edit buffer)
}

// How far an automaton has got through a key.
data Progress { at: Size, state: u16, writer: Writer = Writer {} }

simd fn encode_by_automaton(
  machine: Automaton,
  heads: Heads,
  symbols: Symbols,
  key: [u8],
  edit out: List<u8>,
) {
  proved require machine.model.format == symbols.format
  proved require heads.model == machine.model, heads.suit(symbols.bytes)

  claim appends(old out, out, symbols.format.bits(key))

  (at, state) =
    heads.skip(symbols, key) else return encode_from_root(machine, symbols, key, edit out)
  encode_from(machine, symbols, key, at, state, edit out)
}

// This is apart from its caller, so that an unknown head is a branch and not a choice of values.
simd fn encode_from_root(machine: Automaton, symbols: Symbols, key: [u8], edit out: List<u8>) {
  proved require machine.model.format == symbols.format

  claim appends(old out, out, symbols.format.bits(key))

  encode_from(machine, symbols, key, 0, root, edit out)
}

inline fn encode_from(
  machine: Automaton,
  symbols: Symbols,
  key: [u8],
  at: Size,
  state: u16,
  edit out: List<u8>,
) {
  proved require machine.model.format == symbols.format, machine.model.has_read(key, at, state, [])

  claim appends(old out, out, symbols.format.bits(key))

  var buffer = new_buffer(), progress = Progress { at, state }
  if progress.hurry(machine, key, edit buffer) {
    proof symbols.format.bits_end_soon(key)
    front: ProofOnly<List<u8>> = proof_only(out)
    progress.writer.finish(buffer, edit out, front)
  } else {
    encode_rest(machine, symbols, key, progress, edit buffer, edit out)
  }
}

// Finishes a key that's long or unlike the sample.
simd fn encode_rest(
  machine: Automaton,
  symbols: Symbols,
  key: [u8],
  so_far: Progress,
  edit buffer: Buffer,
  edit out: List<u8>,
) {
  proved require machine.model.format == symbols.format
  proved require so_far.is_right(machine, key, buffer), so_far.writer.moved.size == 0

  claim appends(old out, out, symbols.format.bits(key))

  front: ProofOnly<List<u8>> = proof_only(out)
  var progress = copy so_far
  loop {
    invariant progress.is_right(machine, key, buffer) and out == front + progress.writer.moved
    decreases progress.work_left(machine, key)

    progress.writer.make_room(edit buffer, edit out, front)
    if progress.take_care(machine, symbols, key, edit buffer) { break }
    progress.writer.make_room(edit buffer, edit out, front)
    if progress.hurry(machine, key, edit buffer) { break }
  }

  proof symbols.format.bits_end_soon(key)
  progress.writer.finish(buffer, edit out, front)
}

// Goes on a stride at a time, and returns true if that ends the key. It stops before a stride that
// meets a trap or has too many bits, or when the buffer is full.
inline fn Progress.hurry(edit self, machine: Automaton, key: [u8], edit buffer: Buffer) -> Bool {
  require @state < machine.depths.size, @at <= key.size
  proved require @is_right(machine, key, buffer)

  claim if result { @is_done(machine, key, buffer) } else { @is_right(machine, key, buffer) }
  claim @writer.moved == old @writer.moved
  claim @work_left(machine, key) <= (old self).work_left(machine, key)

  while not @writer.is_full() {
    invariant @is_right(machine, key, buffer) and @writer.moved == old @writer.moved

    var leap = Leap {
      state: @state,
      recent: @writer.recent,
      trail: proof_only(
        Trail { key, from: @at, to: @at, bits: @writer.bits, work: @work_left(machine, key) }
      ),
    }

    spec start = leap.trail
    if @at + stride > key.size {
      for i, byte in key[@at..] {
        invariant leap.is_right(machine) and leap.trail.is_after(start, i)

        leap.read(machine, byte)
      }

      if leap.state < root { return false }
      leap.read_end(machine)
      if leap.state == stuck or leap.length() > max_stored_bits { return false }
      @writer.land(leap.recent, leap.length(), proof_only(leap.trail.added), edit buffer)
      return true
    }

    // The compiler wouldn't unroll a loop here.
    leap.read_four(machine, key[@at..@at + 4])
    leap.read_four(machine, key[@at + 4..@at + stride])
    if leap.state < root or leap.length() > max_stored_bits { return false }
    @writer.land(leap.recent, leap.length(), proof_only(leap.trail.added), edit buffer)
    (@at, @state) = (@at + stride, leap.state)
  }

  false
}

// Some transitions that have been taken blindly. `sum` adds up their whole outputs, which saves
// masking each. Its low byte is then their length, since a stride has too few bits to overflow
// that.
data Leap { state: u16, recent: u64, sum: u32 = 0, trail: ProofOnly<Trail> }

inline fn Leap.step(edit self, machine: Automaton, column: u32) {
  transition = machine.transitions[Int(column) + @state]
  output = machine.outputs[transition.output]
  @state = transition.next
  @sum +%= output
  @recent = outputs.shifted_into(@recent, output)
  @trail =
    proof_only(Trail { ..@trail, to: @trail.to + 1, added: @trail.added + output_bits(output) })
}

inline fn Leap.read(edit self, machine: Automaton, byte: u8) {
  proved require @is_right(machine), @trail.has_room(1), byte == @trail.key[@trail.to]

  claim @is_right(machine) and @trail.is_after(old @trail, 1)

  spec before = self
  spec bits = @trail.bits + @trail.added
  spec transition = machine.transition(@trail.key, @trail.to, @state)
  @step(machine, machine.columns[byte])
  proof if before.state < root {
    machine.traps_hold(before.trail.key, before.trail.to, before.state)
  } else if @state >= root {
    machine.reads_byte(before.trail.key, before.trail.to, before.state, bits)
    output_adds_up(before, machine.output(transition))
  }
}

inline fn Leap.read_end(edit self, machine: Automaton) {
  proved require @is_right(machine), @state >= root, @trail.has_room(0)
  proved require @trail.key.size == @trail.to < @trail.from + stride

  claim @trail.is_after(old @trail, 1)
  claim if @state != stuck {
    bits = @trail.bits + @trail.added
    bits == machine.model.format.bits(@trail.key)
      and ends_with(bits, @recent)
      and @length() == @trail.added.size
  }

  spec before = self
  spec transition = machine.transition(@trail.key, @trail.to, @state)
  @step(machine, end_column)
  proof if @state != stuck {
    machine.reads_end(before.trail.key, before.state, before.trail.bits + before.trail.added)
    output_adds_up(before, machine.output(transition))
  }
}

inline fn Leap.read_four(edit self, machine: Automaton, bytes: [u8]) {
  proved require @is_right(machine),
    @trail.has_room(4),
    bytes == @trail.key[@trail.to..@trail.to + 4]

  claim @is_right(machine) and @trail.is_after(old @trail, 4)

  @read(machine, bytes[0])
  @read(machine, bytes[1])
  @read(machine, bytes[2])
  @read(machine, bytes[3])
}

inline fn Leap.length(self) -> u8 { u8.wrap(@sum) }

// Goes on a byte at a time for a while, since a key with one odd part is likely to have more.
// Returns true if that ends the key.
inline fn Progress.take_care(
  edit self,
  machine: Automaton,
  symbols: Symbols,
  key: [u8],
  edit buffer: Buffer,
) -> Bool {
  require @state < machine.depths.size
  proved require machine.model.format == symbols.format, @is_right(machine, key, buffer)
  proved require @writer.has_room()

  claim if result { @is_done(machine, key, buffer) } else { @is_right(machine, key, buffer) }
  claim @writer.moved == old @writer.moved
  claim result or @work_left(machine, key) < (old self).work_left(machine, key)

  end = min(key.size, @at + 8 * stride)
  loop {
    // A stuck transition starts the loop again, with the buffer still right for what's been read.
    invariant @is_right(machine, key, buffer) and @writer.moved == old @writer.moved
    invariant identical(self, old self)
      or @work_left(machine, key) < (old self).work_left(machine, key)
    decreases @work_left(machine, key)

    spec before = self
    var at = @at, state = @state
    while at < end and not @writer.is_full() {
      // The bits so far are those of all that's been read, apart from the pending bytes.
      invariant machine.model.has_read(key, at, state, @writer.bits)
      invariant (at == @at and state == @state and identical(self, before))
        or machine.model.work_left(key, at, state) < before.work_left(machine, key)

      transition = machine.transitions[Int(machine.columns[key[at]]) + state]
      if transition.next == stuck { break }
      proof machine.reads_byte(key, at, state, @writer.bits)
      @writer.write_outputs(
        machine.outputs[transition.output],
        machine.foreign_outputs[key[at]],
        edit buffer,
      )
      (at, state) = (at + 1, max(transition.next, root))
    }

    (@at, @state) = (at, state)
    if @writer.is_full() or end <= at < key.size { return false }
    column = if at < key.size { machine.columns[key[at]] } else { end_column }
    last = machine.transitions[Int(column) + state]
    if last.next != stuck {
      proof machine.reads_end(key, state, @writer.bits)
      @writer.write_outputs(machine.outputs[last.output], 0, edit buffer)
      return true
    }

    proof machine.gets_unstuck(key, at, state, @writer.bits)
    write_code(symbols, last.output, edit @writer, edit buffer)
    (@at, @state) = (at - machine.depths[state] + symbols.all[last.output].prefix_size, root)
  }
}
