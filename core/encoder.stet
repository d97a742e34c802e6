// Turns keys into bits, by an automaton if that suits the table, or else by searching.

import ./automaton { Automaton, end_column, stuck }
import ./finder { Finder }
import ./heads { Heads }
import ./pending { root }
import ./ranges
import ./symbols { Symbol, Symbols }

// Bytes are gathered on the stack, and moved to the output once there are more than this.
const buffer_size = 96

// Each store ends at the last byte that has any bits, so the buffer has a word of room before its
// first byte. It has some after it too, for the codes that are added before it's emptied.
type Buffer = [u8; 8 + buffer_size + 24]

// This many transitions are taken between one store and the next.
const stride = 8

// A store writes a word that ends with a whole byte, so it's only sure to have this many bits.
const max_stored_bits = 57

// A search takes longer to start than an automaton, but reads seven bytes at a time. So it's the
// quicker one if prefixes are mostly this long.
const long_prefix = 24

pub type Encoder = machine(Automaton, Heads) | searching(Finder)

pub fn Encoder.new(starts: [List<u8>], symbols: Symbols) -> Encoder {
  proved require ranges.is_sound(starts)

  machine = if symbols.mean_prefix_size() < long_prefix {
    Encoder.with_automaton(symbols)
  } else {
    none
  }

  machine else :searching(Finder(starts))
}

internal fn Encoder.with_automaton(symbols: Symbols) -> Encoder? {
  (machine, states) = try automaton.build(symbols)
  :machine(machine, Heads(symbols, states))
}

pub fn Encoder.encode_into(self, symbols: Symbols, key: [u8], edit out: List<u8>) {
  match self {
    :machine(machine, heads) => encode_by_automaton(machine, heads, symbols, key, edit out)
    :searching(finder) => encode_by_search(finder, symbols, key, edit out)
  }
}

simd fn encode_by_search(finder: Finder, symbols: Symbols, key: [u8], edit out: List<u8>) {
  var buffer: Buffer = [0; 8 + buffer_size + 24], writer = Writer {}
  finder.split(key, range => {
    writer.make_room(edit buffer, edit out)
    writer.write(symbols.all[range + 1], edit buffer)
  })

  writer.finish(buffer, edit out)
}

// How far an automaton has got through a key.
data Progress { at: Size = 0, state: u16 = root, writer: Writer = Writer {} }

simd fn encode_by_automaton(
  machine: Automaton,
  heads: Heads,
  symbols: Symbols,
  key: [u8],
  edit out: List<u8>,
) {
  (at, state) =
    heads.skip(symbols, key) else return encode_from_root(machine, symbols, key, edit out)
  encode_from(machine, symbols, key, Progress { at, state }, edit out)
}

// This is apart from its caller, so that an unknown head is a branch and not a choice of values.
simd fn encode_from_root(machine: Automaton, symbols: Symbols, key: [u8], edit out: List<u8>) {
  encode_from(machine, symbols, key, Progress {}, edit out)
}

inline fn encode_from(
  machine: Automaton,
  symbols: Symbols,
  key: [u8],
  start: Progress,
  edit out: List<u8>,
) {
  var buffer: Buffer = [0; 8 + buffer_size + 24], progress = copy start
  if progress.hurry(machine, key, edit buffer) {
    progress.writer.finish(buffer, edit out)
  } else {
    encode_rest(machine, symbols, key, progress, edit buffer, edit out)
  }
}

// Finishes a key that's long or unlike the sample.
simd fn encode_rest(
  machine: Automaton,
  symbols: Symbols,
  key: [u8],
  so_far: Progress,
  edit buffer: Buffer,
  edit out: List<u8>,
) {
  var progress = copy so_far
  loop {
    progress.writer.make_room(edit buffer, edit out)
    if progress.take_care(machine, symbols, key, edit buffer) { break }
    progress.writer.make_room(edit buffer, edit out)
    if progress.hurry(machine, key, edit buffer) { break }
  }

  progress.writer.finish(buffer, edit out)
}

// Goes on a stride at a time, and returns true if that ends the key. It stops before a stride that
// meets a trap or has too many bits, or when the buffer is full.
inline fn Progress.hurry(edit self, machine: Automaton, key: [u8], edit buffer: Buffer) -> Bool {
  require @state < machine.depths.size, @at <= key.size

  while not @writer.is_full() {
    var leap = Leap { state: @state, recent: @writer.recent }
    if @at + stride > key.size {
      for byte in key[@at..] { leap.step(machine, machine.columns[byte]) }
      if leap.state < root { return false }
      leap.step(machine, end_column)
      if leap.state == stuck or leap.length() > max_stored_bits { return false }
      @writer.land(leap, edit buffer)
      return true
    }

    // The compiler wouldn't unroll a loop here.
    leap.read_four(machine, key[@at..@at + 4])
    leap.read_four(machine, key[@at + 4..@at + stride])
    if leap.state < root or leap.length() > max_stored_bits { return false }
    @writer.land(leap, edit buffer)
    (@at, @state) = (@at + stride, leap.state)
  }

  false
}

// Some transitions that have been taken blindly. The low byte of `sum` adds up their lengths.
data Leap { state: u16, recent: u64, sum: u32 = 0 }

inline fn Leap.step(edit self, machine: Automaton, column: u32) {
  transition = machine.transitions[Int(column) + @state]
  output = machine.outputs[transition.output]
  @state = transition.next
  @sum +%= output
  @recent = (@recent <<% Int(output & 63)) | (output >> 8)
}

inline fn Leap.read_four(edit self, machine: Automaton, bytes: [u8]) {
  @step(machine, machine.columns[bytes[0]])
  @step(machine, machine.columns[bytes[1]])
  @step(machine, machine.columns[bytes[2]])
  @step(machine, machine.columns[bytes[3]])
}

inline fn Leap.length(self) -> u8 { u8.wrap(@sum) }

// Goes on a byte at a time for a while, since a key with one odd part is likely to have more.
// Returns true if that ends the key.
inline fn Progress.take_care(
  edit self,
  machine: Automaton,
  symbols: Symbols,
  key: [u8],
  edit buffer: Buffer,
) -> Bool {
  require @state < machine.depths.size

  end = min(key.size, @at + 8 * stride)
  loop {
    var at = @at, state = @state
    while at < end and not @writer.is_full() {
      transition = machine.transitions[Int(machine.columns[key[at]]) + state]
      if transition.next == stuck { break }
      @writer.add(machine.outputs[transition.output])
      @writer.add(machine.foreign_outputs[key[at]])
      @writer.store(edit buffer)
      (at, state) = (at + 1, max(transition.next, root))
    }

    (@at, @state) = (at, state)
    if @writer.is_full() or end <= at < key.size { return false }
    column = if at < key.size { machine.columns[key[at]] } else { end_column }
    last = machine.transitions[Int(column) + state]
    if last.next != stuck {
      @writer.add(machine.outputs[last.output])
      @writer.store(edit buffer)
      return true
    }

    symbol = symbols.all[last.output]
    @writer.write(symbol, edit buffer)
    (@at, @state) = (at - machine.depths[state] + symbol.prefix_size, root)
  }
}

// The latest bits, and seven more than the count of those in the buffer.
data Writer { recent: u64 = 0, end: Size = 7 }

inline fn Writer.add(edit self, output: u32) {
  @recent = (@recent <<% Int(output & 63)) | (output >> 8)
  @end += output & 63
}

inline fn Writer.land(edit self, leap: Leap, edit buffer: Buffer) {
  (@recent, @end) = (leap.recent, @end + leap.length())
  @store(edit buffer)
}

inline fn Writer.write(edit self, symbol: Symbol, edit buffer: Buffer) {
  @recent = (@recent <<% Int(symbol.length)) | (symbol.bits >> (32 - Int(symbol.length)))
  @end += symbol.length
  @store(edit buffer)
}

inline fn Writer.store(self, edit buffer: Buffer) {
  buffer.store_be64(@end >> 3, @recent <<% (~@end & 7))
}

inline fn Writer.is_full(self) -> Bool { @end >= 8 * buffer_size }

// The last word stays behind, since it may have the zeros that end the key.
inline fn Writer.make_room(edit self, edit buffer: Buffer, edit out: List<u8>) {
  if not @is_full() { return }
  out.extend(buffer[8..@end >> 3])
  @end = 64 + (@end & 7)
  @store(edit buffer)
}

// Only the last code's own zeros can end the bits, since every code that's written has a one.
inline fn Writer.finish(self, buffer: Buffer, edit out: List<u8>) {
  if @recent == 0 { return }
  size = (@end - @recent.trailing_zeros()) >> 3

  // Sizes are hard to predict, so the copy is rounded up, as an allocation would be anyway.
  total = out.size + size
  out.extend(buffer[8..8 + ((size + 15) & ~15)])
  out.truncate(total)
}
