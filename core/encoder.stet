// Turns keys into bits, by an automaton if the table is small enough for one, or else by searching.

import ./automaton { Automaton, Pending, foreign, stuck }
import ./finder { Finder }
import ./symbols { Symbol, Symbols }

// Bytes are gathered on the stack, and moved to the output once there are more than this.
const buffer_size = 96

// Each store ends at the last byte that has any bits, so the buffer has a word of room before its
// first byte. It has some after it too, for the codes that are added before it's emptied.
type Buffer = [u8; 8 + buffer_size + 24]

pub type Encoder = machine(Automaton) | searching(Finder)

pub fn Encoder.new(starts: [List<u8>], symbols: Symbols) -> Encoder {
  if Automaton(symbols) is some(machine) { :machine(machine) } else { :searching(Finder(starts)) }
}

pub fn Encoder.encode_into(self, symbols: Symbols, key: [u8], edit out: List<u8>) {
  match self {
    :machine(machine) => encode_by_automaton(machine, symbols, key, edit out)
    :searching(finder) => encode_by_search(finder, symbols, key, edit out)
  }
}

simd fn encode_by_search(finder: Finder, symbols: Symbols, key: [u8], edit out: List<u8>) {
  var buffer: Buffer = [0; 8 + buffer_size + 24], writer = Writer {}
  finder.split(key, range => {
    writer.make_room(edit buffer, edit out)
    writer.write(symbols.all[range + 1], edit buffer)
  })

  writer.finish(buffer, edit out)
}

simd fn encode_by_automaton(machine: Automaton, symbols: Symbols, key: [u8], edit out: List<u8>) {
  var buffer: Buffer = [0; 8 + buffer_size + 24], writer = Writer {}
  var at: Size = 0, state: Size = 0
  count = Int(machine.state_count)
  loop {
    // Nearly all the work is here. Two transitions' codes always fit in the word that's stored.
    while at < key.size and state < count and not writer.is_full() {
      state = step(machine, state, key[at], edit writer)
      at += 1
      if state >= count or at >= key.size { break }
      state = step(machine, state, key[at], edit writer)
      at += 1
      writer.store(edit buffer)
    }

    writer.store(edit buffer)
    if state == foreign {
      // A key with one foreign byte is likely to have more, so this loop doesn't branch on them.
      writer.add(machine.foreign_codes[key[at - 1]])
      writer.store(edit buffer)
      state = 0
      while at < key.size and state < count and not writer.is_full() {
        next = step(machine, state, key[at], edit writer)
        is_foreign = -Int(next == foreign)
        writer.add(machine.foreign_codes[key[at]] & u32.wrap(is_foreign))
        writer.store(edit buffer)
        (at, state) = (at + 1, Int(next) & ~is_foreign)
      }
    }

    if state < count and at == key.size and machine.nexts[state] == foreign {
      writer.add(machine.codes[state])
      writer.store(edit buffer)
      break
    }

    writer.make_room(edit buffer, edit out)
    if state < count and at < key.size { continue }

    // What's pending now needs either a run or a search.
    var found: Int? = none
    if state >= stuck {
      (at, state) = (at - 1, state - stuck)
    } else if state >= count and at + machine.runs[state - count].size <= key.size {
      run = machine.runs[state - count]
      (first, last) = (key.load_be64(at), key.load_be64(at + run.size - 8))
      if (first ^ run.first) | (last ^ run.last) == 0 {
        (at, state) = (at + run.size, run.state)
        continue
      }

      // A key that leaves a run is above all of its starts, or below them all.
      pending = machine.pendings[state]
      is_above = (first > run.first) | ((first == run.first) & (last > run.last))
      found = Int(if is_above { pending.to } else { pending.from }) - 1
    }

    pending = machine.pendings[state]
    at -= pending.depth
    symbol = symbols.all[found else search(symbols, pending, key[at..])]
    writer.write(symbol, edit buffer)
    (at, state) = (at + symbol.prefix_size, 0)
  }

  writer.finish(buffer, edit out)
}

inline fn step(machine: Automaton, state: Size, byte: u8, edit writer: Writer) -> u16 {
  column = machine.columns[byte]
  writer.add(machine.codes[column..][state])
  machine.nexts[column..][state]
}

// Returns the symbol for a key that starts with the pending bytes.
fn search(symbols: Symbols, pending: Pending, key: [u8]) -> Int {
  var low = Int(pending.from), high = Int(pending.to)
  rest = key[pending.depth..]
  while low < high {
    middle = (low + high) >> 1
    if symbols.start(middle)[pending.depth..] <= rest { low = middle + 1 } else { high = middle }
  }

  low - 1
}

// The latest bits, and seven more than the count of those in the buffer.
data Writer { recent: u64 = 0, end: Size = 7 }

inline fn Writer.add(edit self, code: u32) {
  @recent = (@recent <<% Int(code & 63)) | (code >> 6)
  @end += code & 63
}

inline fn Writer.write(edit self, symbol: Symbol, edit buffer: Buffer) {
  @recent = (@recent <<% Int(symbol.length)) | (symbol.bits >> (32 - Int(symbol.length)))
  @end += symbol.length
  @store(edit buffer)
}

inline fn Writer.store(self, edit buffer: Buffer) {
  buffer.store_be64(@end >> 3, @recent <<% (~@end & 7))
}

inline fn Writer.is_full(self) -> Bool { @end >= 8 * buffer_size }

// The last word stays behind, since it may have the zeros that end the key.
inline fn Writer.make_room(edit self, edit buffer: Buffer, edit out: List<u8>) {
  if not @is_full() { return }
  out.extend(buffer[8..@end >> 3])
  @end = 64 + (@end & 7)
  @store(edit buffer)
}

// Only the last code's own zeros can end the bits, since every code that's written has a one.
inline fn Writer.finish(self, buffer: Buffer, edit out: List<u8>) {
  if @recent == 0 { return }
  out.extend(buffer[8..8 + ((@end - @recent.trailing_zeros()) >> 3)])
}
