import ../test/samples { keys_of }
import ./codes
import ./ranges

// Gives nearly all the weight to these prefixes.
fn symbols_for(prefixes: [List<u8>]) -> Symbols {
  starts = ranges.divide(prefixes, 4096)
  weights = [Size(0)] + starts.map(start => Size(if prefixes.has(start) { 1000 } else { 1 }))
  Symbols(starts, codes.lengths_for(weights)) else panic("the lengths are a tree's")
}

fn heads_for(symbols: Symbols) -> (Heads, List<State>) {
  (machine, states) = automaton.build(symbols) else panic("the table is small")
  (Heads(symbols, states, machine.model), states)
}

test "a head is as long as it can be, and all of it has to match" {
  text = "the quick brown fox jumps over the lazy dog".bytes
  for size in min_size..max_size + 3 {
    // The last byte of a prefix settles its range, so it's never pending.
    symbols = symbols_for([copy text[..size + 1]])
    (heads, _) = heads_for(symbols)
    head_size = min(size, max_size)
    expect heads.skip(symbols, text).map(found => found.0) == head_size
    expect heads.skip(symbols, text[..head_size - 1]) == (0, root)
    for at in 1..head_size {
      var key = copy text
      key[at] ^= 1
      expect heads.skip(symbols, key) is none
    }
  }
}

test "short prefixes have no heads" {
  symbols = symbols_for(keys_of(["user:", "12345678"]))
  (heads, _) = heads_for(symbols)
  expect heads.slots.is_empty()
  expect heads.skip(symbols, "1234567890") == (0, root)
}

test "most of many heads are found, each with its own state" {
  prefixes = List.filled_by(300, n => copy "{["tenant", "user/of"][n % 2]}/{n.zero_pad(4)}/a".bytes)
  symbols = symbols_for(prefixes)
  (heads, states) = heads_for(symbols)
  var found = 0
  for key in prefixes {
    (size, number) = heads.skip(symbols, key) else continue
    state = states.first_where(state => state.number == number) else panic("it's a state")
    expect size == key.size - 1 and symbols.start(state.from)[..state.depth] == key[..size]
    found += 1
  }

  expect found >= 240
}
