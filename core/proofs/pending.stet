// Why each state has just the starts that go on past its bytes, and a number of its own.

part of pending

// Whether these are just the symbols whose starts extend the stem.
spec fn is_group(format: Format, from: Int, to: Int, stem: [u8]) -> Bool {
  opaque

  claim if result { 0 < from <= to <= format.count() }

  0 < from <= to <= format.count()
    and every i in 0..format.count() { extends(format.start(i), stem) == (from <= i < to) }
}

// The byte that a symbol's start has after the pending ones.
pub spec fn State.next_byte(self, format: Format, symbol: Int) -> u8 {
  byte_at(format.start(symbol), @depth)
}

// Whether this is what's left of a state once some of its next bytes have been passed.
pub spec fn State.is_rest_of(self, format: Format, whole: State) -> Bool {
  whole.from <= @from <= @to
    and @to == whole.to
    and @depth == whole.depth
    and (@from == whole.from
      or @from == @to
      or whole.next_byte(format, @from - 1) < whole.next_byte(format, @from))
}

pub proof fn member(format: Format, state: State, i: Int) {
  require state.suits(format)

  claim extends(format.start(i), state.bytes(format)) == (state.from <= i < state.to)
}

pub proof fn next_bytes_ascend(format: Format, state: State, i: Int, j: Int) {
  require state.suits(format), state.from <= i <= j < state.to

  claim state.next_byte(format, i) <= state.next_byte(format, j)

  if i == j { return }
  less_past(format.start(i), format.start(j), state.depth)
}

// The starts that have one next byte are a group, apart from any that ends with it.
proof fn run_is_group(format: Format, state: State, from: Int, to: Int) {
  spec byte = state.next_byte(format, from)

  require state.suits(format), state.from <= from < to <= state.to
  require from == state.from or state.next_byte(format, from - 1) < byte
  require state.next_byte(format, to - 1) == byte
  require to == state.to or state.next_byte(format, to) != byte

  spec stem = state.bytes(format) + [byte]
  spec first = from + Int(format.start(from).size == stem.size)
  claim is_group(format, first, to, stem)
  claim if first < to { extends(format.start(first), stem) } else { format.start(from) == stem }
  claim to == state.to or byte < state.next_byte(format, to)

  if to < state.to { next_bytes_ascend(format, state, from, to) }
  prove every i in 0..format.count() { extends(format.start(i), stem) == (first <= i < to) } by {
    if from < i < to {
      next_bytes_ascend(format, state, from, i)
      next_bytes_ascend(format, state, i, to - 1)
      less_past(format.start(from), format.start(i), stem.size)
    } else if i != from and extends(format.start(i), stem) {
      if i < from {
        next_bytes_ascend(format, state, i, from - 1)
      } else {
        next_bytes_ascend(format, state, to, i)
      }
    }
  }
}

pub spec fn are_breadth_first(format: Format, states: [State]) -> Bool {
  opaque

  claim if result { states.size > 0 and states[0].depth == 0 }

  states.size > 0
    and states[0].depth == 0
    and (every state in states { state.suits(format) })
    and every i in 1..states.size { states[i - 1].depth <= states[i].depth }
}

pub proof fn state_at(format: Format, states: [State], i: Int, j: Int) {
  require are_breadth_first(format, states), 0 <= i <= j < states.size
  decreases j

  claim states[i].suits(format) and states[i].depth <= states[j].depth

  if i < j { state_at(format, states, i, j - 1) }
}

// Where the state with this number is.
pub spec fn position_of(states: [State], wanted: Int) -> Int {
  opaque

  states.find_where(state => state.number == wanted) else -1
}

// Whether the states have the numbers from the root's up, one each.
pub spec fn are_numbered(states: [State]) -> Bool {
  opaque

  claim if result { states.size > 0 and states[0].number == root }

  states.size > 0
    and states[0].number == root
    and (every i, state in states {
      root <= state.number < root + states.size and position_of(states, state.number) == i
    })
    and every wanted in Int(root)..root + states.size { position_of(states, wanted) >= 0 }
}

spec fn differ_in_numbers(before: [State], after: [State]) -> Bool {
  before.size == after.size and every i in 0..after.size {
    after[i].from == before[i].from
      and after[i].to == before[i].to
      and after[i].depth == before[i].depth
  }
}

proof fn order_numbers_all(states: [State], order: [Int]) {
  require order.size == states.size > 0, order[0] == 0
  require every rank, i in order { 0 <= i < states.size and states[i].number == root + rank }

  claim are_numbered(states)

  pigeonhole_in_range(order, i => i, 0, states.size)
  prove every i in 0..states.size {
    root <= states[i].number < root + states.size and order[states[i].number - root] == i
  }

  prove every wanted in Int(root)..root + states.size { position_of(states, wanted) >= 0 } by {
    prove states[order[wanted - root]].number == wanted
  }
}
