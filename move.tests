import codec

import ./test/samples {
  Letter, all_keys, event, golden_table_bytes, keys_of, new_events, old_events, spell, views,
}

// A fresh move from a table for one year's events to a table for the next year's.
fn yearly_move() -> Move {
  Move(train(views(old_events()), 4096), train(views(new_events()), 4096))
}

fn Move.step_keys(edit self, keys: [Str], width: Int? = none) -> List<List<u8>> {
  encoded = keys.map(key => @old_table.encode(key))
  @step(views(encoded), width)
}

fn Move.side_of(self, key: Str) -> Side { @locate(key).side }

// The move of an index of five keys, after its first three have been moved.
fn partial_move() -> Move {
  var move = yearly_move()
  _ = move.step_keys(["", "a", "ab"])
  move
}

test "even the empty key is old until it's moved" {
  var move = yearly_move()
  expect move.side_of("") == :old
  expect move.step_keys([""]) == [[]]
  expect move.side_of("") == :new and move.side_of("\0") == :old
  expect move.step_keys([""]) fails StepRefused { position: 0, reason: :already_moved }
}

test "a step takes padded encodings, and its last key divides the sides" {
  var move = yearly_move()
  keys = keys_of(["", "a", "ab"])
  padded = keys.map(key => move.old_table.encode(key) + [0, 0])
  expect move.step(views(padded)) == keys.map(key => move.new_table.encode(key))
  expect move.frontier == :at(keys[2])
  expect move.locate("aa") == Location { side: :new, encoded: move.new_table.encode("aa") }
  expect move.locate("ab\0") == Location { side: :old, encoded: move.old_table.encode("ab\0") }
}

test "a batch has to be in order, but can have equal keys" {
  var move = partial_move()
  expect move.step_keys(["abc", "b", "abd"]) fails StepRefused {
    position: 2,
    reason: :out_of_order,
  }

  expect move.side_of("abc") == :old
  expect move.step_keys(["abc", "abc", "b"]).size == 3
  expect move.side_of("b") == :new
}

test "finishing puts every key on the new side" {
  var move = partial_move()
  move.finish()
  expect move.side_of("zzz") == :new
  expect move.step_keys(["zzz"]) fails StepRefused { position: 0, reason: :already_moved }
}

test "an empty batch changes nothing" {
  var fresh = yearly_move(), partial = partial_move(), finished = yearly_move()
  finished.finish()
  expect fresh.step([]) == [] and fresh.frontier == :unstarted
  expect partial.step([], width: -1) == [] and partial.frontier == :at(copy "ab".bytes)
  expect finished.step([]) == [] and finished.frontier == :finished
}

test "results are padded to a width, and refused if they're longer" {
  var move = yearly_move()
  key = event(2026, 0).utf8_lossy()
  expect key == "tenant/0000/events/2026-01-01/0000000000"
  encoded = move.new_table.encode(key)
  width = encoded.size
  expect move.step_keys(["", key], width - 1) fails StepRefused {
    position: 1,
    reason: :too_wide(width),
  }

  expect move.step_keys([""], -1) fails StepRefused { position: 0, reason: :too_wide(0) }
  expect move.side_of("") == :old
  expect move.step_keys(["", key], width) == [List.filled(width, u8(0)), encoded]
}

test "a refusal gives the first bad position, and the first reason for it" {
  var move = partial_move()
  (moved, unmoved) = (move.old_table.encode("a"), move.old_table.encode("b"))
  junk: List<u8> = [0, 0, 0, 0, 0, 1]
  expect move.step(views([unmoved, junk, moved])) fails StepRefused {
    position: 1,
    reason: :not_a_key,
  }

  expect move.step(views([unmoved, moved, junk])) fails StepRefused {
    position: 1,
    reason: :out_of_order,
  }

  expect move.step(views([moved, junk]), width: 0) fails StepRefused {
    position: 0,
    reason: :already_moved,
  }

  expect move.frontier == :at(copy "ab".bytes)
}

// A fresh move whose two tables both encode most keys as themselves.
fn untrained_move() -> Move { Move(train([]), train([])) }

test "a refusal gives the width of the refused key, though a later key needs more" {
  var move = untrained_move()
  keys = keys_of(["a", "ab", "abcd"])
  expect keys.all(key => move.old_table.encode(key) == key)
  expect move.step(views(keys), 1) fails StepRefused { position: 1, reason: :too_wide(2) }
  expect move.step(views(keys), 2) fails StepRefused { position: 2, reason: :too_wide(4) }
  expect move.side_of("a") == :old
  expect move.step(views(keys), 4) == keys_of(["a\0\0\0", "ab\0\0", "abcd"])
}

test "a move to the same table drops the padding, and can be finished twice" {
  var move = untrained_move()
  expect move.step(views(keys_of(["a\0\0", "ab\0\0", "abcd\0\0"]))) == keys_of(["a", "ab", "abcd"])
  move.finish()
  move.finish()
  expect move.reloaded().side_of("zz") == :new
}

test "a skipped key is left behind" {
  var move = untrained_move()
  _ = move.step_keys(["b"])
  expect move.side_of("a") == :new
  expect not move.spans_between(:unbounded, :unbounded).old.has(move.old_table.encode("a"))
  expect move.step_keys(["a"]) fails StepRefused { position: 0, reason: :already_moved }
}

test "a refusal says what's wrong" {
  reasons: List<Reason> = [:not_a_key, :out_of_order, :already_moved, :too_wide(9)]
  expect reasons.map(reason => "{StepRefused { position: 2, reason }}") == [
    "nothing was moved, since the key at position 2 wasn't encoded by the old table",
    "nothing was moved, since the key at position 2 is below the one before it",
    "nothing was moved, since the key at position 2 is already on the new side",
    "nothing was moved, since the key at position 2 needs a width of 9",
  ]
}

// Returns those of the keys that each span has, as if both indexes held them all.
fn Move.find(self, spans: Spans, keys: [Str]) -> (List<Str>, List<Str>) {
  (
    keys.filter(key => spans.new.has(@new_table.encode(key))),
    keys.filter(key => spans.old.has(@old_table.encode(key))),
  )
}

const five_keys: List<Str> = ["", "a", "ab", "abc", "b"]

fn expect_partial_answers(move: Move) {
  expect move.find(move.spans_with_prefix("a"), five_keys) == (["a", "ab"], ["abc"])
  expect move.find(move.spans_between(:excluding("ab"), :unbounded), five_keys)
    == ([], ["abc", "b"])
  expect move.side_of("aa") == :new and move.side_of("ab\0") == :old
}

test "each side's span has only its own keys" {
  var move = partial_move()
  expect_partial_answers(move)
  move.finish()
  expect move.find(move.spans_between(:unbounded, :unbounded), five_keys) == (five_keys, [])
  expect move.find(move.spans_with_prefix("a"), five_keys) == (["a", "ab", "abc"], [])
}

// A caller's two indexes, in order. It never deletes what it has moved, and pads what it inserts.
type Indexes { move: Move, old_rows: List<List<u8>> = [], new_rows: List<List<u8>> = [] }

fn Indexes.insert(edit self, key: [u8]) {
  location = @move.locate(key)
  edit rows = if location.side == :new { @new_rows } else { @old_rows }
  rows.push(location.encoded + [0])
  rows.sort()
}

fn scan(rows: [List<u8>], span: Span) -> [List<u8>] {
  rest = rows[rows.partition_point(row => row < span.start)..]
  rest[..rest.find_where(row => not span.has(row)) else rest.size]
}

fn Indexes.search(self, spans: Spans) -> List<List<u8>> {
  scan(@new_rows, spans.new).map(row => @move.new_table.decode(row))
    + scan(@old_rows, spans.old).map(row => @move.old_table.decode(row))
}

// Moves the next few keys, and any that are equal to the last of those. Finishes if there are none.
fn Indexes.advance(edit self, count: Size, width: Int?) {
  left = scan(@old_rows, @move.spans_between(:unbounded, :unbounded).old)
  last = left.first_items(count).last() else return @move.finish()
  batch = left.filter(row => row <= last)
  @new_rows += @move.step(views(batch), width) catch refusal {
    expect refusal.reason is :too_wide(_)
    return
  }

  @new_rows.sort()
}

type Word = List<Letter> where it.size <= 3
type Few = Int where 1 <= it <= 4
type Action = insert(Word) | advance(Few) | advance_padded(Few, Few) | restart
type Actions = List<Action> where it.size <= 20

fn Indexes.expect_keys(self, keys: [List<u8>], low: [u8], high: [u8]) {
  expect @search(@move.spans_between(:unbounded, :unbounded)) == keys
  expect @search(@move.spans_with_prefix(low)) == keys.filter(key => key.starts_with(low))
  expect @search(@move.spans_between(:including(low), :excluding(high)))
    == keys.filter(key => low <= key[..] < high)
  expect @search(@move.spans_between(:excluding(low), :including(high)))
    == keys.filter(key => low < key[..] <= high)
}

fn letters_move() -> Move {
  keys = all_keys(3)
  Move(
    train(views(keys.filter(key => key.has('a'))), 300),
    train(views(keys.filter(key => key.has(0))), 300),
  )
}

test "searches find what a plain list has, through inserts, steps and restarts" (
  words: List<Word>,
  actions: Actions,
  low: Word,
  high: Word,
) {
  var indexes = Indexes { move: letters_move() }, keys = words.map(word => spell(word))
  for key in keys { indexes.insert(key) }
  for action in actions {
    match action {
      :insert(word) => {
        indexes.insert(spell(word))
        keys.push(spell(word))
      }
      :advance(count) => indexes.advance(count, none)
      :advance_padded(count, width) => indexes.advance(count, width)
      :restart => indexes.move = indexes.move.reloaded()
    }

    indexes.expect_keys(keys.sorted(), spell(low), spell(high))
  }
}

test "searches are exact with the frontier at, before and after each bound" {
  keys = all_keys(2)
  var indexes = Indexes { move: letters_move() }
  for key in keys { indexes.insert(key) }
  for _ in 0..keys.size + 2 {
    for i, low in keys {
      indexes.expect_keys(keys, low, keys[(7 * i + 3) % keys.size])
    }

    indexes.advance(1, none)
  }

  expect indexes.move.frontier == :finished
}

fn Move.reloaded(self) -> Move {
  Move.resume(
    @to_bytes(),
    Table.from_bytes(@old_table.to_bytes()),
    Table.from_bytes(@new_table.to_bytes()),
  )
}

test "a resumed move answers as the saved one did, and goes on from there" {
  var move = partial_move().reloaded()
  expect_partial_answers(move)
  expect move.step_keys(["ab"]) fails StepRefused { position: 0, reason: :already_moved }
  expect move.step_keys(["abc"]) == [move.new_table.encode("abc")]
}

test "a move can be resumed at any stage" {
  var move = yearly_move()
  expect move.reloaded().frontier == :unstarted
  _ = move.step_keys([""])
  expect move.reloaded().frontier == :at([])
  move.finish()
  expect move.reloaded().frontier == :finished
}

test "a move isn't resumed with other tables" {
  move = partial_move()
  (saved, other) = (move.to_bytes(), train([]))
  expect Move.resume(saved, move.new_table, move.old_table) fails :other_tables
  expect Move.resume(saved, other, move.new_table) fails :other_tables
  expect Move.resume(saved, move.old_table, other) fails :other_tables
  expect "{ResumeRefused.other_tables}"
    == "this move was saved with other tables, or with these the other way round"
}

test "a saved move is refused if it's cut short or has any bit changed" {
  move = partial_move()
  (saved, old_table, new_table) = (move.to_bytes(), move.old_table, move.new_table)
  for at in 0..saved.size {
    expect Move.resume(saved[..at], old_table, new_table) fails :damaged
    for bit in 0..8 {
      var changed = copy saved
      changed[at] ^= u8(1) << bit
      expect Move.resume(changed, old_table, new_table) fails :damaged
    }
  }

  expect Move.resume(saved + [0], old_table, new_table) fails :damaged
  expect Move.resume(old_table.to_bytes(), old_table, new_table) fails :damaged
  expect "{ResumeRefused.damaged}" == "these bytes aren't a saved move, or they've been damaged"
}

// A move can outlast the program that began it, so these bytes have to go on being read.
test "a move that the first version saved still resumes" {
  table = Table.from_bytes(golden_table_bytes)
  start = "82522bec3082fd2688be4884f8db3188a1940f4884f8db3188a1940f"
  endings = ["c033c261d47e21", "c1ad42426162d7dbca00", "c042db16343173"]
  frontiers = endings.map(ending => {
    saved = codec.from_hex("{start}{ending}") else panic("it's all hex digits")
    Move.resume(saved, table, table).frontier
  })

  expect frontiers == [:unstarted, :at(copy "ab".bytes), :finished]
}
