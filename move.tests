import ./core/samples { event, keys_of, new_events, old_events, views }

// A fresh move from a table for one year's events to a table for the next year's.
fn yearly_move() -> Move {
  Move(train(views(old_events()), 4096), train(views(new_events()), 4096))
}

fn Move.step_keys(edit self, keys: [Str], width: Int? = none) -> List<List<u8>> {
  encoded = keys.map(key => @old_table.encode(key))
  @step(views(encoded), width)
}

fn Move.side_of(self, key: Str) -> Side { @locate(key).side }

// The move of an index of five keys, after its first three have been moved.
fn partial_move() -> Move {
  var move = yearly_move()
  _ = move.step_keys(["", "a", "ab"])
  move
}

test "even the empty key is old until it's moved" {
  var move = yearly_move()
  expect move.side_of("") == :old
  expect move.step_keys([""]) == [[]]
  expect move.side_of("") == :new and move.side_of("\0") == :old
  expect move.step_keys([""]) fails StepRefused { position: 0, reason: :already_moved }
}

test "a step takes padded encodings, and its last key divides the sides" {
  var move = yearly_move()
  keys = keys_of(["", "a", "ab"])
  padded = keys.map(key => move.old_table.encode(key) + [0, 0])
  expect move.step(views(padded)) == keys.map(key => move.new_table.encode(key))
  expect move.frontier == :at(keys[2])
  expect move.locate("aa") == Location { side: :new, encoded: move.new_table.encode("aa") }
  expect move.locate("ab\0") == Location { side: :old, encoded: move.old_table.encode("ab\0") }
}

test "a batch has to be in order, but can have equal keys" {
  var move = partial_move()
  expect move.step_keys(["abc", "b", "abd"]) fails StepRefused {
    position: 2,
    reason: :out_of_order,
  }

  expect move.side_of("abc") == :old
  expect move.step_keys(["abc", "abc", "b"]).size == 3
  expect move.side_of("b") == :new
}

test "finishing puts every key on the new side" {
  var move = partial_move()
  move.finish()
  expect move.side_of("zzz") == :new
  expect move.step_keys(["zzz"]) fails StepRefused { position: 0, reason: :already_moved }
}

test "an empty batch changes nothing" {
  var fresh = yearly_move(), partial = partial_move(), finished = yearly_move()
  finished.finish()
  expect fresh.step([]) == [] and fresh.frontier == :unstarted
  expect partial.step([], width: -1) == [] and partial.frontier == :at(copy "ab".bytes)
  expect finished.step([]) == [] and finished.frontier == :finished
}

test "results are padded to a width, and refused if they're longer" {
  var move = yearly_move()
  key = event(2026, 0).utf8_lossy()
  expect key == "tenant/0000/events/2026-01-01/0000000000"
  encoded = move.new_table.encode(key)
  width = encoded.size
  expect move.step_keys(["", key], width - 1) fails StepRefused {
    position: 1,
    reason: :too_wide(width),
  }

  expect move.step_keys([""], -1) fails StepRefused { position: 0, reason: :too_wide(0) }
  expect move.side_of("") == :old
  expect move.step_keys(["", key], width) == [List.filled(width, u8(0)), encoded]
}

test "a refusal gives the first bad position, and the first reason for it" {
  var move = partial_move()
  (moved, unmoved) = (move.old_table.encode("a"), move.old_table.encode("b"))
  junk: List<u8> = [0, 0, 0, 0, 0, 1]
  expect move.step(views([unmoved, junk, moved])) fails StepRefused {
    position: 1,
    reason: :not_a_key,
  }

  expect move.step(views([unmoved, moved, junk])) fails StepRefused {
    position: 1,
    reason: :out_of_order,
  }

  expect move.step(views([moved, junk]), width: 0) fails StepRefused {
    position: 0,
    reason: :already_moved,
  }

  expect move.frontier == :at(copy "ab".bytes)
}

test "a refusal says what's wrong" {
  reasons: List<Reason> = [:not_a_key, :out_of_order, :already_moved, :too_wide(9)]
  expect reasons.map(reason => "{StepRefused { position: 2, reason }}") == [
    "nothing was moved, since the key at position 2 wasn't encoded by the old table",
    "nothing was moved, since the key at position 2 is below the one before it",
    "nothing was moved, since the key at position 2 is already on the new side",
    "nothing was moved, since the key at position 2 needs a width of 9",
  ]
}
