// A caller that makes every call, uses every public lemma, and claims what it relies on.
// slow/claims.sh proves and runs it as a project of its own.

import sortkeys { Move, Sampler, Table }

fn main() {
  table = Table.from_bytes(small_table(["abab".bytes, "abc".bytes]).to_bytes())
  Console.print(round_trip(table, "abd").utf8_lossy())
  Console.print(trusted_round_trip(table, "abd").utf8_lossy())
  Console.print("{is_before(table, "ab", "abd")}")
  Console.print("{is_between(table, "abd", "ab", "b")}")
  Console.print("{has_prefix(table, "abd", "ab")}")
  Console.print("{size_if_named("archive/2027/q", "archive/2027/") <= 8}")

  var move = Move(table, advised_table(table, "abd"))
  Console.print(moved(edit move, "abd").utf8_lossy())
  Console.print("{is_found(resumed(move), "abd", "ab")}")
  Console.print("{is_read_first(move, "abd", "b")}")
  move.finish()
  Console.print("{is_found(move, "b", "b")}")
}

fn small_table(sample: [[u8]]) -> Table {
  claim succeeds and result.entry_count() <= 300

  sortkeys.train(sample, 300)
}

fn round_trip(table: Table, key: [u8]) -> List<u8> {
  claim never panics
  claim succeeds and result == key

  // A lemma is only proved for an importer that uses it, so these stay, though none is needed.
  proof {
    sortkeys.keys_come_back(table, key)
    sortkeys.encodings_can_be_padded(table, key, key)
    sortkeys.equal_plans_encode_alike(table, table, key)
  }

  table.decode(table.encode(key))
}

fn trusted_round_trip(table: Table, key: [u8]) -> List<u8> {
  claim never panics
  claim result == key

  var encoded = List<u8>(), decoded = List<u8>()
  table.encode_into(key, edit encoded)
  table.decode_trusted_into(encoded, edit decoded)
  decoded
}

fn is_before(table: Table, a: [u8], b: [u8]) -> Bool {
  claim result == a.less(b)

  // The order of encodings is only known from this lemma.
  proof sortkeys.keys_keep_their_order(table, a, b)
  table.encode(a) < table.encode(b)
}

fn is_between(table: Table, key: [u8], low: [u8], high: [u8]) -> Bool {
  claim never panics
  claim result == (not key.less(low) and key.less(high))

  table.span_between(:including(low), :excluding(high)).has(table.encode(key))
}

fn has_prefix(table: Table, key: [u8], prefix: [u8]) -> Bool {
  claim never panics
  claim result == key.starts_with(prefix)

  table.span_with_prefix(prefix).has(table.encode(key))
}

fn size_if_named(key: [u8], prefix: [u8]) -> Int {
  require key.starts_with(prefix), prefix.size <= 255

  claim succeeds and result <= 4 + 4 * (key.size - prefix.size)

  // This isn't needed either, and is here so that an importer proves it.
  proof sortkeys.only_the_set_matters([], 258, [prefix], [prefix, prefix])
  sortkeys.train([], 258, [prefix]).encode(key).size
}

fn advised_table(current: Table, key: [u8]) -> Table {
  claim if succeeds { result.entry_count() <= 300 }

  var sampler = Sampler(100, seed: 1)
  for _ in 0..200 { sampler.offer(key) }
  sortkeys.advise(current, sampler.sample(), 300).candidate
}

fn moved(edit move: Move, key: [u8]) -> List<u8> {
  claim if succeeds { result == key }

  encoded = move.old_table.encode(key)
  recoded = move.step([encoded[..]])
  move.new_table.decode(recoded[0])
}

fn resumed(move: Move) -> Move {
  claim succeeds and result.frontier == move.frontier

  proof sortkeys.moves_resume(move, move.old_table, move.new_table)
  Move.resume(move.to_bytes(), move.old_table, move.new_table)
}

fn is_found(move: Move, key: [u8], prefix: [u8]) -> Bool {
  claim never panics
  claim result == key.starts_with(prefix)

  (location, spans) = (move.locate(key), move.spans_with_prefix(prefix))
  if location.side == :new {
    spans.new.has(location.encoded)
  } else {
    spans.old.has(location.encoded)
  }
}

fn is_read_first(move: Move, a: [u8], b: [u8]) -> Bool {
  claim if result { a.less(b) }

  is_first = move.locate(a).side == :new and move.locate(b).side == :old

  // This isn't needed either, and is here so that an importer proves it.
  proof if is_first { sortkeys.new_side_comes_first(move, a, b) }
  is_first
}
