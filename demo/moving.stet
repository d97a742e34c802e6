// Notices that a table has gone stale, and moves an index to a better one while it's in use.
// README.md sends readers here, so slow/readme.sh releases and runs it as a project of its own.

import sortkeys { Move, Sampler, Span }

fn event(year: Int, n: Int) -> Text { "tenant/{n % 40}/events/{year}/{n.zero_pad(10)}" }

// Here an index is a sorted list of encodings.
fn scan(index: [List<u8>], span: Span) -> [List<u8>] {
  rest = index[index.partition_point(row => row < span.start)..]
  rest[..rest.partition_point(row => span.has(row))]
}

fn main() {
  last_year = List.filled_by(5000, n => event(2026, n))
  table = sortkeys.train(last_year.map(key => key.bytes))
  var old_index = List.filled_by(5000, n => table.encode(event(2027, 5_000_000 + n))).sorted()

  // Ask whether the table has gone stale.
  var sampler = Sampler(2000, seed: 1)
  for row in old_index { sampler.offer(table.decode(row)) }
  advice = sortkeys.advise(table, sampler.sample())
  Console.print("{advice.verdict}")
  if advice.verdict == :keep { return }

  var move = Move(table, advice.candidate), new_index = List<List<u8>>()
  loop {
    // Take the next keys on the old side, with all those that are equal to the last.
    left = scan(old_index, move.spans_between(:unbounded, :unbounded).old)
    last = left.first_items(1000).last() else break
    batch = left[..left.partition_point(row => row <= last)]
    new_index.append(move.step(batch.map(row => row[..])))

    // Save the new rows together with move.to_bytes(). After a restart, it goes on from there.
    move = Move.resume(move.to_bytes(), table, advice.candidate)

    // Between steps, an insert or a lookup goes to its key's side.
    location = move.locate("inbox/{new_index.size}")
    edit index = if location.side == :new { new_index } else { old_index }
    index.insert(index.partition_point(row => row < location.encoded), location.encoded)

    // A search reads the new side, and then the old.
    spans = move.spans_with_prefix("tenant/")
    (moved, unmoved) = (scan(new_index, spans.new), scan(old_index, spans.old))
    Console.print("{moved.size} + {unmoved.size}")
  }

  // Nothing is left on the old side, so the old index and its table can go.
  move.finish()
  Console.print("{new_index.size} keys")
}
