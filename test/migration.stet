// Samples, advises and moves at sizes that are too large for the other tests.

import random
import sortkeys { Move, Sampler, Span, Table }

import ../bench/workloads

fn main() {
  // A million row keys are held under a table that was trained on URLs.
  (urls, rows) = (workloads.keys(:urls, 20_000), workloads.keys(:rows, 1_000_000))
  keys = rows.map(row => row.bytes).sorted()
  stale = sortkeys.train(urls.map(url => url.bytes))
  var sampler = Sampler(20_000, seed: 1)
  for key in keys { sampler.offer(key) }
  advice = sortkeys.advise(stale, sampler.sample())
  if advice.verdict != :switch { panic("it kept a table for another kind of key") }

  // What's held out of a sorted scan's sample predicts the whole index's size, to within 2%.
  total = move_all(stale, advice.candidate, keys, 50_000)
  predicted = advice.candidate_bytes * keys.size / advice.held_out.size
  if 50 * (total - predicted).abs() > total { panic("it predicted {predicted}, not {total}") }

  // Most random keys that come three times are still repeated once a fifth is held out. These
  // are enough for the largest table that there can be.
  var rng = random.new(1)
  noise = List.filled_by(500_000, _ => rng.bytes(8))
  sample = noise.map(key => key[..]).repeat(3)
  largest = sortkeys.advise(stale, sample, Int.max_value()).candidate
  if largest.entry_count() <= 1_000_000 { panic("it has {largest.entry_count()} entries") }
  _ = move_all(stale, largest, sample.sorted(), sample.size)

  // Frontiers of ten million bytes, which only differ at their ends.
  long = List.filled(10_000_000, u8('a'))
  longer = long + [0]
  _ = move_all(stale, advice.candidate, [long[1..], long[..], longer[..]], 1)
}

// Moves sorted keys in batches, and resumes the move from its bytes after each. Panics unless the
// spans always have just the keys on their side. Returns the new encodings' total size.
fn move_all(old_table: Table, new_table: Table, keys: [[u8]], batch_size: Int) -> Int {
  old_rows = keys.map(key => old_table.encode(key))
  var move = Move(old_table, new_table), new_rows = List<List<u8>>()
  while new_rows.size < keys.size {
    last = keys[min(new_rows.size + batch_size, keys.size) - 1]
    batch = old_rows[new_rows.size..keys.partition_point(key => key <= last)]
    new_rows.append(move.step(batch.map(row => row[..])))
    move = Move.resume(move.to_bytes(), old_table, new_table)
    spans = move.spans_between(:unbounded, :unbounded)
    if count_in(new_rows, spans.new) != new_rows.size { panic("a moved key was lost") }
    if count_in(old_rows, spans.old) != keys.size - new_rows.size { panic("the old side is wrong") }
  }

  for i, key in keys {
    if new_rows[i] != new_table.encode(key) { panic("a key was changed as it was moved") }
  }

  new_rows.sum(row => row.size)
}

fn count_in(rows: [List<u8>], span: Span) -> Int { rows.count(row => span.has(row)) }
