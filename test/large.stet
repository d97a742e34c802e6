// Checks order, round trips and compression at sizes that are too large for the other tests.

import random
import sortkeys { Table }

import ../bench/workloads { Kind }

// The most that each kind's keys may take, as a percentage of their size.
table max_percent(kind: Kind) -> Int {
  :urls   => 25
  :emails => 25
  :rows   => 17
  :uuids  => 58
}

fn main() {
  var rng = random.new(1)
  strangers = List.filled_by(20_000, _ => rng.bytes(rng.below(40)))
  for kind in Kind.all {
    texts = workloads.keys(kind, 250_000)
    keys = texts.map(text => text.bytes)
    table = sortkeys.train(keys[..20_000], 4096)
    if table.entry_count() > 4096 { panic("{kind} went over the budget") }
    percent = 100 * check(table, keys) / keys.sum(key => key.size)
    if percent > max_percent(kind) { panic("{kind} took {percent}% of their size") }

    // Keys that start as the sample's do, and then go astray.
    strays = List.filled_by(strangers.size, i => keys[i].first_items(i % 60) + strangers[i])
    _ = check(table, keys[..20_000] + strays.map(key => key[..]))
  }

  // Random keys that each come twice make the largest table that there can be.
  noise = List.filled_by(400_000, _ => rng.bytes(8))
  sample = noise.map(key => key[..]).repeat(2)
  largest = sortkeys.train(sample, Int.max_value())
  if not (1_000_000 < largest.entry_count() <= 1 << 20) {
    panic("it has {largest.entry_count()} entries")
  }

  _ = check(Table.from_bytes(largest.to_bytes()), sample + strangers.map(key => key[..]))

  // Keys of ten million bytes, which only differ at their ends.
  long = List.filled(10_000_000, u8('a'))
  (longer, unfamiliar) = (long + [0], rng.bytes(long.size))
  _ = check(sortkeys.train([long[..]]), [long[..], long[1..], longer[..], unfamiliar[..]])
}

// Panics unless the keys keep their order and come back. Returns their total size when encoded.
fn check(table: Table, keys: [[u8]]) -> Int {
  var total = 0, previous_key: [u8] = [], previous = List<u8>()
  for key in keys.sorted() {
    encoded = table.encode(key)
    if previous > encoded or (previous == encoded) != (previous_key == key) {
      panic("out of order")
    }

    if table.decode(encoded) != key { panic("a key came back changed") }
    total += encoded.size
    (previous_key, previous) = (key, encoded)
  }

  total
}
