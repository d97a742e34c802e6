// Checks order, round trips and compression at sizes that are too large for the other tests.

import random
import sortkeys { Table }

import ../bench/workloads { Kind }
import ../core/plans { Plan }
import ./models { PlainCoder }

// The most that each kind's keys may take, as a percentage of their size.
table max_percent(kind: Kind) -> Int {
  :urls   => 25
  :emails => 25
  :rows   => 17
  :uuids  => 58
}

fn main() {
  var rng = random.new(1)
  strangers = List.filled_by(20_000, _ => rng.bytes(rng.below(40)))
  for kind in Kind.all {
    texts = workloads.keys(kind, 250_000)
    keys = texts.map(text => text.bytes)
    table = sortkeys.train(keys[..20_000], 4096)
    if table.entry_count() > 4096 { panic("{kind} went over the budget") }
    percent = 100 * check(table, keys) / keys.sum(key => key.size)
    if percent > max_percent(kind) { panic("{kind} took {percent}% of their size") }

    // Keys that start as the sample's do, and then go astray.
    strays = List.filled_by(strangers.size, i => keys[i].first_items(i % 60) + strangers[i])
    _ = check(table, keys[..20_000] + strays.map(key => key[..]))
  }

  // Binary numbers have every byte in their prefixes.
  numbers = List.filled_by(100_000, _ => copy u64(rng.below(1 << 24)).be_bytes()[..])
  number_keys = numbers.map(key => key[..])
  _ = check(
    sortkeys.train(number_keys[..20_000], 8192),
    number_keys + strangers.map(key => key[..]),
  )

  // Random keys that each come twice make the largest table that there can be.
  noise = List.filled_by(400_000, _ => rng.bytes(8))
  sample = noise.map(key => key[..]).repeat(2)
  largest = sortkeys.train(sample, Int.max_value())
  if not (1_000_000 < largest.entry_count() <= 1 << 20) {
    panic("it has {largest.entry_count()} entries")
  }

  _ = check(Table.from_bytes(largest.to_bytes()), sample + strangers.map(key => key[..]))

  // The longest beginnings that a prefix can hold, in most of the usual budget.
  tenants = List.filled_by(1500, _ => rng.bytes(255))
  orders = List.filled_by(30_000, n => tenants[n % tenants.size] + rng.bytes(2))
  order_keys = orders.map(key => key[..])
  total = check(sortkeys.train(order_keys[..15_000]), order_keys[15_000..])
  if total > 7 * 15_000 { panic("the tenants' keys took {total} bytes") }

  // Keys of ten million bytes, which only differ at their ends.
  long = List.filled(10_000_000, u8('a'))
  (longer, unfamiliar) = (long + [0], rng.bytes(long.size))
  _ = check(sortkeys.train([long[..]]), [long[..], long[1..], longer[..], unfamiliar[..]])

  // As many named prefixes as the largest table has room for, and then one more.
  names = List.filled_by((1 << 19) - 128, n => u64(n).be_bytes()[..] + [1])
  prefixes = names.map(name => name[..])
  check_named(sortkeys.train(number_keys[..20_000], Int.max_value(), prefixes), prefixes, strangers)
  if not is_too_many(prefixes + ["ab".bytes]) { panic("it took more prefixes than can fit") }

  // The longest prefixes, in most of the usual budget, with the rest left for a sample.
  long_names = List.filled_by(1500, _ => rng.bytes(255))
  long_prefixes = long_names.map(name => name[..])
  advice = sortkeys.advise(largest, number_keys, prefixes: long_prefixes)
  check_named(advice.candidate, long_prefixes, strangers)
}

fn is_too_many(prefixes: [[u8]]) -> Bool {
  _ = sortkeys.train([], Int.max_value(), prefixes) catch sortkeys.TooManyPrefixes(refusal) {
    return refusal.needed == (1 << 20) + 2 and refusal.allowed == 1 << 20
  }

  false
}

// Panics unless each prefix takes at most four bytes, and passes `check` alone and with an ending.
fn check_named(table: Table, prefixes: [[u8]], endings: [List<u8>]) {
  if prefixes.any(prefix => table.encode(prefix).size > 4) { panic("a prefix wasn't learned") }
  keys = List.filled_by(endings.size, i => prefixes[i * prefixes.size / endings.size] + endings[i])
  _ = check(table, prefixes + keys.map(key => key[..]))
}

// Panics unless the keys are encoded as the plain version would, keep their order and come back.
// Returns their total size when encoded.
fn check(table: Table, keys: [[u8]]) -> Int {
  plain = PlainCoder(Plan.from_bytes(table.to_bytes()) else panic("it was just saved"))
  var total = 0, previous_key: [u8] = [], previous = List<u8>()
  for key in keys.sorted() {
    encoded = table.encode(key)
    if encoded != plain.encode(key) { panic("the plain version disagrees") }
    if previous > encoded or (previous == encoded) != (previous_key == key) {
      panic("out of order")
    }

    if table.decode(encoded) != key { panic("a key came back changed") }
    total += encoded.size
    (previous_key, previous) = (key, encoded)
  }

  total
}
