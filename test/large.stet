// Checks order, round trips and compression at sizes that are too large for the other tests.

import random
import sortkeys { Table }

import ../bench/workloads { Kind }
import ../core/plans { Plan }
import ./models { PlainCoder }
import ./samples { views }

// The most that each kind's keys may take, as a percentage of their size.
table max_percent(kind: Kind) -> Int {
  :urls   => 25
  :emails => 25
  :rows   => 17
  :uuids  => 58
}

fn main() {
  check_benchmark_keys()
  check_binary_numbers()
  check_largest_table()
  check_longest_beginnings()
  check_huge_keys()
  check_most_named_prefixes()
  check_longest_named_prefixes()
}

fn check_benchmark_keys() {
  endings = strangers()
  for kind in Kind.all {
    texts = workloads.keys(kind, 250_000)
    keys = texts.map(text => text.bytes)
    table = sortkeys.train(keys[..20_000], 4096)
    if table.entry_count() > 4096 { panic("{kind} went over the budget") }
    percent = 100 * check(table, keys) / keys.sum(key => key.size)
    if percent > max_percent(kind) { panic("{kind} took {percent}% of their size") }

    // Keys that start as the sample's do, and then go astray.
    strays = List.filled_by(endings.size, i => keys[i].first_items(i % 60) + endings[i])
    _ = check(table, keys[..20_000] + views(strays))
  }
}

// Binary numbers have every byte in their prefixes.
fn check_binary_numbers() {
  keys = binary_numbers()
  _ = check(sortkeys.train(views(keys[..20_000]), 8192), views(keys + strangers()))
}

// Random keys that each come twice make the largest table that there can be.
fn check_largest_table() {
  sample = random_keys(400_000, 8).repeat(2)
  table = sortkeys.train(views(sample), Int.max_value())
  if not (1_000_000 < table.entry_count() <= 1 << 20) {
    panic("it has {table.entry_count()} entries")
  }

  _ = check(Table.from_bytes(table.to_bytes()), views(sample + strangers()))

  // Advice can measure keys under it too.
  keys = binary_numbers()
  advice = sortkeys.advise(table, views(keys))
  if advice.current_bytes != advice.held_out.sum(at => table.encode(keys[at]).size) {
    panic("advice measured {advice.current_bytes} bytes")
  }
}

// The longest beginnings that a prefix can hold, in most of the usual budget.
fn check_longest_beginnings() {
  var rng = random.new(1)
  tenants = List.filled_by(1500, _ => rng.bytes(255))
  orders = List.filled_by(30_000, n => tenants[n % tenants.size] + rng.bytes(2))
  total = check(sortkeys.train(views(orders[..15_000])), views(orders[15_000..]))
  if total > 7 * 15_000 { panic("the tenants' keys took {total} bytes") }
}

// Keys of ten million bytes: three that only differ at their ends, and one that's unlike them.
fn check_huge_keys() {
  long = List.filled(10_000_000, u8('a'))
  keys = [long, copy long[1..], long + [0]] + random_keys(1, long.size)
  _ = check(sortkeys.train([long[..]]), views(keys))
}

// As many named prefixes as the largest table has room for, and then one more.
fn check_most_named_prefixes() {
  names = List.filled_by((1 << 19) - 128, n => u64(n).be_bytes()[..] + [1])
  (sample, prefixes) = (binary_numbers(), views(names))
  check_named(sortkeys.train(views(sample[..20_000]), Int.max_value(), prefixes), prefixes)
  if not is_too_many(prefixes + ["ab".bytes]) { panic("it took more prefixes than can fit") }
}

// The longest named prefixes, in most of the usual budget, with the rest left for a sample.
fn check_longest_named_prefixes() {
  (sample, names) = (binary_numbers(), random_keys(1500, 255))
  advice = sortkeys.advise(sortkeys.train([]), views(sample), prefixes: views(names))
  check_named(advice.candidate, views(names))
}

// Keys that are unlike any sample.
fn strangers() -> List<List<u8>> {
  var rng = random.new(2)
  List.filled_by(20_000, _ => rng.bytes(rng.below(40)))
}

fn binary_numbers() -> List<List<u8>> {
  var rng = random.new(3)
  List.filled_by(100_000, _ => copy u64(rng.below(1 << 24)).be_bytes()[..])
}

fn random_keys(count: Size, size: Size) -> List<List<u8>> {
  var rng = random.new(4)
  List.filled_by(count, _ => rng.bytes(size))
}

fn is_too_many(prefixes: [[u8]]) -> Bool {
  _ = sortkeys.train([], Int.max_value(), prefixes) catch sortkeys.TooManyPrefixes(refusal) {
    return refusal.needed == (1 << 20) + 2 and refusal.allowed == 1 << 20
  }

  false
}

// Panics unless each prefix takes at most four bytes, and passes `check` alone and with an ending.
fn check_named(table: Table, prefixes: [[u8]]) {
  if prefixes.any(prefix => table.encode(prefix).size > 4) { panic("a prefix wasn't learned") }
  endings = strangers()
  keys = List.filled_by(endings.size, i => prefixes[i * prefixes.size / endings.size] + endings[i])
  _ = check(table, prefixes + views(keys))
}

// Panics unless the keys are encoded as the plain version would, keep their order and come back.
// Returns their total size when encoded.
fn check(table: Table, keys: [[u8]]) -> Int {
  plain = PlainCoder(Plan.from_bytes(table.to_bytes()) else panic("it was just saved"))
  var total = 0, previous_key: [u8] = [], previous = List<u8>()
  for key in keys.sorted() {
    encoded = table.encode(key)
    if encoded != plain.encode(key) { panic("the plain version disagrees") }
    if previous > encoded or (previous == encoded) != (previous_key == key) {
      panic("out of order")
    }

    if table.decode(encoded) != key { panic("a key came back changed") }
    total += encoded.size
    (previous_key, previous) = (key, encoded)
  }

  total
}
