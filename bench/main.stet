// Measures compression and speed, on a million made-up keys of each kind or on the lines of files.
//
//   bench [BUDGET [FILE…]]

import io
import random
import sortkeys

import ./workloads

const sample_size = 20_000

fn main() -> u8 {
  args = Env.args()
  budget = if args.first() is some(arg) { arg.to_int() } else { 4096 }
  if budget is not some(entries) {
    Log.line("usage: bench [BUDGET [FILE…]]")
    return 2
  }

  for arg in args[min(1, args.size)..] {
    contents = io.read("{arg}")
    var keys = contents.lines()
    var rng = random.new(1)
    rng.shuffle(edit keys)
    measure("file", keys, entries)
  }

  if args.size <= 1 {
    for kind in workloads.Kind.all {
      texts = workloads.keys(kind, 1_000_000)
      measure(kind.name, texts.map(text => text.bytes), entries)
    }
  }

  0
}

// Trains on the first keys, and measures the rest.
fn measure(name: Str, all_keys: [[u8]], budget: Int) {
  if all_keys.is_empty() { return }
  cut = min(sample_size, all_keys.size / 2)
  start = Clock.monotonic()
  table = sortkeys.train(all_keys[..cut], budget)
  training = Clock.monotonic() - start

  keys = Packed.of(all_keys[cut..], (key, edit out) => out.extend(key))
  encoded = Packed.of(all_keys[cut..], (key, edit out) => table.encode_into(key, edit out))
  encoding = keys.time((key, edit out) => table.encode_into(key, edit out))
  decoding = encoded.time((key, edit out) => { out = table.decode(key) })
  trusting = encoded.time((key, edit out) => table.decode_trusted_into(key, edit out))
  Console.print(
    "{name}: {keys.mean_size()} -> {encoded.mean_size()} bytes a key, "
      + "{table.entry_count()} entries, train {training.ms()} ms, "
      + "encode {encoding} ns, decode {decoding} ns, trusted {trusting} ns"
  )

  // What a lookup costs in the simplest ordered index, with the encoding counted in.
  sorted = all_keys[cut..].sorted()
  plain_index = Packed.of(sorted, (key, edit out) => out.extend(key))
  encoded_index = Packed.of(sorted, (key, edit out) => table.encode_into(key, edit out))
  plain_lookup = keys.time((key, edit _) => plain_index.must_have(key))
  encoded_lookup = keys.time((key, edit out) => {
    table.encode_into(key, edit out)
    encoded_index.must_have(out)
  })

  Console.print("  a binary search takes {plain_lookup} ns, or {encoded_lookup} ns with encoding")
}

// Keys that lie end to end, so that fetching them costs little beside what's being timed.
data Packed { bytes: List<u8> = [], ends: List<Size> = [] }

fn Packed.of(keys: [[u8]], write: fn([u8], edit List<u8>)) -> Packed {
  var packed = Packed {}
  for key in keys {
    write(key, edit packed.bytes)
    packed.ends.push(packed.bytes.size)
  }

  packed
}

fn Packed.get(self, i: Size) -> [u8] {
  @bytes[if i == 0 { 0 } else { @ends[i - 1] }..@ends[i]]
}

fn Packed.must_have(self, key: [u8]) {
  var low = 0, high = @ends.size
  while low < high {
    middle = (low + high) / 2
    if @get(middle) < key { low = middle + 1 } else { high = middle }
  }

  if @get(low) != key { panic("a key wasn't found") }
}

fn Packed.mean_size(self) -> Text { (F64(@bytes.size) / F64(@ends.size)).to_fixed(2) }

// Returns the nanoseconds for each key, in the best of several passes.
fn Packed.time<E>(self, work: fn([u8], edit List<u8>) fails E) -> Int {
  var best = 24h, out = List<u8>()
  for _ in 0..5 {
    began = Clock.monotonic()
    var start = 0
    for end in @ends {
      out.clear()
      work(@bytes[start..end], edit out)
      start = end
    }

    best = min(best, Clock.monotonic() - began)
  }

  best.micros() * 1000 / @ends.size
}
