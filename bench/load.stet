// Times the work of four ordered indexes, as an ordinary caller would do it. Only the package's
// calls are timed, and not the searches of the index. The checksums cover every answer, so two
// builds can be compared.

import crc
import random { Rng }
import sortkeys { Table }

import ./workloads { Kind }

const sample_size = 20_000
const key_count = 1_000_000
const lookup_count = 3_000_000
const search_count = 100_000
const keys_per_search = 20

fn main() {
  var total = 0s
  for kind in Kind.all { total += run_index(kind) }
  Console.print("total {total.ms()} ms")
}

fn run_index(kind: Kind) -> Duration {
  var rng = random.new(2)
  texts = workloads.keys(kind, sample_size + key_count)
  all_keys = texts.map(text => text.bytes)
  keys = all_keys[sample_size..]
  strangers = workloads.strangers(kind, lookup_count / 20)

  // These are copies, since a key that's being looked up has usually just been read.
  lookups = List.filled_by(lookup_count, i => {
    if rng.below(20) == 0 { copy strangers[i / 20] } else { copy keys[rng.below(key_count)] }
  })

  var watch = Stopwatch { report: "{kind}:" }
  watch.start()
  trained = sortkeys.train(all_keys[..sample_size], 4096)
  watch.stop("train")

  watch.start()
  saved = trained.to_bytes()
  table = Table.from_bytes(saved)
  watch.stop("save and load")

  watch.start()
  var index = keys.map(key => table.encode(key))
  watch.stop("fill")

  watch.start()
  var encoded = List<u8>(), sum = 0
  for key in lookups {
    encoded.clear()
    table.encode_into(key, edit encoded)
    sum += encoded.size + (encoded.last() else 0)
  }

  watch.stop("lookups")

  index.sort()
  sum += search(table, keys.sorted(), index, edit rng, edit watch)

  var checksum = crc.crc32(0, saved)
  for key in index { checksum = crc.crc32(checksum, key) }
  for key in strangers { checksum = crc.crc32(checksum, table.encode(key)) }
  Console.print("{watch.report} checksums {checksum.hex(8)} {sum}")
  watch.total
}

// Half of the searches are for a range, and half for a prefix. Returns a checksum.
fn search(
  table: Table,
  keys: [[u8]],
  index: [List<u8>],
  edit rng: Rng,
  edit watch: Stopwatch,
) -> Int {
  firsts = List.filled_by(search_count, _ => rng.below(key_count - keys_per_search))
  bounds = firsts.map(first => (copy keys[first], copy keys[first + keys_per_search]))
  found = firsts.flat_map(first => copy index[first..first + keys_per_search])
  var sum = 0

  watch.start()
  for i, (low, high) in bounds {
    span = if i % 2 == 0 {
      table.span_between(:including(low), :excluding(high))
    } else {
      table.span_with_prefix(low[..low.size * 2 / 3])
    }

    sum += span.start.size + (span.end?.size else 0)
  }

  watch.stop("bounds")

  watch.start()
  for encoded in found {
    key = table.decode(encoded) catch _ { panic("it was encoded by this table") }
    sum += key.size + (key.last() else 0)
  }

  watch.stop("decode")
  sum
}

data Stopwatch { report: Text, total: Duration = 0s, started: MonotonicTime? = none }

fn Stopwatch.start(edit self) { @started = Clock.monotonic() }

fn Stopwatch.stop(edit self, name: Str) {
  elapsed = Clock.monotonic() - (@started else panic("it wasn't started"))
  @total += elapsed
  @report.add(" {name} {(F64(elapsed.micros()) / 1000.0).to_fixed(1)},")
}
