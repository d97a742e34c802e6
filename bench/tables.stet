// Prints how many cores it may use, and then a checksum of each table that it trains on them.

import cores
import crc
import sortkeys

import ./workloads { Kind }

fn main() {
  Console.print("{cores.count()}")
  for kind in Kind.all {
    texts = workloads.keys(kind, 20_000)
    keys = texts.map(text => text.bytes)

    // The smallest sample has fewer keys than there are parts to share out.
    for (size, budget) in [(3, 300), (1001, 300), (20_000, 4096), (20_000, 30_000)] {
      Console.print("{kind} {size} {budget} {checksum_for(keys[..size], budget)}")
    }
  }

  ids = workloads.keys(:uuids, 1000)
  orders = List.filled_by(20_000, n => "{ids[n % ids.size]}/orders/{n}")
  Console.print("tenants {checksum_for(orders.map(text => text.bytes), 4096)}")
}

fn checksum_for(sample: [[u8]], budget: Int) -> Text {
  saved = sortkeys.train(sample, budget).to_bytes()

  // A checksum of bytes that end with their own would be the same for every table.
  crc.crc32(0, saved[..saved.size - 4]).hex(8)
}
