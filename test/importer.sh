#!/bin/sh
# A small importer can be released. It relies on a claim, keeps tables in constants, and searches
# under `must not panic`.
set -eu
. test/project.sh

cp "$package/golden/shop.table" src

cat > src/lookup.stet <<'END'
must not panic

import keys/sortkeys { Table }

pub fn searched(table: Table, key: [u8]) -> List<u8> {
  encoded = table.encode(key)
  if not table.span_with_prefix(key).has(encoded) { return [] }
  table.decode(encoded) catch _ { [] }
}
END

cat > src/main.stet <<'END'
import keys/sortkeys { Table }

import ./lookup

const saved: [u8] = embed "shop.table"
const loaded = Table.from_bytes(saved)
const trained = sortkeys.train([])

fn round_trip(table: Table, key: [u8]) -> List<u8> {
  claim succeeds and result == key

  table.decode(table.encode(key))
}

fn main() {
  table = sortkeys.train([])
  Console.print(round_trip(table, "abab").utf8_lossy())
  Console.print(round_trip(trained, "abab").utf8_lossy())
  Console.print(round_trip(loaded, "abab").utf8_lossy())
  Console.print(lookup.searched(table, "abab").utf8_lossy())
}
END

expect_release_prints <<END
abab
abab
abab
abab
END
