#!/bin/sh
# A small program that adds this package can be proved and released. Such a program proves the
# claims that it needs again, more strictly than the package does, so only a project of its own can
# show that. The scripts in slow/ have larger ones.
set -eu

package=$PWD
work=$(mktemp -d)
trap 'rm -rf "$work"' EXIT
stet new "$work/user" tool empty
cd "$work/user"
stet add "$package" keys/sortkeys
cp "$package/golden/shop.table" src

cat > src/lookup.stet <<'END'
must not panic

import keys/sortkeys { Table }

pub fn searched(table: Table, key: [u8]) -> List<u8> {
  encoded = table.encode(key)
  if not table.span_with_prefix(key).has(encoded) { return [] }
  table.decode(encoded) catch _ { [] }
}
END

cat > src/main.stet <<'END'
import keys/sortkeys { Table }

import ./lookup

const saved: [u8] = embed "shop.table"
const loaded = Table.from_bytes(saved)
const trained = sortkeys.train([])

fn round_trip(table: Table, key: [u8]) -> List<u8> {
  claim succeeds and result == key

  table.decode(table.encode(key))
}

fn main() {
  table = sortkeys.train([])
  Console.print(round_trip(table, "abab").utf8_lossy())
  Console.print(round_trip(trained, "abab").utf8_lossy())
  Console.print(round_trip(loaded, "abab").utf8_lossy())
  Console.print(lookup.searched(table, "abab").utf8_lossy())
}
END

stet release
out/main > printed
diff - printed <<END
abab
abab
abab
abab
END
