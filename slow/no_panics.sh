#!/bin/sh
# A module under `must not panic` can make each call that README.md says never panics.
set -eu
. test/project.sh

cat > src/lookup.stet <<'END'
must not panic

import keys/sortkeys { Move, Table }

// Each of these gives the key back, or nothing if a call goes wrong.
pub fn decoded(table: Table, key: [u8]) -> List<u8> {
  table.decode(table.encode(key)) catch _ { [] }
}

pub fn trusted(table: Table, key: [u8]) -> List<u8> {
  var encoded = List<u8>(), out = List<u8>()
  table.encode_into(key, edit encoded)
  table.decode_trusted_into(encoded, edit out)
  out
}

pub fn found(table: Table, key: [u8]) -> List<u8> {
  spans = [table.span_with_prefix(key), table.span_between(:including(key), :unbounded)]
  if spans.all(span => span.has(table.encode(key))) { copy key } else { [] }
}

pub fn moved(edit move: Move, key: [u8]) -> List<u8> {
  location = move.locate(key)
  spans = [move.spans_with_prefix(key), move.spans_between(:including(key), :unbounded)]
  if not spans.all(sides => sides.old.has(location.encoded)) { return [] }
  batch = move.step([location.encoded[..]], 32) catch _ { return [] }
  move.new_table.decode(batch.first() else return []) catch _ { [] }
}
END

cat > src/main.stet <<'END'
import keys/sortkeys { Move }

import ./lookup

fn main() {
  table = sortkeys.train([])
  var move = Move(table, sortkeys.train(["abab".bytes, "abab".bytes]))
  Console.print(lookup.decoded(table, "abab").utf8_lossy())
  Console.print(lookup.trusted(table, "abab").utf8_lossy())
  Console.print(lookup.found(table, "abab").utf8_lossy())
  Console.print(lookup.moved(edit move, "abab").utf8_lossy())
}
END

expect_release_prints <<END
abab
abab
abab
abab
END
