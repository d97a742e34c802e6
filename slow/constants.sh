#!/bin/sh
# An importer can be released whichever of the package's calls its constants are made by.
set -eu
. test/project.sh

cat > src/main.stet <<'END'
import keys/sortkeys { Move, Sampler, Table }

const keys = List.filled_by(200, n => "tenant/{n % 4}-has-a-long-name/{n}")
const named = sortkeys.train(keys.map(key => key.bytes), 300, ["ab".bytes])
const loaded = Table.from_bytes(named.to_bytes())
const advised = sortkeys.advise(loaded, sampled().map(key => key[..]), 300).candidate
const move = Move.resume(Move(loaded, advised).to_bytes(), loaded, advised)

fn sampled() -> List<List<u8>> {
  var sampler = Sampler(100, seed: 1)
  for key in keys { sampler.offer(key) }
  sampler.sample().map(key => copy key)
}

fn main() {
  for table in [named, loaded, advised, move.new_table] {
    Console.print(table.decode(table.encode("abab")).utf8_lossy())
  }
}
END

expect_release_prints <<END
abab
abab
abab
abab
END
