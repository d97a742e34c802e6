#!/bin/sh
# A program can be released whichever of the package's calls its constants are made by.
# That takes about a minute the first time. Run it from the package's folder.
set -eu

package=$PWD
work=$(mktemp -d)
trap 'rm -rf "$work"' EXIT
stet new "$work/user" tool empty
cd "$work/user"
stet add "$package" keys/sortkeys

cat > src/main.stet <<'END'
import keys/sortkeys { Move, Sampler, Table }

const keys = List.filled_by(200, n => "tenant/{n % 4}-has-a-long-name/{n}")
const named = sortkeys.train(keys.map(key => key.bytes), 300, ["ab".bytes])
const loaded = Table.from_bytes(named.to_bytes())
const advised = sortkeys.advise(loaded, sampled().map(key => key[..]), 300).candidate
const move = Move.resume(Move(loaded, advised).to_bytes(), loaded, advised)

fn sampled() -> List<List<u8>> {
  var sampler = Sampler(100, seed: 1)
  for key in keys { sampler.offer(key) }
  sampler.sample().map(key => copy key)
}

fn main() {
  for table in [named, loaded, advised, move.new_table] {
    Console.print(table.decode(table.encode("abab")).utf8_lossy())
  }
}
END

stet release
out/main > printed
diff - printed <<END
abab
abab
abab
abab
END
