#!/bin/sh
# The README's examples can be released as a project of their own, and print what they say.
# That takes about a minute the first time. Run it from the package's folder.
set -eu

package=$PWD
work=$(mktemp -d)
trap 'rm -rf "$work"' EXIT
stet new "$work/user" tool empty
cd "$work/user"
stet add "$package" keys/sortkeys

# Releases and runs the README's example with this number.
run_example() {
  awk -v wanted="$1" '/^```/ { inside = ($0 == "```stet" && ++count == wanted); next } inside' \
    "$package/README.md" > src/main.stet
  stet release
  out/main > printed
}

run_example 1
diff - printed <<END
2 bytes, in order: true
customers/europe/17/orders/2
true
END

cp "$package/golden/shop.table" src
run_example 2
diff - printed <<END
abab
END

run_example 3
diff - printed <<END
26 bytes
7 bytes
END

run_example 4
diff - printed <<END
switch
1000 + 4000
2000 + 3000
3000 + 2000
4000 + 1000
5000 + 0
5005 keys
END
