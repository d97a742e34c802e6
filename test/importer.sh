#!/bin/sh
# A program that adds this package can be released. Its release proves the package's claims again,
# under stricter rules than the package's own, so only a project of its own can show that.
set -eu

package=$PWD
work=$(mktemp -d)
trap 'rm -rf "$work"' EXIT
stet new "$work/user" tool empty
cd "$work/user"
stet add "$package" keys/sortkeys

# This relies on all of the package's rules, so each has to be proved from outside.
sed 's|^import sortkeys|import keys/sortkeys|' "$package/test/importer/main.stet" > src/main.stet
stet release
out/main > printed
diff - printed <<END
abd
abd
true
true
true
END

# This is the README's example.
sed -n '/^```stet$/,/^```$/{/^```/!p;}' "$package/README.md" > src/main.stet
stet release
out/main > printed
diff - printed <<END
2 bytes, in order: true
customers/europe/17/orders/2
true
END
