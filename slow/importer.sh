#!/bin/sh
# A program that adds this package can rely on its claims. Such a program proves them again,
# more strictly than the package does, so only a project of its own can show that.
# That takes about 90 s the first time. Run it from the package's folder, after any change to a claim.
set -eu

package=$PWD
work=$(mktemp -d)
trap 'rm -rf "$work"' EXIT
stet new "$work/user" tool empty
cd "$work/user"
stet add "$package" keys/sortkeys

sed 's|^import sortkeys|import keys/sortkeys|' "$package/demo/caller.stet" > src/main.stet
stet prove --thorough
stet run > printed
diff - printed <<END
abd
abd
true
true
true
true
abd
true
true
true
END
