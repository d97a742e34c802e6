#!/bin/sh
# The README's example can be released as a project of its own, and prints what it says.
# That takes about a minute the first time. Run it from the package's folder.
set -eu

package=$PWD
work=$(mktemp -d)
trap 'rm -rf "$work"' EXIT
stet new "$work/user" tool empty
cd "$work/user"
stet add "$package" keys/sortkeys

sed -n '/^```stet$/,/^```$/{/^```/!p;}' "$package/README.md" > src/main.stet
stet release
out/main > printed
diff - printed <<END
2 bytes, in order: true
customers/europe/17/orders/2
true
END
