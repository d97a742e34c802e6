#!/bin/sh
# An importer's claims can rely on the package's. demo/caller.stet uses every call and public lemma.
set -eu
. test/project.sh

sed 's|^import sortkeys|import keys/sortkeys|' "$package/demo/caller.stet" > src/main.stet
stet prove --thorough
stet run > printed
diff - printed <<END
abd
abd
true
true
true
true
abd
true
true
true
END
