#!/bin/sh
# Each example in README.md can be released, and prints the block of text that follows it.
set -eu
. test/project.sh

# Prints the README's block of this language that has this number.
block() {
  awk -v opening="\`\`\`$1" -v wanted="$2" \
    '/^```/ { inside = ($0 == opening && ++count == wanted); next } inside' "$package/README.md"
}

# The example of a fixed table embeds this.
cp "$package/golden/shop.table" src

count=$(grep -c '^```stet$' "$package/README.md")
for number in $(seq "$count"); do
  block stet "$number" > src/main.stet
  block text "$number" | expect_release_prints
done

# The example of a move is too long for the page, which points to it.
sed 's|^import sortkeys|import keys/sortkeys|' "$package/demo/moving.stet" > src/main.stet
expect_release_prints <<END
switch
1000 + 4000
2000 + 3000
3000 + 2000
4000 + 1000
5000 + 0
5005 keys
END
