#!/bin/sh
# The README's examples can be released as a project of their own, and print what they say.
set -eu
. test/project.sh

# Makes the README's example with this number the project's program.
use_example() {
  awk -v wanted="$1" '/^```/ { inside = ($0 == "```stet" && ++count == wanted); next } inside' \
    "$package/README.md" > src/main.stet
}

use_example 1
expect_release_prints <<END
2 bytes, in order: true
customers/europe/17/orders/2
true
END

cp "$package/golden/shop.table" src
use_example 2
expect_release_prints <<END
abab
END

use_example 3
expect_release_prints <<END
26 bytes
7 bytes
END

use_example 4
expect_release_prints <<END
switch
1000 + 4000
2000 + 3000
3000 + 2000
4000 + 1000
5000 + 0
5005 keys
END
