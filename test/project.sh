# The start of each check that imports this package. It isn't a check itself: they read it with
# `. test/project.sh`, from the package's folder, and are then in an empty project that has added it.
#
# An importer proves the claims that it needs again, more strictly than the package does. So only a
# project of its own can show that it can be released. These are the checks, and what each adds:
#
#   test/importer.sh   A little of the next three, in one release. Only this one is in the gate.
#   slow/claims.sh     An importer's claims can rely on the package's, and on every public lemma.
#   slow/constants.sh  A constant can be made by any call that gives a table or a move.
#   slow/no_panics.sh  Every call that never panics can be made under `must not panic`.
#   slow/readme.sh     The examples in README.md print what it says they do.
#
# Those in slow/ take a minute or more each. Run them by hand before you finish a change.

package=$PWD
work=$(mktemp -d)
trap 'rm -rf "$work"' EXIT
stet new "$work/user" tool empty
cd "$work/user"
stet add "$package" keys/sortkeys

# Releases and runs the project, and fails unless it prints what's on standard input.
expect_release_prints() {
  stet release < /dev/null
  out/main < /dev/null > printed
  diff - printed
}
