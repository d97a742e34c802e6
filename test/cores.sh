#!/bin/sh
# Training gives the same tables on every run, however many cores it has.
set -eu

work=$(mktemp -d)
trap 'rm -rf "$work"' EXIT
stet build bench/tables.stet -o "$work/tables"

STET_CORES=1 "$work/tables" > "$work/one"
[ "$(head -n 1 "$work/one")" = 1 ] || { echo "STET_CORES was ignored"; exit 1; }
tail -n +2 "$work/one" > "$work/expected"
[ "$(wc -l < "$work/expected")" -eq 17 ]

for cores in 2 3 4 7; do
  STET_CORES=$cores "$work/tables" > "$work/many"
  tail -n +2 "$work/many" | diff "$work/expected" -
done
