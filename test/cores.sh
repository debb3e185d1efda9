#!/bin/sh
# Checks that no bit of a result, and no count, depends on the number of cores.
set -eu
work=$(mktemp -d)
trap 'rm -rf "$work"' EXIT
stet build bench/fingerprints.stet -o "$work/fingerprints"

for cores in 1 2 3 4 7; do
  STET_CORES=$cores "$work/fingerprints" > "$work/printed"

  # The first line shows that the setting took effect.
  test "$(head -n 1 "$work/printed")" -eq "$cores"
  tail -n +2 "$work/printed" > "$work/$cores"
  test -s "$work/$cores"
  diff "$work/1" "$work/$cores"
done
