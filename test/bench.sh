#!/bin/sh
# Checks what the benchmark says about cores.
set -eu
work=$(mktemp -d)
trap 'rm -rf "$work"' EXIT
stet build bench/main.stet -o "$work/bench"

# check CORES USABLE QUBITS [LOW_COUNT]
check() {
  cores=$1 usable=$2
  shift 2
  STET_CORES=$cores "$work/bench" "$@" > "$work/printed"
  said=$(head -n 1 "$work/printed")
  if [ "$said" != "cores: $cores, of which the gates can use $usable" ]; then
    echo "bench $*: expected $usable of $cores cores, but it said: $said"
    exit 1
  fi
}

check 4 4 20
check 4 2 20 19
check 4 1 20 20
check 1 1 20
check 1 1 20 19
check 1 1 20 20
