#!/bin/sh
# Checks what the benchmark says about cores, and about bad arguments.
set -eu
work=$(mktemp -d)
trap 'rm -rf "$work"' EXIT
stet build bench/main.stet -o "$work/bench"

# check CORES USABLE QUBITS [LOW_COUNT]
check() {
  cores=$1 usable=$2
  shift 2
  STET_CORES=$cores "$work/bench" "$@" > "$work/printed"
  said=$(head -n 1 "$work/printed")
  if [ "$said" != "cores: $cores, of which the gates can use $usable" ]; then
    echo "bench $*: expected $usable of $cores cores, but it said: $said"
    exit 1
  fi
}

check 4 4 20
check 4 2 20 19
check 4 1 20 20
check 1 1 20
check 1 1 20 19
check 1 1 20 20

# README.md's rule: a core for each block, which has at least 11 positions, and at most 64 cores.
for qubits in 1 10 11 12 13 16 18; do
  for low in 2 11 12 15 99; do
    block=$((low > 11 ? low : 11))
    blocks=$((qubits > block ? 1 << (qubits - block) : 1))
    check 3 $((blocks < 3 ? blocks : 3)) $qubits $low
    check 65 $((blocks < 64 ? blocks : 64)) $qubits $low
  done
done

for arguments in "" 0 56 abc "20 1"; do
  code=0
  "$work/bench" $arguments > "$work/printed" 2> "$work/errors" || code=$?
  said=$(cat "$work/errors")
  if [ $code != 2 ] || [ -s "$work/printed" ] || [ "$said" != "usage: bench QUBITS [LOW_COUNT]" ]; then
    echo "bench $arguments: expected only the usage and exit code 2, but got $code and: $said"
    exit 1
  fi
done
