#!/bin/sh
# Runs each of README.md's examples in a new project, and compares it with the text shown after it.
set -eu
package=$PWD
work=$(mktemp -d)
trap 'rm -rf "$work"' EXIT
awk -v work="$work" '
  /^```stet$/ { file = work "/" ++count ".code"; next }
  /^```text$/ { file = work "/" count ".shown"; next }
  /^```$/ { file = "" }
  file { print > file }
' README.md

stet new "$work/user" tool empty
cd "$work/user"
stet add "$package" lab/qubits
for code in "$work"/*.code; do
  # The later examples go inside the first one's main.
  if grep -q '^fn main' "$code"; then
    cat "$code"
  else
    sed '/^fn main/q' "$work/1.code"
    sed 's/^./  &/' "$code"
    echo '}'
  fi > src/main.stet

  stet run src/main.stet > "$work/printed"
  diff "${code%.code}.shown" "$work/printed"
done
