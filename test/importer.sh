#!/bin/sh
# Checks that a program can add the package, and isn't left with any of its proofs to do.
set -eu
package=$PWD
work=$(mktemp -d)
trap 'rm -rf "$work"' EXIT
stet new "$work/user" tool empty
cd "$work/user"
stet add "$package" lab/qubits
rm -f src/main.tests
cat > src/main.stet <<'END'
import lab/qubits
import lab/qubits/gates

fn main() {
  operations = [gates.x(2), gates.cx(2, 0)]
  var state = qubits.State.zero(3)
  _ = state.run(operations, low_count: 2)
  stages = qubits.plan(3, operations, 2)
  Console.print("{state.amplitude(5).re} {stages.size} {qubits.operations_by_stage(stages)}")
  energy = state.expectation([qubits.Term { weight: 2.0, product: [:z(0)] }])
  Console.print("{energy.total} {state.measure([1, 2], seed: 1).outcome}")
  _ = state.force([0], 0) catch :too_unlikely(chance) { Console.print("{chance}") }
  _ = state.apply([gates.x(2)], low_count: 2, busy: [1])
  Console.print("{state.position_of(2)}")
  _ = state.apply([], busy: [3]) catch qubits.Refusal(refusal) { Console.print("{refusal}") }
}
END

test "$(stet run src/main.stet)" = "$(printf "1 1 [[0, 1]]\n-2 2\n0\n0\nqubit 3 isn't in the state")"
stet prove > "$work/report"
if grep Proved "$work/report"; then exit 1; fi
