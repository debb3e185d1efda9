// Tests reading and measuring as the package's users see them.
import qubits { Complex, State }
import random { Rng }
import qubits/gates
import ../reference/plain_results
import ../reference/samples

// The amplitudes 1, 2i, -3 and 4.
fn small() -> State { State.from_parts([1.0, 0.0, 0.0, 2.0, -3.0, 0.0, 4.0, 0.0]) }

// A state of any norm, with some zeros, whose qubits have been moved about. The largest have
// several stretches.
fn scrambled(edit rng: Rng) -> State {
  count = [0, 1, 2, 3, 4, 5, 6, 7, 8, 12][rng.below(10)]
  scale = [1.0, 7.0, 1e-90, 1e99][rng.below(4)]
  var start = samples.random_state(edit rng, count).map(amplitude => amplitude * scale)
  for _ in 1..start.size { start[rng.below(start.size)] = Complex { re: 0.0 } }
  var state = State.of(start)
  _ = state.apply(samples.some_qubits(edit rng, count).map(qubit => gates.x(qubit)), low_count: 2)
  state
}

fn are_close(found: [F64], expected: [F64]) -> Bool {
  found.size == expected.size
    and every at, number in found { (number - expected[at]).abs() < 1e-14 }
}

expect small().squared_norm() == 30.0

test "the squared norm agrees with an exact sum" (seed: u32) {
  var rng = random.new(seed)
  state = scrambled(edit rng)
  expect are_close([state.squared_norm() / plain_results.squared_norm(state.amplitudes())], [1.0])
}

test "any state has a squared norm" {
  expect State.from_parts([0.0, 0.0, 0.0, 0.0]).squared_norm() == 0.0
  expect State.from_parts([0.0 / 0.0, 0.0, 1.0, 0.0]).squared_norm().is_nan()
  expect State.from_parts([each(1e200, -F64.infinity()), 1.0]).squared_norm() == F64.infinity()
}

// These answers were worked out in fractions, as the plain version's squares underflow too.
test "the squared norm is accurate where each square is too small for a float's full precision" {
  (part, exact) = each((7e-157, 3.211264e-308), (1e-162, 6.5536e-320))
  expect are_close([State.from_parts(List.filled(2 << 15, part)).squared_norm() / exact], [1.0])
}
