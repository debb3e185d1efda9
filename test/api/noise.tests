// Tests what README.md says about rounding noise.
import math { tau }
import qubits { Complex, Operation, State }
import random
import qubits/gates
import ./helpers { bits_of }

// After this many operations, a chance of up to this much may be all noise.
fn noise_limit(operation_count: Int) -> F64 { (F64(operation_count) * 1e-14).powi(2) }

// Keeps the amplitudes in which qubit 0 is 1, times the factor.
fn keep_ones(factor: F64) -> Operation {
  zero = Complex { re: 0.0 }
  gates.one_qubit(0, [[zero, zero], [zero, Complex { re: factor }]])
}

test "after a short circuit, forcing an impossible outcome is refused, and changes nothing" {
  var state = State.zero(each(2, 12))
  _ = state.run([gates.h(0), gates.h(0)])
  before = bits_of(state)
  expect state.force([0], 1) fails :too_unlikely(_)
  expect bits_of(state) == before
}

test "selecting an impossible outcome by a matrix leaves a squared norm within the noise limit" {
  var state = State.zero(each(2, 12))
  _ = state.run([gates.h(0), gates.h(0), keep_ones(1.0)])
  expect state.squared_norm() <= noise_limit(3)
}

test "a state that's truly small isn't refused" {
  var state = State.zero(each(2, 12))
  _ = state.run([gates.h(0), keep_ones(1e-20)])
  expect (state.squared_norm() / 5e-41 - 1.0).abs() < 1e-14
  expect state.chances([0]) == [0.0, 1.0]
}

test "after a long circuit, noise can be forced, and its chance is within the limit" {
  var state = State.zero(1)
  _ = state.run(List.filled(30_000, gates.rx(0, tau * 0.37)))
  expect 1e-24 <= state.force([0], 1).chance <= noise_limit(30_000)
}

test "turns that are undone leave a chance within the limit" (seed: u32) {
  var rng = random.new(seed), state = State.zero([2, 11][rng.below(2)])
  var there = List<Operation>(), back = List<Operation>()
  for _ in 0..rng.between(1, 20) {
    angle = tau * rng.float()
    there.extend([gates.rx(0, angle), gates.cx(0, 1), gates.h(1)])
    back.extend([gates.rx(0, -angle), gates.cx(0, 1), gates.h(1)])
  }

  _ = state.run(there + back.reversed())
  expect state.chances([0, 1])[1..].sum() <= noise_limit(2 * there.size)
}

// Qubit 1 is flipped where qubit 2 is 1, which is rare, and where qubit 0 is, which is only noise.
test "forcing a rare outcome divides the limit by its chance" {
  var state = State.zero(3)
  _ = state.run([gates.h(0), gates.h(0), gates.ry(2, 2e-11), gates.cx(2, 1), gates.cx(0, 1)])
  chance = state.force([1], 1).chance
  expect noise_limit(5) < state.qubit_chances()[0] <= noise_limit(5) / chance
}
