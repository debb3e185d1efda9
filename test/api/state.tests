// Tests the package as its users see it.
import qubits { BadLength, BadOperation, Complex, Counts, Stage, State, Swap }
import random
import qubits/gates
import ../../reference/plain
import ../../reference/samples
import ./helpers { bits_of, has_its_one_at, positions }

type FewQubits = Int where 1 <= it <= 8
type FewLow = Int where 2 <= it <= 6

// Every part is a different whole number, which the X gate moves exactly.
fn numbered(qubit_count: Size) -> State {
  State.from_parts(List.filled_by(2 << qubit_count, at => F64(at + 1)))
}

test "a run agrees with the plain simulator" (seed: u32, count: FewQubits, low: FewLow) {
  var rng = random.new(seed)
  start = samples.random_state(edit rng, count)
  operations = samples.random_circuit(edit rng, count, rng.below(60))
  outcome = qubits.simulate(start, operations, low)
  expect plain.distance(outcome.amplitudes, plain.simulate(start, operations))
    <= F64(operations.size) * 1e-14
}

expect qubits.tolerance_per_operation == 1e-14

test "qubits are followed from batch to batch" (seed: u32, count: FewQubits) {
  var rng = random.new(seed), model = samples.random_state(edit rng, count)
  var state = State.of(model)
  for _ in 0..4 {
    batch = samples.random_circuit(edit rng, count, 10)
    _ = state.apply(batch, low_count: rng.between(2, 4))
    plain.run(edit model, batch)
    expect plain.distance(state.amplitudes(), model) < 1e-14
    for qubit in 0..count {
      expect state.stored_parts()[2 << state.position_of(qubit)] == state.amplitude(1 << qubit).re
    }
  }

  before = samples.parts_of(state.amplitudes()).map(part => part.bits())
  _ = state.restore()
  expect bits_of(state) == before
  expect state.restore() == Counts {}
}

// Run in any other order, these would overflow or be rounded to 0.
test "gates that grow and shrink the state keep their order" {
  (zero, huge, tiny) = (Complex { re: 0.0 }, Complex { re: 1e200 }, Complex { re: 1e-200 })
  grow = each([[zero, huge], [huge, zero]], [[huge, zero], [zero, huge]])
  shrink = each([[zero, tiny], [tiny, zero]], [[tiny, zero], [zero, tiny]])
  (count, growing, shrinking) = each((4, 3, 0), (4, 0, 3), (12, 11, 4), (12, 4, 11))
  var operations = List<qubits.Operation>(), state = State.zero(count)
  for _ in 0..4 {
    operations.extend([gates.h(1), gates.h(2), gates.one_qubit(growing, grow)])
    operations.push(gates.one_qubit(shrinking, shrink))
  }

  _ = state.run(operations, low_count: 2)
  expect (state.amplitude(0).re - 1.0).abs() < 1e-14
}

fn scaled(operation: qubits.Operation, factor: F64) -> qubits.Operation {
  var gate = operation.gate
  match edit gate {
    :one(_, matrix) => scale_entries(edit matrix, factor)
    :two(_, _, matrix) => scale_entries(edit matrix, factor)
  }

  qubits.Operation { gate }
}

fn scale_entries<n>(edit matrix: [[Complex; n]; n], factor: F64) {
  for edit row in matrix {
    for edit entry in row { entry = entry * factor }
  }
}

test "random gates that grow and shrink the state keep their order in any circuit" (seed: u32) {
  set_time_limit(120s)
  var rng = random.new(seed), operations = List<qubits.Operation>()
  count = [5, 11][rng.below(2)]
  for factor in [1e200, 1e-200].repeat(4) {
    operations.append(samples.named_gates(edit rng, count, rng.below(3)))
    operations.push(scaled(samples.random_circuit(edit rng, count, 1)[0], factor))
  }

  var state = State.zero(count)
  expected = plain.simulate(state.amplitudes(), operations)
  _ = state.run(operations, low_count: rng.between(2, count))
  expect plain.distance(state.amplitudes(), expected) < 1e-14
}

// A sweep adds up these eight amplitudes before it scales them.
test "a state of norm 1e307 doesn't overflow on the way" {
  each_of_eight = 1e307 / F64(8.0).sqrt()
  var parts = List.filled(2 << 11, 0.0)
  for row in 0..8 { parts[8 * row] = each_of_eight }
  var state = State.from_parts(parts)
  _ = state.run([gates.h(2), gates.h(3), gates.h(4)])
  expect (state.amplitude(0).re / 1e307 - 1.0).abs() < 1e-14
}

// Each factor is for a whole block, and the product of the two would be out of range.
test "two gates that scale the state aren't merged" {
  (start, factor) = each((1e-300, 1e200), (1e300, 1e-200))
  (zero, entry) = (Complex { re: 0.0 }, Complex { re: factor })
  scale = gates.one_qubit(11, [[entry, zero], [zero, entry]])
  var state = State.from_parts(List.filled(2 << 12, start))
  _ = state.run([scale, scale], low_count: 2)
  expect state.stored_parts().all(part => part == start * factor * factor)
}

test "a fresh state is followed from batch to batch, as its qubits come into use" (seed: u32) {
  set_time_limit(120s)
  var rng = random.new(seed), state = State.zero(11), model = state.amplitudes()
  for _ in 0..3 {
    batch = samples.named_gates(edit rng, 11, rng.below(10))
    _ = state.apply(batch, low_count: rng.between(8, 11))
    plain.run(edit model, batch)
  }

  expect plain.distance(state.amplitudes(), model) < 1e-14
}

test "a list comes back exactly after many reorderings" (seed: u32, low: FewLow) {
  var rng = random.new(seed), state = numbered(7)
  flips = List.filled_by(20, _ => gates.x(rng.below(7)))
  _ = state.run(flips + flips, low)
  expect bits_of(state) == bits_of(numbered(7))
}

test "the counts add up the planned swaps, and the way back" (seed: u32, low: FewLow) {
  var rng = random.new(seed), expected = Counts {}
  operations = samples.random_circuit(edit rng, 7, 30)
  for stage in qubits.plan(7, operations, low) {
    expected.passes += Int(not stage.swaps.is_empty())
    expected.swaps += stage.swaps.size
    for index in 0..128 {
      moves = stage.swaps.any(pair => (index >> pair.low) % 2 != (index >> pair.high) % 2)
      expected.amplitudes_moved += Int(moves)
    }
  }

  var in_steps = State.zero(7), at_once = State.zero(7)
  expect in_steps.apply(operations, low) == expected
  expect at_once.run(operations, low) == expected.plus(in_steps.restore())
}

test "a small circuit's plan, counts and positions are as worked out by hand" {
  operations = [gates.x(2), gates.x(1), gates.x(0), gates.x(2)]
  expect qubits.plan(3, operations, low_count: 2) == [
    Stage { swaps: [Swap { low: 0, high: 2 }], start: 0, end: 2, early: [3] },
    Stage { swaps: [Swap { low: 1, high: 2 }], start: 2, end: 4 },
  ]

  var state = State.zero(3)
  expect state.apply(operations, low_count: 2)
    == Counts { passes: 2, swaps: 2, amplitudes_moved: 8 }
  expect [0, 1, 2].map(qubit => state.position_of(qubit)) == [1, 2, 0]
  expect state.amplitude(0b011).re == 1.0 and state.stored_parts()[2 * 0b110] == 1.0

  back = state.restore()
  expect back == Counts { passes: 2, swaps: 2, amplitudes_moved: 8 } and back.bytes_moved() == 128
  expect state.stored_parts()[2 * 0b011] == 1.0
}

test "controls, diagonal gates and a state that fits in one block move nothing" {
  var state = numbered(6)
  expect state.run([gates.cx(5, 0), gates.rz(4, 1.0), gates.rzz(3, 5, 1.0)], 2) == Counts {}
  expect state.run([gates.h(5)], Int.max_value()) == Counts {}
}

test "a refused batch changes nothing" {
  var state = numbered(4)
  expect state.run([gates.h(3), gates.h(4)], 2) fails BadOperation {
    index: 1,
    mistake: :no_such_qubit(4),
  }

  expect bits_of(state) == bits_of(numbered(4)) and state.position_of(3) == 3
  expect qubits.plan(4, [gates.cx(1, 1)]) fails BadOperation { index: 0, .. }
}

test "a refused run doesn't restore the order, and an empty one does" {
  var state = State.zero(5)
  _ = state.apply([gates.x(4)], 3)
  expect state.run([gates.h(5)], 3) fails BadOperation { index: 0, mistake: :no_such_qubit(5) }
  expect positions(state) == [0, 1, 4, 3, 2] and has_its_one_at(state, 4)

  counts = state.run([], 3)
  expect counts == Counts { passes: 1, swaps: 1, amplitudes_moved: 16 }
  expect counts.bytes_moved() == 256
  expect positions(state) == [0, 1, 2, 3, 4] and has_its_one_at(state, 16)
}

test "the counts leave out what a swap gate moves" {
  var state = State.zero(12)
  expect state.run([gates.x(0), gates.swap(0, 11)]) == Counts {}
  expect has_its_one_at(state, 2048)
}

test "an operation is refused for its targets, then its controls in turn, then its matrix" {
  nan = 0.0 / 0.0
  cases: List<(qubits.Operation, Text)> = [
    (gates.x(1).controlled_by([1, 7]), "names qubit 1 twice"),
    (gates.x(1).controlled_by([7, 1]), "names qubit 7, which isn't in the state"),
    (gates.swap(5, 5).controlled_by([7]), "names qubit 5, which isn't in the state"),
    (gates.rx(3, nan), "names qubit 3, which isn't in the state"),
    (gates.rx(0, nan), "has a matrix entry that isn't finite"),
  ]

  (operation, reason) = each(cases)
  var state = State.zero(3)
  expect state.run([operation]) fails BadOperation(bad) and "{bad}" == "operation 0 {reason}"
}

test "a state has 2^n amplitudes" {
  length = each(0, 3, 6, 12)
  expect qubits.simulate(List.filled(length, Complex { re: 1.0 }), []) fails BadLength { .. }
  expect State.from_parts(List.filled(length, 1.0)) fails BadLength { .. }
}

expect State.from_parts([1.0]) fails BadLength { length: 1 }

test "a state of no qubits is one number" {
  only = Complex { re: 0.6, im: 0.8 }
  expect qubits.simulate([only], []) == qubits.Outcome { amplitudes: [only], counts: Counts {} }
}

// The number is written out, so that this fails if the limit is lowered.
test "a plan needs no memory for the state, even on the most qubits" {
  expect qubits.plan(55, [gates.h(54)])
    == [Stage { swaps: [Swap { low: 17, high: 54 }], start: 0, end: 1 }]
}

expect [0, 19, 20, 22, 55].map(count => qubits.low_count_for(count)) == [15, 15, 16, 18, 18]

// The first angle is 2π × 0.7 × 2^52, as in estimating the last bit of a phase. The cosines and
// sines are from C's library.
test "a huge angle turns a qubit as any other does" {
  (angle, cos, sin) = each(
    (1.980786570567963e16, 0.8849114732335129, 0.4657592559892865),
    (1e22, 0.523214785395139, -0.8522008497671888),
    (-1e300, -0.5753861119575491, 0.8178819121159085),
  )

  (zero, stay) = (Complex { re: 0.0 }, Complex { re: cos })
  (operation, expected) = each(
    (gates.phase(0, angle), [zero, Complex { re: cos, im: sin }]),
    (gates.rx(0, 2.0 * angle), [Complex { re: 0.0, im: -sin }, stay]),
    (gates.ry(0, 2.0 * angle), [Complex { re: -sin }, stay]),
    (gates.rz(0, 2.0 * angle), [zero, Complex { re: cos, im: sin }]),
    (gates.rzz(0, 1, 2.0 * angle), [zero, Complex { re: cos, im: sin }]),
  )

  var state = State.zero(2)
  _ = state.run([gates.x(0), operation])
  expect plain.distance(state.amplitudes()[..2], expected) < 1e-15
}
