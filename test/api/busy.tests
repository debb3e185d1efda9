// Tests lists of busy qubits as the package's users see them.
import qubits { BadOperation, Complex, Counts, Operation, Refusal, Stage, State, Swap }
import random
import qubits/gates
import ../../reference/plain
import ../../reference/samples
import ./helpers { positions }

type FewLow = Int where 2 <= it <= 7

// Where five qubits end up, if three positions are low.
fn positions_after(operations: [Operation], busy: [Int]) -> List<Int> {
  var state = State.zero(5)
  _ = state.apply(operations, 3, busy)
  positions(state)
}

test "a busy qubit stays, and another goes in its place" {
  expect qubits.plan(5, [gates.h(4)], 3, busy: [2])
    == [Stage { swaps: [Swap { low: 1, high: 4 }], start: 0, end: 1 }]

  var state = State.zero(5)
  expect state.apply([gates.h(4)], 3, busy: [2])
    == Counts { passes: 1, swaps: 1, amplitudes_moved: 16 }
  expect positions(state) == [0, 4, 2, 3, 1]
}

test "with an empty busy list, or none, the highest idle qubit is moved out" {
  expect positions_after([gates.h(4)], busy: []) == [0, 1, 4, 3, 2]

  var state = State.zero(5)
  _ = state.apply([gates.h(4)], 3)
  expect positions(state) == [0, 1, 4, 3, 2]
}

test "a busy list's order doesn't matter" {
  busy: List<Int> = each([1, 2], [2, 1])
  expect positions_after([gates.h(4)], busy) == [4, 1, 2, 3, 0]
}

test "if every low qubit is busy, the highest goes" {
  busy: List<Int> = each([0, 1, 2], [0, 1, 2, 3, 4])
  expect positions_after([gates.h(4)], busy) == [0, 1, 4, 3, 2]
}

test "a busy qubit goes in the same pass, once the others have" {
  operations = [gates.h(3), gates.h(4)]
  expect qubits.plan(5, operations, 3, busy: [1, 2])
    == [Stage { swaps: [Swap { low: 0, high: 3 }, Swap { low: 2, high: 4 }], start: 0, end: 2 }]

  var state = State.zero(5)
  expect state.apply(operations, 3, busy: [1, 2])
    == Counts { passes: 1, swaps: 2, amplitudes_moved: 24 }
  expect positions(state) == [3, 1, 4, 0, 2]
}

test "a qubit that the batch needs stays, as well as a busy one" {
  var state = State.zero(5), expected = List.filled(32, Complex { re: 0.0 })
  _ = state.apply([gates.h(4), gates.cx(4, 2)], 3, busy: [1])
  expect positions(state) == [4, 1, 2, 3, 0]

  for index in [0, 20] { expected[index].re = F64(0.5).sqrt() }
  expect plain.distance(state.amplitudes(), expected) < 1e-15
}

test "the qubit that's needed latest goes, even if it's busy" {
  operations = [gates.h(4), gates.h(0), gates.h(1)]
  expect qubits.plan(5, operations, 3, busy: [2])
    == [Stage { swaps: [Swap { low: 2, high: 4 }], start: 0, end: 3 }]
  expect positions_after(operations, busy: [2]) == [0, 1, 4, 3, 2]
}

test "a busy qubit that's high stays there if no operation needs it" {
  operation = each(gates.h(0), gates.cx(3, 0), gates.rz(3, 1.0))
  var state = State.zero(5)
  expect state.apply([operation], 3, busy: [3]) == Counts {}
  expect positions(state) == [0, 1, 2, 3, 4]
}

test "a list with a missing or repeated qubit is refused, and changes nothing" {
  refusals: List<(List<Int>, Refusal)> = [
    ([5], :no_such_qubit(5)),
    ([-1], :no_such_qubit(-1)),
    ([2, 2], :repeated_qubit(2)),
    ([2, 0, 2, 5], :repeated_qubit(2)),
    ([0, Int.max_value(), 0], :no_such_qubit(Int.max_value())),
  ]

  (busy, refusal) = each(refusals)
  operations = List.filled(each(0, 1), gates.h(4))
  var state = State.zero(5)
  expect qubits.plan(5, operations, 3, busy) fails Refusal(planned) and planned == refusal
  expect state.apply(operations, 3, busy) fails Refusal(applied) and applied == refusal
  expect state.stored_parts() == State.zero(5).stored_parts()
  expect positions(state) == [0, 1, 2, 3, 4]
}

test "a bad operation is reported ahead of a bad list" {
  var state = State.zero(5)
  (operations, busy) = ([gates.h(7)], [5])
  expect qubits.plan(5, operations, 3, busy) fails BadOperation { mistake: :no_such_qubit(7), .. }
  expect state.apply(operations, 3, busy) fails BadOperation { mistake: :no_such_qubit(7), .. }
}

// Flips qubits 19 and 18 in turn, in ten batches, and returns the passes that each made.
fn flip_in_turn(edit state: State, busy: [Int]) -> List<Int> {
  List.filled_by(10, batch => state.apply([gates.x(19 - batch % 2)], busy: busy).passes)
}

test "two busy qubits stop pushing each other out, for as long as they're listed" {
  set_time_limit(120s)
  var state = State.zero(20)
  expect flip_in_turn(edit state, busy: [18, 19]) == [1, 1, 0, 0, 0, 0, 0, 0, 0, 0]
  expect state.position_of(19) == 15 and state.position_of(18) == 14
  expect state.amplitude(786_432) == Complex { re: 1.0 }

  _ = state.apply([gates.x(17)])
  expect state.position_of(19) == 17
}

test "with none busy, two qubits that take turns push each other out in every batch" {
  set_time_limit(120s)
  var state = State.zero(20)
  expect flip_in_turn(edit state, busy: []) == [1; 10]
}

test "applying makes the swaps that planning shows" (seed: u32, low: FewLow) {
  var rng = random.new(seed), state = State.zero(7), order = [0, 1, 2, 3, 4, 5, 6]
  operations = samples.random_circuit(edit rng, 7, rng.below(20))
  busy = samples.some_qubits(edit rng, 7)
  swaps = qubits.plan(7, operations, low, busy.sorted()).flat_map(stage => stage.swaps)
  for pair in swaps { order.swap(pair.low, pair.high) }

  expect state.apply(operations, low, busy).swaps == swaps.size
  expect every position, qubit in order { state.position_of(qubit) == position }
}

test "batches with any lists agree with the plain simulator, and are restored" (seed: u32) {
  var rng = random.new(seed), model = samples.random_state(edit rng, 7)
  var state = State.of(model)
  for _ in 0..6 {
    batch = samples.random_circuit(edit rng, 7, rng.below(6))
    _ = state.apply(batch, rng.between(2, 6), busy: samples.some_qubits(edit rng, 7))
    plain.run(edit model, batch)
    expect plain.distance(state.amplitudes(), model) < 1e-14
  }

  before = state.amplitudes()
  _ = state.restore()
  expect positions(state) == [0, 1, 2, 3, 4, 5, 6] and state.amplitudes() == before
}

// The hash pins every choice that the planner makes, even where the rules allow several, such as
// which of two high qubits comes in first. A change to one would change users' plans and counts.
test "with no busy list, 200 random plans have their pinned swaps, ranges and early operations" {
  var rng = random.new(1), hash: u64 = 0
  for _ in 0..200 {
    operations = samples.named_gates(edit rng, 12, rng.below(30))
    stages = qubits.plan(12, operations, rng.between(2, 11))
    for byte in "{stages}".bytes { hash = hash *% 31 +% u64(byte) }
  }

  expect hash == 10_093_063_274_633_858_700
}
