// Tests each stage's list of operations, as someone who replays a plan sees it.
import qubits { Complex, Stage, Swap, operations_by_stage }
import random
import sim
import tasks
import qubits/gates
import ../../reference/plain
import ../../reference/samples

type FewLow = Int where 2 <= it <= 7

test "an operation that runs early isn't listed again" {
  operations = [gates.h(0), gates.h(1), gates.h(2), gates.z(0)]
  stages = qubits.plan(3, operations, 2)
  expect stages == [
    Stage { swaps: [], start: 0, end: 2, early: [3] },
    Stage { swaps: [Swap { low: 1, high: 2 }], start: 2, end: 4 },
  ]

  expect operations_by_stage(stages) == [[0, 1, 3], [2]]
  expect operations_by_stage(qubits.plan(3, operations, 3)) == [[0, 1, 2, 3]]
}

test "an operation that has to wait is listed in the later stage" {
  (zero, one) = (Complex { re: 0.0 }, Complex { re: 1.0 })
  waiting = each(gates.cx(2, 0), gates.one_qubit(0, [[zero, zero], [zero, one]]))
  stages = qubits.plan(3, [gates.h(0), gates.h(1), gates.h(2), waiting], 2)
  expect operations_by_stage(stages) == [[0, 1], [2, 3]]
}

// In both, Z on 0 needs no qubit, and commutes with the controlled gate that has to wait.
test "nothing more runs early once the operations that wait name every low qubit" {
  cases: List<(List<Int>, List<List<Size>>)> = [([0], [[0, 1, 3], [2]]), ([0, 1], [[0, 1], [2, 3]])]

  (controls, lists) = each(cases)
  operations = [gates.h(0), gates.h(1), gates.h(2).controlled_by(controls), gates.z(0)]
  expect operations_by_stage(qubits.plan(3, operations, 2)) == lists
}

test "with no operations, there are no stages and no lists" {
  stages = qubits.plan(3, [], 2)
  expect stages.is_empty() and operations_by_stage(stages).is_empty()
}

fn three_stages() -> List<Stage> {
  qubits.plan(6, List.filled_by(6, gates.h) + [gates.z(0), gates.z(2)], 2)
}

expect operations_by_stage(three_stages()) == [[0, 1, 6], [2, 3, 7], [4, 5]]

test "a plan's first stages have the same lists by themselves" {
  (stages, count) = (three_stages(), each(1, 2))
  expect operations_by_stage(stages[..count]) == operations_by_stage(stages)[..count]
}

test "a stage can't be listed without those before it" {
  stages = three_stages()
  with_a_gap = [stages[each(0, 1)], stages[2]]
  sim.allow_panics(1)
  expect tasks.isolated(() => operations_by_stage(with_a_gap)) fails tasks.StopReport { .. }
}

test "a plan with a busy qubit is listed as any other is" {
  stages = qubits.plan(5, [gates.h(4), gates.h(0), gates.h(1)], 3, busy: [2])
  expect operations_by_stage(stages) == [[0, 1, 2]]
}

test "replaying any plan runs each operation once, and gives the circuit's state" (
  seed: u32,
  low: FewLow,
) {
  var rng = random.new(seed)
  operations = samples.random_circuit(edit rng, 7, rng.below(60))
  stages = qubits.plan(7, operations, low, busy: samples.some_qubits(edit rng, 7))
  lists = operations_by_stage(stages)
  replayed = lists.flat_map(numbers => numbers)
  expect replayed.sorted() == List.filled_by(operations.size, number => Size(number))
  expect lists.size == stages.size and lists.all(numbers => numbers.is_sorted())

  // An operation runs in the first stage that holds it.
  for at, numbers in lists {
    expect every number in numbers {
      stages.find_where(stage => stage.start <= number < stage.end or stage.early.has(number)) == at
    }
  }

  start = samples.random_state(edit rng, 7)
  found = plain.simulate(start, replayed.map(number => operations[number]))
  expect plain.distance(found, qubits.simulate(start, operations, low).amplitudes) < 1e-14
}
