// Tests each stage's list of operations, as someone who replays a plan sees it.
import qubits { Stage, Swap }
import random
import qubits/gates
import ../reference/plain
import ../reference/samples

type FewLow = Int where 2 <= it <= 7

// A stage's range and its early list are all that the package offers.
fn operations_by_stage(stages: [Stage]) -> List<List<Size>> {
  stages.map(stage => {
    List.filled_by(stage.end - stage.start, at => Size(stage.start + at)) + stage.early
  })
}

test "an operation that runs early isn't listed again" {
  operations = [gates.h(0), gates.h(1), gates.h(2), gates.z(0)]
  stages = qubits.plan(3, operations, 2)
  expect stages == [
    Stage { swaps: [], start: 0, end: 2, early: [3] },
    Stage { swaps: [Swap { low: 1, high: 2 }], start: 2, end: 4 },
  ]

  expect operations_by_stage(stages) == [[0, 1, 3], [2]]
  expect operations_by_stage(qubits.plan(3, operations, 3)) == [[0, 1, 2, 3]]
}

test "replaying any plan runs each operation once, and gives the circuit's state" (
  seed: u32,
  low: FewLow,
) {
  var rng = random.new(seed)
  operations = samples.random_circuit(edit rng, 7, rng.below(60))
  stages = qubits.plan(7, operations, low, busy: samples.some_qubits(edit rng, 7))
  lists = operations_by_stage(stages)
  replayed = lists.flat_map(numbers => numbers)
  expect replayed.sorted() == List.filled_by(operations.size, number => Size(number))
  expect lists.size == stages.size and lists.all(numbers => numbers.is_sorted())

  // An operation runs in the first stage that holds it.
  for at, numbers in lists {
    expect every number in numbers {
      stages.find_where(stage => stage.start <= number < stage.end or stage.early.has(number)) == at
    }
  }

  start = samples.random_state(edit rng, 7)
  found = plain.simulate(start, replayed.map(number => operations[number]))
  expect plain.distance(found, qubits.simulate(start, operations, low).amplitudes) < 1e-14
}
