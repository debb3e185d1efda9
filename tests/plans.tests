// Tests each stage's list of operations, as someone who replays a plan sees it.
import qubits { Stage, Swap }
import qubits/gates

// A stage's range and its early list are all that the package offers.
fn operations_by_stage(stages: [Stage]) -> List<List<Size>> {
  stages.map(stage => {
    List.filled_by(stage.end - stage.start, at => Size(stage.start + at)) + stage.early
  })
}

test "an operation that runs early isn't listed again" {
  operations = [gates.h(0), gates.h(1), gates.h(2), gates.z(0)]
  stages = qubits.plan(3, operations, 2)
  expect stages == [
    Stage { swaps: [], start: 0, end: 2, early: [3] },
    Stage { swaps: [Swap { low: 1, high: 2 }], start: 2, end: 4 },
  ]

  expect operations_by_stage(stages) == [[0, 1, 3], [2]]
  expect operations_by_stage(qubits.plan(3, operations, 3)) == [[0, 1, 2, 3]]
}
