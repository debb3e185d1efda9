// Rules about several of the package's calls together. A claim is about one call of one function,
// so each function here makes the real calls, as a user would, and claims what they add up to.
// Nothing calls these functions. They're for `stet prove`, and removing one removes its proof.
import ./planning/planner { are_run_by, times_listed }
import ./qubits { LowCount, Operation, QubitCount, Stage, State }

pub fn measuring_again_agrees(edit state: State, listed: [Int], seed: Int, next_seed: Int) -> Bool {
  claim if succeeds { result }

  first = state.measure(listed, seed)
  state.measure(listed, next_seed).outcome == first.outcome
}

pub fn plan_and_list(
  qubit_count: QubitCount,
  operations: [Operation],
  low_count: LowCount?,
  busy: [Int],
) -> (List<Stage>, List<List<Size>>) {
  // The lists name each operation exactly once, and nothing else.
  claim if succeeds {
    every number in 0..operations.size { times_listed(result.1, number) == 1 }
      and every numbers in result.1 {
        every number in numbers { number < operations.size }
      }
  }

  // Each stage has a list, of just those that it's the first to hold, in rising order.
  claim if succeeds {
    result.1.size == result.0.size
      and every at, numbers in result.1 { are_run_by(numbers, result.0, at) }
  }

  stages = qubits.plan(qubit_count, operations, low_count, busy)
  (stages, qubits.operations_by_stage(stages))
}
