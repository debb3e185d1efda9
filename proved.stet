// Rules about several of the package's calls together.
import ./qubits { State }

pub fn measuring_again_agrees(edit state: State, listed: [Int], seed: Int, next_seed: Int) -> Bool {
  claim if succeeds { result }

  first = state.measure(listed, seed)
  state.measure(listed, next_seed).outcome == first.outcome
}
