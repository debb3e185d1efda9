// results [QUBITS]
//
// Times each way to read a full state beside a time step, in the original order and then reordered.
import qubits { QubitCount, State }
import qubits/gates
import ../reference/samples
import ./timing { time }

fn main() -> u8 {
  count = QubitCount.of((Env.args().first() else "26").to_int() else -1) else {
    Log.line("usage: results [QUBITS]")
    return 2
  }

  var state = State.zero(count)
  _ = state.run(List.filled_by(count, qubit => gates.ry(qubit, 1.5)))
  time("a time step, by run", () => F64(state.run(samples.spin_step(count)).passes))
  time_results(edit state)
  time("a time step, by apply", () => F64(state.apply(samples.spin_step(count)).passes))
  time_results(edit state)
  0
}

fn time_results(edit state: State) {
  all = List.filled_by(state.qubit_count(), qubit => qubit)
  time("  squared norm", () => state.squared_norm())
  time("  every qubit's chance", () => state.qubit_chances().sum())
  time("  chances of 3 qubits", () => state.chances(all.last_items(3))[0])
  time("  chances of all qubits", () => state.chances(all)[0])
  time("  a chain's energy", () => state.expectation(samples.spin_energy(all.size)).total)
  time("  a million shots", () => F64(state.shots(all, 1_000_000, seed: 1).sum()))
  time("  measuring a qubit", () => state.measure(all.first_items(1), seed: 2).chance)
}
