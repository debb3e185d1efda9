// Prints the number of cores, and then a hash of every bit of several results. test/cores.sh
// compares those between numbers of cores, and you can compare them between two builds. It checks
// nothing by itself, so it isn't in test/, where Stet takes every program for a test.
import cores
import qubits { Counts, State }
import random { Rng }
import ../reference/samples

fn main() {
  Console.print("{cores.count()}")
  var rng = random.new(11)

  // From 19 qubits on, every parallel loop has several parts.
  for qubit_count in [12, 17, 20] {
    full = samples.random_state(edit rng, qubit_count)
    circuits = [
      samples.random_circuit(edit rng, qubit_count, 80),
      samples.named_gates(edit rng, qubit_count, 150),
      samples.fourier(qubit_count),
      samples.random_pairs(edit rng, qubit_count, 2),
    ]

    for operations in circuits {
      for low_count in [4, 12, qubits.low_count_for(qubit_count)] {
        for is_fresh in [true, false] {
          var state = if is_fresh { State.zero(qubit_count) } else { State.of(full) }
          applied = state.apply(operations, low_count)
          print_fingerprint(state, applied)
          restored = state.restore()
          print_fingerprint(state, restored)
        }
      }
    }
  }

  for qubit_count in [12, 20, 22] { print_results(edit rng, qubit_count) }
}

fn print_results(edit rng: Rng, qubit_count: Size) {
  var state = State.of(samples.random_state(edit rng, qubit_count))
  counts = state.apply(samples.named_gates(edit rng, qubit_count, 50), low_count: 8)
  terms = samples.spin_energy(qubit_count) + samples.random_terms(edit rng, qubit_count, 20)
  energy = state.expectation(terms)
  var numbers = state.qubit_chances() + energy.values + [energy.total, state.squared_norm()]
  all = List.filled_by(qubit_count, qubit => qubit)
  for size in [1, 5, qubit_count] { numbers.append(state.chances(all.last_items(size))) }
  numbers.append(state.shots(all, 20_000, seed: 1).map(shot => F64(shot)))
  numbers.push(state.measure([3, 11], seed: 2).chance)
  numbers.push(state.force([0], 1).chance)

  var hash: u64 = 0
  for number in numbers { hash = mix(hash, number) }
  Console.print("{hash}")
  print_fingerprint(state, counts)
}

fn print_fingerprint(state: State, counts: Counts) {
  var hash: u64 = 0
  for part in state.stored_parts() { hash = mix(hash, part) }
  for amplitude in state.amplitudes() { hash = mix(mix(hash, amplitude.re), amplitude.im) }
  Console.print("{hash} {counts}")
}

// The shift brings the sign bit down, so that two changes of sign don't cancel.
fn mix(hash: u64, part: F64) -> u64 {
  product = (hash ^ part.bits()) *% 0x9e37_79b9_7f4a_7c15
  product ^ (product >> 29)
}
