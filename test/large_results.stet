// Reads and measures large states in a built program, on real threads and vector instructions.
import qubits { Complex, State, Term }
import random { Rng }
import qubits/gates
import ../reference/plain
import ../reference/plain_results
import ../reference/samples

fn main() {
  var rng = random.new(5)
  for qubit_count in 0..=20 {
    for _ in 0..if qubit_count < 18 { 6 } else { 1 } { check_random_state(edit rng, qubit_count) }
  }

  check_even_state(26)
}

fn check_random_state(edit rng: Rng, qubit_count: Size) {
  var state = State.of(samples.random_state(edit rng, qubit_count))
  flips = samples.some_qubits(edit rng, qubit_count).map(qubit => gates.x(qubit))
  _ = state.apply(flips, low_count: rng.between(2, 8))
  model = state.amplitudes()
  check_close(state.squared_norm(), plain_results.squared_norm(model))
  for qubit, chance in state.qubit_chances() {
    check_close(chance, plain_results.chances(model, [qubit])[1])
  }

  terms = samples.random_terms(edit rng, qubit_count, 20)
  for at, value in state.expectation(terms).values {
    check_close(value, plain_results.value(model, terms[at].product))
  }

  listed = samples.some_qubits(edit rng, qubit_count)
  expected = plain_results.chances(model, listed)
  for outcome, chance in state.chances(listed) { check_close(chance, expected[outcome]) }

  shots = state.shots(listed, 3000, seed: qubit_count)
  if shots != State.of(model).shots(listed, 3000, seed: qubit_count) {
    panic("shots depend on where the qubits are")
  }

  found = state.measure(listed, seed: qubit_count)
  check_close(found.chance, expected[shots[0]])
  check_close(
    plain.distance(state.amplitudes(), plain_results.collapsed(model, listed, shots[0])),
    0.0,
  )
}

// Equal numbers are the worst for a running total, as their roundings all go the same way. Each
// qubit here is an even mix of 0 and 1, so these answers come from no simulator.
fn check_even_state(qubit_count: Size) {
  var state = State.from_parts(List.filled(2 << qubit_count, 0.1))
  all = List.filled_by(qubit_count, qubit => qubit)
  _ = state.apply(all.map(qubit => gates.x(qubit)))
  check_close(state.squared_norm() / (0.01 * F64(2 << qubit_count)), 1.0)
  for chance in state.qubit_chances() { check_close(chance, 0.5) }
  for size in [3, 16, qubit_count] {
    for chance in state.chances(all.last_items(size)) { check_close(chance * F64(1 << size), 1.0) }
  }

  terms =
    samples.spin_energy(qubit_count) + [Term { weight: 1.0, product: all.map(qubit => :x(qubit)) }]
  for at, value in state.expectation(terms).values {
    check_close(value, if terms[at].product[0] is :x(_) { 1.0 } else { 0.0 })
  }

  // The margin is six standard deviations.
  shots = state.shots(all, 1_000_000, seed: 1)
  for qubit in all {
    ones = shots.count(shot => (shot >> qubit) % 2 == 1)
    if (ones - 500_000).abs() > 3000 { panic("the shots are biased") }
  }

  found = state.measure([qubit_count - 1], seed: 1)
  check_close(found.chance, 0.5)
  for index in 0..1 << qubit_count {
    agrees = (index >> (qubit_count - 1)) == found.outcome
    check_close(state.amplitude(index).im * F64(1 << qubit_count).sqrt(), F64(Int(agrees)))
  }
}

fn check_close(found: F64, expected: F64) {
  is_close = (found - expected).abs() <= 1e-12
  if not is_close { panic("a result is {found}, and should be {expected}") }
}
