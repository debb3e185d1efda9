import random
import ./circuit/complex { zero }
import ./reference/plain
import ./reference/samples

// The claims say which qubits are in use. This checks what that's meant to imply.
test "the plain simulator has only zeros where a qubit that isn't in use is 1" (seed: u32) {
  set_time_limit(120s)
  var rng = random.new(seed)
  count = [5, 11][rng.below(2)]
  var state = State.zero(count), model = state.amplitudes()
  for _ in 0..3 {
    batch = samples.random_circuit(edit rng, count, rng.below(5))
    _ = state.apply(batch, low_count: rng.between(2, count))
    plain.run(edit model, batch)
    expect every index, amplitude in model { amplitude == zero or (index & ~state.in_use) == 0 }
  }

  expect plain.distance(state.amplitudes(), model) < 1e-14
}
