import random
import ../../circuit/complex { Complex, zero }
import ../../reference/plain
import ../../reference/samples
import ./steps { need_of }

// Runs the operations that need no high qubit, as two stages, and returns the distance from the
// plain simulator's state.
fn error_of(start: [Complex], circuit: [Operation], low_count: LowCount, sizes: StageSizes) -> F64 {
  qubit_count = start.size.trailing_zeros()
  operations = circuit.filter(operation => {
    every high in low_count..qubit_count { not need_of(operation).has(high) }
  })

  var parts = samples.parts_of(start)
  var in_use = 0
  for index, amplitude in start {
    if amplitude != zero { in_use |= index }
  }

  var runner = Runner.new(in_use, qubit_count, low_count, sizes)
  numbers = List.filled_by(operations.size, number => Size(number))
  (middle, layout) = (operations.size / 2, Layout.new(qubit_count))
  runner.run_stage(edit parts, operations, numbers[..middle], layout, false)
  runner.run_stage(edit parts, operations, numbers[middle..], layout, true)
  plain.distance(samples.amplitudes_of(parts), plain.simulate(start, operations))
}

// A random state of norm 1, in which no other qubit is ever 1.
fn state_using(edit rng: random.Rng, qubit_count: Size, qubits: Int) -> List<Complex> {
  var state = samples.random_state(edit rng, qubit_count)
  for index in 0..state.size {
    if (index | qubits) != qubits { state[index] = zero }
  }

  norm = state.sum(amplitude => amplitude.norm_squared()).sqrt()
  state.map(amplitude => amplitude / norm)
}

test "a stage agrees with the plain simulator, for each size of block" (seed: u32) {
  var rng = random.new(seed)
  for qubit_count in 1..=6 {
    for low_count in 2..=6 {
      start = samples.random_state(edit rng, qubit_count)
      operations = samples.random_circuit(edit rng, qubit_count, 20)
      expect error_of(start, operations, low_count, StageSizes {}) < 1e-14
    }
  }
}

test "a stage that's scheduled into sweeps agrees with the plain simulator" (seed: u32) {
  var rng = random.new(seed)
  qubit_count = rng.between(7, 9)
  start = state_using(edit rng, qubit_count, [511, rng.below(512), 0][rng.below(3)])
  operations = if rng.below(2) == 0 {
    samples.random_circuit(edit rng, qubit_count, 40)
  } else {
    samples.named_gates(edit rng, qubit_count, 60)
  }

  panel = PanelShape { positions: rng.between(7, 9), least_stretch: rng.between(2, 4) }
  sizes = StageSizes { least_qubits: 7, batch: [3, 1024][rng.below(2)], panel }
  expect error_of(start, operations, rng.between(6, 9), sizes) < 1e-14
}

test "the usual circuits agree with the plain simulator when scheduled into sweeps" {
  var rng = random.new(3)
  operations = each(
    samples.spin_step(9).repeat(4),
    samples.fourier(9),
    samples.variational(edit rng, 9, 4),
    samples.random_pairs(edit rng, 9, 4),
  )

  start = state_using(edit rng, 9, each(0, 511))
  expect error_of(start, operations, each(7, 9), StageSizes { least_qubits: 7 }) < 1e-14
}
