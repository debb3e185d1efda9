import random
import ../../circuit/complex { Complex }
import ../../gates
import ../../planning/layout { Layout }
import ../../reference/plain
import ../../reference/samples
import ./blocks { run_steps }
import ./steps { Step, add_steps }

test "a dense gate agrees with the plain simulator, on any qubits and with a control" {
  var rng = random.new(5)
  :two(_, _, matrix) = samples.random_pairs(edit rng, 2, 1)[0].gate else panic("it's on a pair")
  expect is_dense(matrix)
  qubit_count = each(4, 6)
  (first, second, control) = (each(0..qubit_count), each(0..qubit_count), each(0..qubit_count))
  if first == second { return }
  controls = [control].filter(qubit => qubit != first and qubit != second)
  operation = gates.two_qubit(first, second, matrix).controlled_by(controls)

  start = samples.random_state(edit rng, qubit_count)
  var parts = samples.parts_of(start), steps = List<Step>()
  add_steps(edit steps, operation, Layout.new(qubit_count))
  run_steps(edit parts, steps, qubit_count)
  expect plain.distance(samples.amplitudes_of(parts), plain.simulate(start, [operation])) < 1e-15
}

expect not is_dense([[Complex { re: 0.5 }; 4]; 4])
expect is_dense([[Complex { re: 1.41, im: 1.41 }; 4]; 4])
expect not is_dense([[Complex { re: 1.42, im: 1.42 }; 4]; 4])
expect not is_dense([[Complex { re: 1e308, im: 1e308 }; 4]; 4])
