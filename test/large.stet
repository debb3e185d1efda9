// Runs large states in a built program, on real threads and vector instructions, which the other
// tests don't use.
import math { tau }
import qubits { Complex, Operation, State, Swap }
import random { Rng }
import qubits/gates
import ../circuit/limits { most_qubits }
import ../engine/reordering/reorder { swap_positions }
import ../reference/plain
import ../reference/samples

fn main() {
  var rng = random.new(7)
  check_swaps(20, List.filled_by(10, low => Swap { low, high: 19 - low }))
  check_swaps(20, List.filled_by(10, low => Swap { low, high: 10 + low }))
  for qubit_count in 16..=20 {
    for _ in 0..3 {
      check_swaps(qubit_count, samples.random_swaps(edit rng, qubit_count))
    }

    check_random_circuit(edit rng, qubit_count)
  }

  check_fourier(24, 0xa5_3c71)
  for operations in usual_circuits(edit rng, 22, 1) { check_fresh(22, operations) }
  for operations in usual_circuits(edit rng, 14, 100) { check_fresh(14, operations) }
  for _ in 0..300 { check_batches(edit rng) }
  check_long_circuits(edit rng)
  check_long_plans(edit rng)

  // These blocks are larger than any default.
  for low_count in [19, 20, 64] {
    _ = check_full(edit rng, 20, samples.layers(20, 1), low_count)
  }
}

fn check_swaps(qubit_count: Size, swaps: [Swap]) {
  var rng = random.new(swaps.size)
  original = List.filled_by(2 << qubit_count, _ => F64.from_bits(rng.next()))
  var parts = copy original, displaced = 0
  moved = swap_positions(edit parts, swaps)
  for index in 0..1 << qubit_count {
    var source = index
    for pair in swaps {
      if (index >> pair.low) % 2 != (index >> pair.high) % 2 {
        source ^= (1 << pair.low) + (1 << pair.high)
      }
    }

    displaced += Int(source != index)
    if not same_bits(parts.chunk(index, 2), original.chunk(source, 2)) {
      panic("an amplitude was changed or misplaced")
    }
  }

  if moved != displaced { panic("the count of amplitudes moved is wrong") }
  _ = swap_positions(edit parts, swaps)
  if not same_bits(parts, original) { panic("undoing the swaps didn't restore the list") }
}

fn same_bits(left: [F64], right: [F64]) -> Bool {
  every at, part in left { part.bits() == right[at].bits() }
}

fn check_random_circuit(edit rng: Rng, qubit_count: Size) {
  operations = samples.random_circuit(edit rng, qubit_count, 100)
  counts = check_full(edit rng, qubit_count, operations)
  if counts.passes == 0 { panic("the circuit was meant to reorder the state") }
}

fn usual_circuits(edit rng: Rng, qubit_count: Size, depth: Size) -> List<List<Operation>> {
  [
    samples.spin_step(qubit_count).repeat(2 * depth),
    samples.variational(edit rng, qubit_count, 2 * depth),
    samples.random_pairs(edit rng, qubit_count, 2 * depth),
  ]
}

fn check_fresh(qubit_count: qubits.QubitCount, operations: [Operation]) {
  var state = State.zero(qubit_count)
  expected = plain.simulate(state.amplitudes(), operations)
  _ = state.run(operations)
  check_close(state.amplitudes(), expected, operations.size)
}

fn check_full(
  edit rng: Rng,
  qubit_count: Size,
  operations: [Operation],
  low_count: qubits.LowCount? = none,
) -> qubits.Counts {
  start = samples.random_state(edit rng, qubit_count)
  outcome = qubits.simulate(start, operations, low_count)
  check_close(outcome.amplitudes, plain.simulate(start, operations), operations.size)
  outcome.counts
}

// These outlast the planner's window of 4,096, and put off more phases than a batch of 1,024 holds.
fn check_long_circuits(edit rng: Rng) {
  phases = List.filled_by(5000, at => gates.rzz(at % 6, 6 + at % 7, tau * rng.float()))
  mixed = samples.named_gates(edit rng, 13, 10_000)
  mostly_phases = (mixed[..20] + phases).repeat(2)
  for low_count in [2, 7, 12] {
    _ = check_full(edit rng, 13, mixed, low_count)
    _ = check_full(edit rng, 13, mostly_phases, low_count)
  }
}

fn check_long_plans(edit rng: Rng) {
  operations = samples.named_gates(edit rng, most_qubits, 1_000_000)
  for low_count in [2, 18, most_qubits] {
    lists = qubits.operations_by_stage(qubits.plan(most_qubits, operations, low_count))
    listed = lists.flat_map(numbers => numbers).sorted()
    if listed != List.filled_by(operations.size, number => Size(number)) {
      panic("a plan's lists don't name each operation once")
    }
  }
}

// Runs a few batches on a fresh state or a full one, with any number of low positions.
fn check_batches(edit rng: Rng) {
  qubit_count = rng.between(11, 17)
  var state = if rng.below(2) == 0 {
    State.zero(qubit_count)
  } else {
    State.of(samples.random_state(edit rng, qubit_count))
  }

  var expected = state.amplitudes(), count = 0
  for _ in 0..3 {
    size = rng.between(1, 40)
    batch = if rng.below(3) == 0 {
      samples.random_circuit(edit rng, qubit_count, size)
    } else {
      samples.named_gates(edit rng, qubit_count, size)
    }

    _ = state.apply(batch, low_count: rng.between(2, 18))
    plain.run(edit expected, batch)
    count += size
    check_close(state.amplitudes(), expected, count)
  }
}

// The transform of a basis state is a wave, so this answer comes from no simulator.
fn check_fourier(qubit_count: Size, frequency: Size) {
  var operations = List<Operation>(), state = State.zero(qubit_count)
  for qubit in 0..qubit_count {
    if (frequency >> qubit) % 2 == 1 { operations.push(gates.x(qubit)) }
  }

  operations.append(samples.fourier(qubit_count))
  _ = state.run(operations)
  size = 1 << qubit_count
  wave = List.filled_by(size, index => {
    Complex.at_angle(tau * F64(index * frequency % size) / F64(size)) / F64(size).sqrt()
  })

  check_close(state.amplitudes(), wave, operations.size)
}

fn check_close(found: [Complex], expected: [Complex], operation_count: Size) {
  is_close = plain.distance(found, expected) <= F64(operation_count) * 1e-14
  if not is_close { panic("a final state is outside the tolerance") }
}
