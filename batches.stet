// The work behind `plan`, `apply` and `restore`, which joins the planner to the engine.
part of qubits

fn plan_from(
  edit order: Layout,
  operations: [Operation],
  low_count: LowCount,
  busy: [Int],
) -> List<Stage> {
  proved require every one in operations { one.is_within(order.qubit_count()) }
  claim is_plan_for(result, operations, old order.qubit_at, low_count, busy)

  // A gate that isn't unitary is said to name every qubit, so that it keeps its place. With no high
  // qubits, every gate does.
  all: Qubits = (1 << order.qubit_count()) - 1
  has_high = order.qubit_count() > low_count
  named = operations.map(one => if has_high and one.gate.is_nearly_unitary() {
    named_by(one)
  } else {
    all
  })

  prove every at, one in operations {
    every qubit: Int { is_set(named[at], qubit) or not one.names(qubit) }
  }

  planner.plan(edit order, operations.map(need_of), named, low_count, busy)
}

// Makes the swaps in both the amplitudes and the record of positions.
fn move_qubits(edit parts: [F64], edit order: Layout, swaps: [Swap]) -> Counts {
  proved require order.qubit_count() <= most_qubits and parts.size == 2 << order.qubit_count()
  claim order.qubit_at == swapped(old order.qubit_at, swaps)
  claim is_same_state(parts, order.qubit_at, old parts, old order.qubit_at)

  counts = make_pass(edit parts, swaps, proof_only(order.qubit_at))
  order.swap_all(swaps)
  counts
}

// `order` has the qubit in each position before the pass.
fn make_pass(edit parts: [F64], swaps: [Swap], order: ProofOnly<List<Size>>) -> Counts {
  proved require order.size <= most_qubits and parts.size == 2 << order.size
  claim is_same_state(parts, swapped(order, swaps), old parts, order)
  claim result.passes == swap_positions.calls.size == min(swaps.size, 1)
    and result.swaps == swaps.size
  claim result.amplitudes_moved == displaced_by(swaps, parts.size / 2)

  if swaps.is_empty() { return Counts {} }
  amplitudes_moved = swap_positions(edit parts, swaps)
  proof a_pass_keeps_the_state(old parts, parts, order, swaps)
  Counts { passes: 1, swaps: swaps.size, amplitudes_moved }
}
