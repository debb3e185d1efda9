// The work behind `plan`, `apply` and `restore`, which joins the planner to the engine.
part of qubits

data Plan { stages: List<Stage>, low_count: LowCount }

// `order` says where the qubits are before the batch.
fn check_and_plan(
  take order: Layout,
  operations: [Operation],
  low_count: LowCount?,
  busy: [Int],
) -> Plan fails BadOperation | Refusal {
  check_all(operations, order.qubit_count())
  check_qubits(busy, order.qubit_count())
  low = low_count else low_count_for(order.qubit_count())
  Plan { stages: plan_from(edit order, operations, low, busy), low_count: low }
}

fn plan_from(
  edit order: Layout,
  operations: [Operation],
  low_count: LowCount,
  busy: [Int],
) -> List<Stage> {
  proved require every one in operations { one.is_within(order.qubit_count()) }
  claim is_plan_for(result, operations, old order.qubit_at, low_count, busy)

  // A gate that isn't unitary is said to name every qubit, so that it keeps its place. With no high
  // qubits, every gate does.
  all: Qubits = (1 << order.qubit_count()) - 1
  has_high = order.qubit_count() > low_count
  named = operations.map(one => if has_high and one.gate.is_nearly_unitary() {
    named_by(one)
  } else {
    all
  })

  prove every at, one in operations {
    every qubit: Int { is_set(named[at], qubit) or not one.names(qubit) }
  }

  planner.plan(edit order, operations.map(need_of), named, low_count, busy)
}

// For each stage, makes its swaps and then runs its operations.
fn State.follow(edit self, planned: Plan, operations: [Operation]) -> Counts {
  proved require can_run(planned.stages, operations, @order.qubit_at, planned.low_count)
  claim @has_followed(planned.stages, old self, operations) and adds_up_the_passes(result)
  claim before Runner.run_stage(_, _, given, numbers, _, _) {
    identical(given, operations)
      and planner.are_run_by(numbers, planned.stages, Runner.run_stage.calls.size)
  }

  Plan { stages, low_count: low } = planned
  var counts = Counts {}, runner = Runner.new(@in_use, @qubit_count(), low)
  lists = planner.operations_by_stage(stages)
  for at, numbers in lists {
    // The swaps so far have been made and counted.
    invariant @order.qubit_at == planner.order_after(old @order.qubit_at, stages[..at])
    invariant @parts.size == old @parts.size
    invariant adds_up_the_passes(counts)
    invariant counts.passes > 0 or @locator.layout.qubit_at == @order.qubit_at

    // The runner has had each list so far, and puts off nothing after the last.
    invariant Runner.run_stage.calls.size == at
    invariant every number in 0..operations.size {
      runner.times_run(number) == planner.times_listed(lists[..at], number)
    }

    invariant at < lists.size or runner.is_caught_up()
    invariant at == 0
      or last Runner.run_stage(left, _, _, _, _, _) returned _ and identical(left, runner)

    // It has in use each qubit that was before, and each that an operation has needed since.
    invariant every qubit: Int { runner.has_in_use(qubit) or not is_set(@in_use, qubit) }
    invariant every number, one in operations {
      not planner.is_done(stages[..at], number)
        or every qubit: Int { runner.has_in_use(qubit) or not one.needs(qubit) }
    }

    counts = counts.plus(move_qubits(edit @parts, edit @order, stages[at].swaps))

    // Each operation's qubits are low when it runs.
    holds(
      proof_only(
        every number in numbers {
          every high in low..@order.qubit_count() {
            not operations[number].needs(@order.qubit_at[high])
          }
        }
      )
    )
    runner.run_stage(edit @parts, operations, numbers, @order, is_last: at == stages.size - 1)
  }

  @in_use = runner.in_use
  if counts.passes > 0 { @locator = Locator.new(@order) }
  prove @locator.layout.qubit_at == @order.qubit_at by { cases counts.passes > 0 }
  counts
}

// Makes the swaps in both the amplitudes and the record of positions.
fn move_qubits(edit parts: [F64], edit order: Layout, swaps: [Swap]) -> Counts {
  proved require order.qubit_count() <= most_qubits and parts.size == 2 << order.qubit_count()
  claim order.qubit_at == swapped(old order.qubit_at, swaps)
  claim is_same_state(parts, order.qubit_at, old parts, old order.qubit_at)

  counts = make_pass(edit parts, swaps, proof_only(order.qubit_at))
  order.swap_all(swaps)
  counts
}

// `order` has the qubit in each position before the pass.
fn make_pass(edit parts: [F64], swaps: [Swap], order: ProofOnly<List<Size>>) -> Counts {
  proved require order.size <= most_qubits and parts.size == 2 << order.size
  claim is_same_state(parts, swapped(order, swaps), old parts, order)
  claim result.passes == swap_positions.calls.size == min(swaps.size, 1)
    and result.swaps == swaps.size
  claim result.amplitudes_moved == displaced_by(swaps, parts.size / 2)

  if swaps.is_empty() { return Counts {} }
  amplitudes_moved = swap_positions(edit parts, swaps)
  proof a_pass_keeps_the_state(old parts, parts, order, swaps)
  Counts { passes: 1, swaps: swaps.size, amplitudes_moved }
}
