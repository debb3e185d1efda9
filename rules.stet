// The words in which the claims on the public calls say what those promise.
part of qubits

spec fn is_valid_batch(operations: [Operation], busy: [Int], qubit_count: Int) -> Bool {
  are_valid(busy, qubit_count) and every one in operations { one.is_valid(qubit_count) }
}

// What a plan promises, if `first` has the qubit in each position before it. planning/rules.stet
// defines these words.
spec fn is_plan_for(
  stages: [Stage],
  operations: [Operation],
  first: [Size],
  low_count: Int,
  busy: [Int],
) -> Bool {
  can_run(stages, operations, first, low_count)
    and planner.moves_out_latest(stages, first, operations.map(need_of), low_count, busy)
    and planner.brings_in_only_needed(stages, first, operations.map(need_of))
    and every at, stage in stages {
      every early in stage.early {
        every passed in 0..early {
          planner.is_done(stages[..at + 1], passed)
            or operations[early].may_pass(operations[passed])
        }
      }
    }
}

// The stages run each operation exactly once, while the qubits that it needs are low.
spec fn can_run(stages: [Stage], operations: [Operation], first: [Size], low_count: Int) -> Bool {
  planner.covers(stages, operations.size)
    and planner.repeats_none(stages, operations.size)
    and planner.runs_on_low(stages, first, operations.map(need_of), low_count)
}

// The two parts that are stored where the record of positions says that this amplitude is.
pub spec fn State.recorded(self, index: Int) -> (F64?, F64?) {
  amplitude_in(@parts, place_in(@order.qubit_at, index))
}

// Each of the other state's amplitudes is stored at its own index, with no bit changed.
spec fn State.is_restored_from(self, other: State) -> Bool {
  @parts.size == other.parts.size and every index in 0..@parts.size / 2 {
    identical(amplitude_in(@parts, index), other.recorded(index))
  }
}

// Each amplitude has the same bits in both lists, if it's looked up by each list's order of qubits.
spec fn is_same_state(parts: [F64], order: [Size], other: [F64], other_order: [Size]) -> Bool {
  every index in 0..parts.size / 2 {
    identical(
      amplitude_in(parts, place_in(order, index)),
      amplitude_in(other, place_in(other_order, index)),
    )
  }
}

spec fn adds_up_the_passes(counts: Counts) -> Bool {
  counts.passes == make_pass.calls.sum(call => call.result?.passes else 0)
    and counts.swaps == make_pass.calls.sum(call => call.result?.swaps else 0)
    and counts.amplitudes_moved == make_pass.calls.sum(call => call.result?.amplitudes_moved else 0)
}

// These are the operations of the first stage that the engine hasn't been given yet.
spec fn are_planned_next(numbers: [Size]) -> Bool {
  last plan_from returned stages
    and planner.are_run_by(numbers, stages, Runner.run_stage.calls.size)
}

// The record of positions has changed only by the stages' swaps, the engine has run each operation,
// and each qubit that one can change is in use.
spec fn State.has_followed(self, stages: [Stage], earlier: State, operations: [Operation]) -> Bool {
  @order.qubit_at == planner.order_after(earlier.order.qubit_at, stages)
    and (operations.is_empty() or has_run_all(operations.size))
    and every one in operations {
      every qubit: Int { is_set(@in_use, qubit) or not one.needs(qubit) }
    }
}

// The latest stage left its runner with each of `count` operations run once, and no phase put off.
spec fn has_run_all(count: Int) -> Bool {
  last Runner.run_stage(runner, _, _, _, _, _) returned _
    and runner.is_caught_up()
    and every number in 0..count { runner.times_run(number) == 1 }
}

spec fn State.is_readable(self) -> Bool { 1e-200 <= @squared_norm() <= 1e200 }

// The chance is what the stored amplitudes added up to, for the position that the qubit is in.
spec fn State.was_read_for(self, qubit: Int, chance: F64) -> Bool {
  any chances_of_one(parts, positions) returned found {
    identical(parts, @parts) and any at, position in positions {
      @is_at(qubit, position) and identical(found.get(at), some(chance))
    }
  }
}

// Some amplitude that agrees with this outcome isn't 0.
pub spec fn State.can_give(self, qubits: [Int], outcome: Int) -> Bool {
  is_possible(outcome, qubits, @parts, @order.qubit_at)
}

// The amplitudes that agree with the outcome are divided by `norm`, the others are 0, and no qubit
// has moved.
spec fn State.is_collapse_of(self, before: State, qubits: [Int], outcome: Int, norm: F64) -> Bool {
  @order == before.order and every index in 0..1 << @qubit_count() {
    before.recorded(index) is (some(re), some(im))
      and identical(
        @recorded(index),
        if agrees(index, qubits, outcome) {
          (some(re / norm), some(im / norm))
        } else {
          (some(0.0), some(0.0))
        },
      )
  }
}

spec fn State.are_at(self, qubits: [Int], positions: [Int]) -> Bool {
  positions.size == qubits.size and every at, position in positions { @is_at(qubits[at], position) }
}

spec fn State.is_at(self, qubit: Int, position: Int) -> Bool {
  @order.qubit_at.get(position) is some(found) and found == qubit
}

// Makes a claim partway through a function.
fn holds(fact: ProofOnly<Bool>) {
  proved require fact
}
