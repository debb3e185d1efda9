// Runs the stages of one list of operations.
import ../../circuit/limits { most_qubits }
import ../../circuit/operation { Operation, named_by }
import ../../planning/layout { Layout }
import ../../planning/planner { LowCount, Qubits }
import ../../proofs/bit_facts { is_set }
import ./blocks { PanelShape, run_steps, share_size }
import ./fans { add_phase_steps }
import ./pieces { Phase, Piece, add_pieces, any_changes, are_from }
import ./schedule { Schedule, least_block_positions, schedule }
import ./steps { Step, add_skipping_zeros, add_steps, any_step_changes, skip_zeros }

// The sizes that choose how the work is done. Tests pass small ones, to reach every path cheaply.
pub data StageSizes {
  // With fewer qubits or operations, it's quicker to run each gate by itself than to schedule them.
  least_qubits: Size where it >= least_block_positions = 11,
  least_operations: Size = 3,
  // How many operations are scheduled together, which bounds the memory that their steps take.
  batch: Size where it >= 1 = 1024,
  panel: PanelShape = PanelShape {},
}

fn StageSizes.block_positions(self, qubit_count: Size, low_count: LowCount) -> Size {
  min(max(low_count, @least_qubits), qubit_count)
}

// The gates can use one core for each share of the state.
pub fn most_cores_for_gates(qubit_count: Size, low_count: LowCount) -> Size {
  (part_count, sizes) = (2 << qubit_count, StageSizes {})
  part_count / share_size(part_count, sizes.block_positions(qubit_count, low_count))
}

// Phases can be put off from one stage to the next, so the state is only right after the last.
pub type Runner {
  // Every amplitude is 0 if any other qubit is 1 in its index.
  pub readonly in_use: Qubits,
  qubit_count: Size where it <= most_qubits,
  low_count: LowCount,
  sizes: StageSizes,
  put_off: List<Phase> = [],
  // The numbers of the operations that have been made into steps or pieces.
  taken: ProofOnly<List<Size>> = proof_only([]),
  // The pieces of those operations, and the phases that have been made into steps.
  pieces_made: ProofOnly<List<Piece>> = proof_only([]),
  phases_run: ProofOnly<List<Phase>> = proof_only([]),
}
  claim every phase in @put_off { phase.is_valid((1 << @qubit_count) - 1) }
  // No phase is lost or run twice while it's put off.
  claim every phase: Phase {
    @phases_run.count_of(phase) + @put_off.count_of(phase)
      == @pieces_made.count(piece => piece.is_phase(phase))
  }

pub spec fn Runner.times_run(self, number: Int) -> Int { @taken.count(other => other == number) }

pub spec fn Runner.is_caught_up(self) -> Bool { @put_off.is_empty() }

pub spec fn Runner.has_in_use(self, qubit: Int) -> Bool { is_set(@in_use, qubit) }

// Each qubit that was in use still is, and so is each that these operations can change.
spec fn Runner.has_put_in_use(
  self,
  earlier: Runner,
  operations: [Operation],
  numbers: [Size],
) -> Bool {
  every qubit: Int { @has_in_use(qubit) or not earlier.has_in_use(qubit) }
    and every number in numbers {
      number < operations.size
        and every qubit: Int { @has_in_use(qubit) or not operations[number].needs(qubit) }
    }
}

pub fn Runner.new(
  in_use: Qubits,
  qubit_count: Size,
  low_count: LowCount,
  sizes: StageSizes = StageSizes {},
) -> Runner {
  Runner { in_use, qubit_count, low_count, sizes }
}

// Runs the operations that have these numbers. Each qubit that they need has to be in a low
// position.
pub fn Runner.run_stage(
  edit self,
  edit parts: [F64],
  operations: [Operation],
  numbers: [Size],
  layout: Layout,
  is_last: Bool,
) {
  require parts.size.is_power_of_two(), parts.size.trailing_zeros() == layout.qubit_count() + 1
  require layout.qubit_count() == @qubit_count
  claim @taken == old @taken + numbers
  claim @has_put_in_use(old self, operations, numbers)
  claim if is_last and not numbers.is_empty() { @is_caught_up() }

  block_positions = @sizes.block_positions(layout.qubit_count(), @low_count)
  var start: Size = 0
  while start < numbers.size {
    invariant if is_last and 0 < start == numbers.size { @is_caught_up() }
    decreases numbers.size - start

    batch = numbers[start..].first_items(@sizes.batch)
    is_small = layout.qubit_count() < @sizes.least_qubits or batch.size < @sizes.least_operations
    var steps = if is_small and @put_off.is_empty() {
      @gate_by_gate(operations, batch, layout)
    } else {
      @scheduled(operations, batch, layout, block_positions)
    }

    start += batch.size
    is_end = is_last and start == numbers.size
    if is_end or @put_off.size > @sizes.batch {
      add_skipping_zeros(edit steps, @in_use, layout, (edit list) => {
        add_phase_steps(edit list, edit @phases_run, @put_off.take(), layout)
      })
    }

    run_steps(edit parts, steps, block_positions, @sizes.panel)
  }
}

fn Runner.gate_by_gate(
  edit self,
  operations: [Operation],
  batch: [Size],
  layout: Layout,
) -> List<Step> {
  claim @taken == old @taken + batch and @has_put_in_use(old self, operations, batch)

  var steps = List<Step>()
  steps.reserve(2 * batch.size)
  for number in batch {
    add_steps(edit steps, operations[number], layout)
    @in_use |= named_by(operations[number])
    @taken = proof_only(@taken + [number])
  }

  // These steps share one layout, so one call narrows them all, by the qubits in use at the end.
  skip_zeros(edit steps, 0, @in_use, layout)
  steps
}

fn Runner.scheduled(
  edit self,
  operations: [Operation],
  batch: [Size],
  layout: Layout,
  block_positions: Size,
) -> List<Step> {
  proved require layout.qubit_count() == @qubit_count
  claim @taken == old @taken + batch and @has_put_in_use(old self, operations, batch)

  var pieces = @put_off.map(Piece.of)
  spec carried = pieces
  prove every phase: Phase {
    carried.count(piece => piece.is_phase(phase)) == @put_off.count_of(phase)
  }

  pieces.reserve(batch.size + batch.size / 2)
  all = (1 << layout.qubit_count()) - 1
  for at, number in batch {
    invariant every done in batch[..at] {
      done < operations.size and every qubit: Int {
        any_changes(pieces, qubit) or not operations[done].needs(qubit)
      }
    }

    invariant every piece in pieces { piece.is_valid(all) }
    invariant carried.size <= pieces.size and identical(pieces[..carried.size], carried)

    add_pieces(edit pieces, operations[number], number, all)
    @taken = proof_only(@taken + [number])
  }

  spec made = pieces[carried.size..]
  Schedule { steps, put_off, in_use, phases_run } =
    schedule(pieces, operations, layout, block_positions, @in_use)
  (@put_off, @in_use) = (put_off, in_use)
  @pieces_made = proof_only(@pieces_made + made)
  @phases_run = proof_only(@phases_run + phases_run)
  steps
}
