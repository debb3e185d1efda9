// Runs the stages of one list of operations.
import ../circuit/operation { Operation, named_by }
import ../planning/layout { Layout }
import ../planning/planner { LowCount, Qubits }
import ./blocks { TileShape, run_steps }
import ./fans { add_phase_steps }
import ./pieces { Phase, Piece, add_pieces }
import ./schedule { Schedule, least_block_positions, schedule }
import ./steps { Step, add_steps, skip_zeros }

// The sizes that choose how the work is done. Tests pass small ones, to reach every path cheaply.
pub data Sizes {
  // With fewer qubits or operations, it's quicker to run each gate by itself than to schedule them.
  least_qubits: Size where it >= least_block_positions = 11,
  least_operations: Size = 3,
  // How many operations are scheduled together, which bounds the memory that their steps take.
  batch: Size where it >= 1 = 1024,
  tile: TileShape = TileShape {},
}

// Phases can be put off from one stage to the next, so the state is only right after the last.
pub type Runner {
  // Every amplitude is 0 if any other qubit is 1 in its index.
  pub readonly in_use: Qubits,
  low_count: LowCount,
  sizes: Sizes,
  put_off: List<Phase> = [],
}

pub fn Runner.new(in_use: Qubits, low_count: LowCount, sizes: Sizes = Sizes {}) -> Runner {
  Runner { in_use, low_count, sizes }
}

// Runs the operations that have these numbers. Each qubit that they need has to be in a low
// position.
pub fn Runner.run_stage(
  edit self,
  edit parts: [F64],
  operations: [Operation],
  numbers: [Size],
  layout: Layout,
  is_last: Bool,
) {
  require parts.size.is_power_of_two(), parts.size.trailing_zeros() == layout.qubit_count() + 1

  block_positions = min(max(@low_count, @sizes.least_qubits), layout.qubit_count())
  for start in 0..numbers.size by @sizes.batch {
    batch = numbers[start..].first_items(@sizes.batch)
    is_small = layout.qubit_count() < @sizes.least_qubits or batch.size < @sizes.least_operations
    var steps = if is_small and @put_off.is_empty() {
      @gate_by_gate(operations, batch, layout)
    } else {
      @scheduled(operations, batch, layout, block_positions)
    }

    is_end = is_last and start + batch.size == numbers.size
    if is_end or @put_off.size > @sizes.batch {
      first_new = steps.size
      add_phase_steps(edit steps, @put_off.take(), layout)
      skip_zeros(edit steps, first_new, @in_use, layout)
    }

    run_steps(edit parts, steps, block_positions, @sizes.tile)
  }
}

fn Runner.gate_by_gate(
  edit self,
  operations: [Operation],
  batch: [Size],
  layout: Layout,
) -> List<Step> {
  var steps = List<Step>()
  steps.reserve(2 * batch.size)
  for number in batch {
    add_steps(edit steps, operations[number], layout)
    @in_use |= named_by(operations[number])
  }

  skip_zeros(edit steps, 0, @in_use, layout)
  steps
}

fn Runner.scheduled(
  edit self,
  operations: [Operation],
  batch: [Size],
  layout: Layout,
  block_positions: Size,
) -> List<Step> {
  var pieces = @put_off.map(Piece.of)
  pieces.reserve(batch.size + batch.size / 2)
  all = (1 << layout.qubit_count()) - 1
  for number in batch { add_pieces(edit pieces, operations[number], number, all) }
  Schedule { steps, put_off, in_use } =
    schedule(pieces, operations, layout, block_positions, @in_use)
  (@put_off, @in_use) = (put_off, in_use)
  steps
}
