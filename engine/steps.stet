// Turns operations on qubits into steps on positions, and runs them a *block* at a time. A block is
// the amplitudes whose indexes differ only in the low positions, and it stays in the cache for all
// of a stage's steps.
//
// A control or a diagonal gate only picks amplitudes, and never combines two. In a high position it
// picks whole blocks, so its qubit doesn't have to move.
import ../circuit/complex { Complex, one, zero }
import ../circuit/operation { Matrix2, Matrix4, Operation }
import ../planning/layout { Layout }
import ../planning/planner { LowCount, Need }
import ./kernels { Pattern, mix, scale }

pub fn need_of(operation: Operation) -> Need {
  match operation.gate {
    :one(target, matrix) => if is_diagonal(matrix) { :nothing } else { :one(target) }
    :two(first, second, matrix) => if is_diagonal(matrix) { :nothing } else { :two(first, second) }
  }
}

pub fn is_diagonal<n>(matrix: [[Complex; n]; n]) -> Bool {
  every row in 0..n {
    every column in 0..n { row == column or matrix[row][column] == zero }
  }
}

// Runs the operations that have these numbers. Each qubit that they need has to be in a low
// position.
pub fn run_stage(
  edit parts: [F64],
  operations: [Operation],
  numbers: [Size],
  layout: Layout,
  low_count: LowCount,
) {
  require parts.size.is_power_of_two(), parts.size.trailing_zeros() == layout.qubit_count() + 1

  steps = numbers.flat_map(number => steps_of(operations[number], layout))
  block_size = 2 << min(low_count, layout.qubit_count())
  parts.parallel_chunks(block_size, (start, edit block) => run_block(edit block, start, steps))
}

type Action = scale(Complex) | mix_one([Size; 2], Matrix2) | mix_two([Size; 4], Matrix4)

type Step { pattern: Pattern, action: Action }

fn steps_of(operation: Operation, layout: Layout) -> List<Step> {
  controls = operation.controls.sum(qubit => Int(bit_of(qubit, layout)))
  targets = operation.gate.targets().sum(qubit => Int(bit_of(qubit, layout)))
  pattern = Pattern { mask: controls | targets, value: controls }
  match operation.gate {
    :one(_, matrix) => {
      offsets: [Size; 2] = [0, targets]
      if is_diagonal(matrix) { return diagonal_steps(pattern, offsets, matrix) }
      [Step { pattern, action: :mix_one(offsets, matrix) }]
    }
    :two(first, second, matrix) => {
      offsets: [Size; 4] = [0, bit_of(first, layout), bit_of(second, layout), targets]
      if is_diagonal(matrix) { return diagonal_steps(pattern, offsets, matrix) }
      [Step { pattern, action: :mix_two(offsets, matrix) }]
    }
  }
}

// The qubit's bit in the index of a part.
fn bit_of(qubit: Int, layout: Layout) -> Size { 2 << layout.position_of[qubit] }

fn diagonal_steps<n>(
  pattern: Pattern,
  offsets: [Size; n],
  matrix: [[Complex; n]; n],
) -> List<Step> {
  var steps = List<Step>()
  for at, offset in offsets {
    if matrix[at][at] == one { continue }
    picked = Pattern { ..pattern, value: pattern.value | offset }
    steps.push(Step { pattern: picked, action: :scale(matrix[at][at]) })
  }

  steps
}

fn run_block(edit block: [F64], start: Size, steps: [Step]) {
  low = block.size - 1

  // Factors for the whole block commute with every step, so they're applied together at the end.
  var common_factor = one
  for step in steps {
    if (start & step.pattern.mask) != (step.pattern.value & ~low) { continue }
    pattern = Pattern { mask: step.pattern.mask & low, value: step.pattern.value & low }
    match step.action {
      :scale(factor) if pattern.mask == 0 => common_factor = common_factor * factor
      :scale(factor) => scale(edit block, pattern, factor)
      :mix_one(offsets, matrix) => mix(edit block, pattern, offsets, matrix)
      :mix_two(offsets, matrix) => mix(edit block, pattern, offsets, matrix)
    }
  }

  if common_factor != one {
    scale(edit block, Pattern { mask: 0, value: 0 }, common_factor)
  }
}
