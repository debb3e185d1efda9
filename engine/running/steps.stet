// Turns operations on qubits into steps on positions, and runs them on one panel of the state.
//
// A control or a diagonal gate only picks amplitudes, and never combines two. In a high position it
// picks whole blocks, so its qubit doesn't have to move.
import ../../circuit/complex { Complex, one, zero }
import ../../circuit/operation { Matrix2, Matrix4, Operation, mixes }
import ../../planning/layout { Layout }
import ../../planning/planner { Need, Qubits }
import ../../proofs/bit_facts { is_set }
import ../bits { take_lowest }
import ./dense { is_dense, mix_dense }
import ./fans { Fan, run_fan }
import ./fetch { Fetch }
import ./kernels { Pattern, mix, scale }
import ./sweeps { Sweep, bottom_positions, run_sweep, trade_bottom }

pub fn need_of(operation: Operation) -> Need {
  claim every qubit: Int { result.has(qubit) == operation.needs(qubit) }

  match operation.gate {
    :one(target, matrix) => if is_diagonal(matrix) { :nothing } else { :one(target) }
    :two(first, second, matrix) => if is_diagonal(matrix) { :nothing } else { :two(first, second) }
  }
}

pub fn is_diagonal<n>(matrix: [[Complex; n]; n]) -> Bool {
  claim result == not mixes(matrix)

  every row in 0..n {
    every column in 0..n { row == column or matrix[row][column] == zero }
  }
}

pub type Action =
  | scale(Complex)
  | mix_one([Size; 2], Matrix2)
  | mix_two([Size; 4], Box<Matrix4>)
  | mix_dense([Size; 4], Box<Matrix4>)
  | sweep(Box<Sweep>)
  | fan(Fan)
  | trade_bottom(Size, Size)

pub data Step { pattern: Pattern, action: Action }

// The bits of the two positions that each step trades the bottom ones with, for the steps that do.
pub spec fn bottom_trades(steps: [Step]) -> [(Size, Size)?] {
  steps.map(step => step.bottom_trade()).filter(trade => trade is not none)
}

pub spec fn Step.bottom_trade(self) -> (Size, Size)? {
  if @action is :trade_bottom(first, second) { (first, second) } else { none }
}

pub spec fn adds_no_trade(steps: [Step], before: [Step]) -> Bool {
  before.size <= steps.size
    and bottom_trades(steps) == bottom_trades(before)
    and every at, step in steps {
      if at < before.size { identical(step, before[at]) } else { step.bottom_trade() is none }
    }
}

pub spec fn adds_only_phases(steps: [Step], before: [Step]) -> Bool {
  adds_no_trade(steps, before)
    and every at in before.size..steps.size { steps[at].action is :scale(_) | :fan(_) }
}

// Whether the step can change the value of the qubit in this position. A trade only moves qubits.
pub spec fn Step.changes(self, position: Int) -> Bool {
  match @action {
    :scale(_) | :fan(_) | :trade_bottom(_, _) => false
    :mix_one(offsets, _) => any offset in offsets { is_set(offset, position + 1) }
    :mix_two(offsets, _) | :mix_dense(offsets, _) => any offset in offsets {
      is_set(offset, position + 1)
    }
    :sweep(sweep) => sweep.value.goes_across(position + 1)
  }
}

// Whether any of the steps from `start` on can.
pub spec fn any_step_changes(steps: [Step], start: Size, position: Int) -> Bool {
  any at in start..steps.size { steps[at].changes(position) }
}

// Adds the steps that run one operation by itself.
pub fn add_steps(edit steps: List<Step>, operation: Operation, layout: Layout) {
  claim adds_no_trade(steps, old steps)
  claim every position, qubit in layout.qubit_at {
    operation.needs(qubit) or not any_step_changes(steps, old steps.size, position)
  }

  controls = operation.controls.sum(qubit => Int(bit_of(qubit, layout)))
  match operation.gate {
    :one(target, matrix) => {
      offsets: [Size; 2] = [0, bit_of(target, layout)]
      add_gate(edit steps, controls, offsets, matrix, () => :mix_one(offsets, matrix))
    }
    :two(first, second, matrix) => {
      (low, high) = (bit_of(first, layout), bit_of(second, layout))
      offsets: [Size; 4] = [0, low, high, low | high]
      add_gate(edit steps, controls, offsets, matrix, () => {
        boxed = Box.of(matrix)
        if is_dense(matrix) { :mix_dense(offsets, boxed) } else { :mix_two(offsets, boxed) }
      })
    }
  }
}

inline fn add_gate<n>(
  edit steps: List<Step>,
  controls: Size,
  offsets: [Size; n],
  matrix: [[Complex; n]; n],
  mixing: fn() -> Action,
) {
  mask = controls | offsets[n - 1]
  if not is_diagonal(matrix) {
    return steps.push(Step { pattern: Pattern { mask, value: controls }, action: mixing() })
  }

  for at, offset in offsets {
    add_scale(edit steps, Pattern { mask, value: controls | offset }, matrix[at][at])
  }
}

pub fn add_scale(edit steps: List<Step>, pattern: Pattern, factor: Complex) {
  claim adds_only_phases(steps, old steps)

  if factor != one { steps.push(Step { pattern, action: :scale(factor) }) }
}

// The qubit's bit in the index of a part.
fn bit_of(qubit: Int, layout: Layout) -> Size {
  claim every position, other in layout.qubit_at {
    is_set(result, position + 1) == (other == qubit)
  }

  1 << (layout.position_of[qubit] + 1)
}

pub fn bits_of(qubits: Qubits, layout: Layout) -> Size {
  claim every position, other in layout.qubit_at {
    is_set(result, position + 1) == is_set(qubits, other)
  }

  var bits: Size = 0, rest = qubits
  while rest != 0 {
    invariant every position, other in layout.qubit_at {
      is_set(qubits, other) == (is_set(bits, position + 1) or is_set(rest, other))
    }

    decreases rest

    bits |= bit_of(take_lowest(edit rest), layout)
  }

  bits
}

pub fn bottom_qubits(layout: Layout) -> Qubits {
  (1 << layout.qubit_at[0]) | (1 << layout.qubit_at[1])
}

// Has `add` add some steps, and narrows just those, since earlier ones were made for the layout and
// the qubits in use at their own time. Any qubit that the new steps change has to be in `in_use`.
internal inline fn add_skipping_zeros(
  edit steps: List<Step>,
  in_use: Qubits,
  layout: Layout,
  add: fn(edit List<Step>),
) {
  first_new = steps.size
  add(edit steps)
  skip_zeros(edit steps, first_new, in_use, layout)
}

// Narrows the steps from `start` on, to leave out the rows in which a qubit that isn't in use is 1.
// Those hold only zeros.
internal fn skip_zeros(edit steps: List<Step>, start: Size, in_use: Qubits, layout: Layout) {
  proved require every at in start..steps.size {
    steps[at].bottom_trade() is none or steps[at].pattern.value == 0
  }

  // Any qubit that the steps change has to be in use already.
  proved require every position, qubit in layout.qubit_at {
    is_set(in_use, qubit) or not any_step_changes(steps, start, position)
  }

  claim bottom_trades(steps) == bottom_trades(old steps)

  all: Qubits = (1 << layout.qubit_count()) - 1
  if in_use == all or layout.qubit_count() < bottom_positions { return }
  unused = bits_of(all & ~(in_use | bottom_qubits(layout)), layout)

  // No qubit that's in use is skipped.
  prove every position, qubit in layout.qubit_at {
    not (is_set(unused, position + 1) and is_set(in_use, qubit))
  }

  for at in reverse start..steps.size {
    invariant bottom_trades(steps) == bottom_trades(old steps)
    invariant every left in start..at { identical(steps[left], (old steps)[left]) }

    spec trades = steps.map(step => step.bottom_trade())
    steps[at].pattern.mask |= unused
    prove steps.map(step => step.bottom_trade()) == trades
    proof if steps[at].bottom_trade() is none { dropping_keeps_the_trades(steps, at) }
    if (steps[at].pattern.value & unused) != 0 { steps.remove(at) }
  }
}

proof fn dropping_keeps_the_trades(steps: [Step], at: Int) {
  require 0 <= at < steps.size, steps[at].bottom_trade() is none
  claim bottom_trades(steps.without(at)) == bottom_trades(steps)

  prove steps.without(at).map(step => step.bottom_trade())
    == steps.map(step => step.bottom_trade()).without(at)
}

// The bits of an index that the step's sums and moves go across.
pub fn Step.span(self) -> Size {
  match @action {
    :scale(_) | :fan(_) => 0
    :mix_one(offsets, _) => offsets[1]
    :mix_two(offsets, _) | :mix_dense(offsets, _) => offsets[3]
    :sweep(sweep) => sweep.sources[7]
    :trade_bottom(first, second) => first | second
  }
}

// Runs the steps on the amplitudes that `panel` picks. `start` is the index of the block's first
// part.
pub fn run_panel(edit block: [F64], start: Size, panel: Pattern, steps: [Step], edit fetch: Fetch) {
  low = block.size - 1
  inside = low & ~panel.mask

  // Phases for the whole panel commute with every step, so they're applied together at the end.
  var common_factor = one
  for step in steps {
    if ((start | panel.value) & step.pattern.mask) != (step.pattern.value & ~inside) { continue }
    pattern = Pattern {
      mask: panel.mask | (step.pattern.mask & low),
      value: panel.value | (step.pattern.value & low),
    }

    match step.action {
      :scale(factor) if pattern == panel and (factor.norm_squared() - 1.0).abs() < 1e-6 => {
        common_factor = common_factor * factor
      }
      :scale(factor) => scale(edit block, pattern, factor)
      :mix_one(offsets, matrix) => mix(edit block, pattern, offsets, matrix, edit fetch)
      :mix_two(offsets, matrix) => mix(edit block, pattern, offsets, matrix.value, edit fetch)
      :mix_dense(offsets, matrix) =>
        mix_dense(edit block, pattern, offsets, matrix.value, edit fetch)
      :sweep(sweep) => run_sweep(edit block, pattern, sweep.value, edit fetch)
      :fan(fan) => run_fan(edit block, start, pattern, fan)
      :trade_bottom(first, second) => trade_bottom(edit block, pattern, first, second, edit fetch)
    }
  }

  if common_factor != one { scale(edit block, panel, common_factor) }
}
