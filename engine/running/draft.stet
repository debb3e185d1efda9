// Gathers pieces for one sweep, and works out its tables.
//
// The pieces may read a few *selectors*, which are qubits that are neither in registers nor in
// the bottom positions. Each value of those gets a step of its own.
import ../../circuit/complex { Complex, one }
import ../../planning/layout { Layout }
import ../../planning/planner { Qubits }
import ../../proofs/bit_facts { is_set, no_shared_bit }
import ../bits { each_bit, each_subset }
import ./kernels { Pattern }
import ./pieces { Phase }
import ./steps { Step, adds_no_trade, any_step_changes, bits_of, bottom_qubits }
import ./sweeps { Row, Sweep, Turn, register_count }

part proofs/draft

// Each selector doubles the tables to work out, and can halve the runs that a step reads.
const most_selectors = 3

// What comes before or after the turns. A flip has a target and controls.
type Effect = phase(Phase) | flip(Qubits, Qubits)

pub type Draft {
  bottom: Qubits,
  pub readonly in_registers: Qubits = 0,
  // All of the qubits that the pieces name.
  pub readonly named: Qubits = 0,
  // The turned qubits come first.
  registers: [Qubits; register_count] = [0; register_count],
  turns: [Turn; register_count] = [Turn { up: 0.0, down: 0.0 }; register_count],
  turn_count: Size = 0,
  factor: Complex = one,
  before: List<Effect> = [],
  after: List<Effect> = [],
}
  claim @turn_count <= @in_registers.count_ones()
  claim every register in @registers { (register & (register - 1)) == 0 }
  claim every register in @registers {
    every qubit: Int { is_set(@in_registers, qubit) or not is_set(register, qubit) }
  }
  claim every method except [add_turn, add_flip] {
    every other: Int { (old self).changes(other) or not @changes(other) }
  }
  claim every method except [add_before, add_after] { identical(@phases(), (old self).phases()) }

// The phases that the sweep's tables are worked out from.
pub spec fn Draft.phases(self) -> [Phase] { phases_in(@before) + phases_in(@after) }

// Whether the sweep turns or flips this qubit.
pub spec fn Draft.changes(self, qubit: Int) -> Bool {
  flips(@after, qubit)
    or any at, register in @registers { at < @turn_count and is_set(register, qubit) }
}

spec fn flips(effects: [Effect], qubit: Int) -> Bool {
  any effect in effects { effect is :flip(target, _) and is_set(target, qubit) }
}

spec fn phases_in(effects: [Effect]) -> [Phase] {
  last = effects.last() else return []
  earlier = phases_in(effects[..effects.size - 1])
  if last is :phase(phase) { earlier + [phase] } else { earlier }
}

pub fn Draft.new(layout: Layout) -> Draft { Draft { bottom: bottom_qubits(layout) } }

pub fn Draft.is_full(self) -> Bool { @in_registers.count_ones() == register_count }

// Whether there's room for a piece that changes `target`, and for phases or controls on `others`.
pub fn Draft.fits(self, target: Qubits, others: Qubits) -> Bool {
  in_registers = @in_registers | target
  in_registers.count_ones() <= register_count
    and ((@named | others) & ~(in_registers | @bottom)).count_ones() <= most_selectors
}

pub fn Draft.is_like(self, turn: Turn) -> Bool { turn.is_imaginary == @turns[0].is_imaginary }

// Whether the sweep has to multiply after its turns in any case, so that more phases are free.
pub fn Draft.ends_with_table(self) -> Bool {
  @after.any(effect => effect is :phase(_)) or (@before.is_empty() and @factor != one)
}

pub fn Draft.add_before(edit self, phases: [Phase]) {
  claim every phase: Phase {
    @phases().count_of(phase) == (old self).phases().count_of(phase) + phases.count_of(phase)
  }

  for at, phase in phases {
    invariant identical(phases_in(@before), phases_in(old @before) + phases[..at])

    @named |= phase.qubits()
    @before.push(:phase(phase))
  }
}

pub fn Draft.add_turn(edit self, target: Qubits, turn: Turn, factor: Complex) {
  require @turn_count == @in_registers.count_ones() < register_count,
    @turn_count == 0 or @is_like(turn)
  require (@in_registers & target) == 0
  claim every qubit: Int {
    (old self).changes(qubit) or is_set(target, qubit) or not @changes(qubit)
  }

  @hold(target)
  @turns[@turn_count] = turn
  @turn_count += 1
  @factor = @factor * factor
}

pub fn Draft.add_after(edit self, phases: [Phase]) {
  claim every phase: Phase {
    @phases().count_of(phase) == (old self).phases().count_of(phase) + phases.count_of(phase)
  }

  for at, phase in phases {
    invariant identical(phases_in(@after), phases_in(old @after) + phases[..at])

    @named |= phase.qubits()
    @after.push(:phase(phase))
  }
}

pub fn Draft.add_flip(edit self, target: Qubits, controls: Qubits) {
  claim every qubit: Int {
    (old self).changes(qubit) or is_set(target, qubit) or not @changes(qubit)
  }

  @hold(target)
  @named |= controls
  @after.push(:flip(target, controls))
}

fn Draft.hold(edit self, qubit: Qubits) {
  require qubit != 0, (qubit & (qubit - 1)) == 0
  spec count = (old @in_registers).count_ones()
  claim every at, register in @registers { at >= count or register == (old @registers)[at] }
  claim if (old @in_registers & qubit) == 0 {
    @registers.get(count) == qubit and @in_registers.count_ones() > count
  }

  if (@in_registers & qubit) == 0 { @registers[@in_registers.count_ones()] = qubit }
  @in_registers |= qubit
  @named |= qubit
}

// Fills any spare registers from these qubits, lowest position first.
pub fn Draft.pad(edit self, layout: Layout, qubits: Qubits) {
  if @is_full() { return }
  each_bit(bits_of(qubits & ~(@bottom | @in_registers), layout), bit => {
    if not @is_full() { @hold(1 << layout.qubit_at[bit - 1]) }
  })
}

pub fn Draft.add_steps(
  self,
  edit steps: List<Step>,
  edit phases_run: ProofOnly<List<Phase>>,
  layout: Layout,
) {
  require @is_full()
  claim identical(phases_run, old phases_run + @phases())
  claim adds_no_trade(steps, old steps)
  claim every position, qubit in layout.qubit_at {
    @changes(qubit) or not any_step_changes(steps, old steps.size, position)
  }

  phases_run = proof_only(phases_run + @phases())
  [first, second, third] = @registers
  row_ones = unions(first, second, third)
  sources = unions(bits_of(first, layout), bits_of(second, layout), bits_of(third, layout))
  prove every row in 0..8 {
    every position, qubit in layout.qubit_at {
      is_set(sources[row], position + 1) == is_set(row_ones[row], qubit)
    }
  }

  bottom: [Qubits; 2] = [1 << layout.qubit_at[0], 1 << layout.qubit_at[1]]
  mask = bits_of(@named & ~@bottom, layout)
  has_after = @ends_with_table()
  each_subset(@named & ~(@in_registers | @bottom), selected => {
    // Each selector's step keeps the claims about the steps.
    invariant adds_no_trade(steps, old steps)
    invariant every position, qubit in layout.qubit_at {
      @changes(qubit) or not any_step_changes(steps, old steps.size, position)
    }

    starts = for_each_row(row => row_ones[row] | selected)
    (after, ends) = @table(@after, if @before.is_empty() { @factor } else { one }, starts, bottom)
    if @turn_count == 0 and not has_after and ends == starts { return }
    end_rows = @rows_of(ends)
    sweep = Sweep {
      sources,
      destinations: for_each_row(row => sources[end_rows[row]]),
      turns: @turns,
      turn_count: @turn_count,
      before: if @before.is_empty() { none } else { @table(@before, @factor, starts, bottom).0 },
      after: if has_after { after } else { none },
    }

    // Without this, the step below takes a long search.
    prove every row in 0..8 { sweep.destinations[row] == sources[end_rows[row]] }
    prove every position, qubit in layout.qubit_at {
      @changes(qubit) or not sweep.goes_across(position + 1)
    } by {
      if not @changes(qubit) {
        rows_keep_a_qubit(self, row_ones, selected, ends, end_rows, qubit)
        prove every row in 0..8 {
          is_set(sources[row], position + 1) == is_set(sweep.destinations[row], position + 1)
        }
      }
    }

    pattern = Pattern { mask, value: bits_of(selected, layout) }
    steps.push(Step { pattern, action: :sweep(Box.of(sweep)) })
  })
}

inline fn for_each_row(mask_of: fn(Size) -> Size) -> [Size; 8] {
  var masks: [Size; 8] = [0; 8]
  for row in 0..8 { masks[row] = mask_of(row) }
  masks
}

// Joins the masks that the bits of `number` pick.
inline fn pick<n>(masks: [Size; n], number: Size) -> Size {
  var picked: Size = 0
  for bit in 0..n {
    picked |= if ((number >> bit) & 1) == 1 { masks[bit] } else { 0 }
  }

  picked
}

// Row r has the masks that the bits of r pick.
inline fn unions(first: Size, second: Size, third: Size) -> [Size; 8] {
  claim are_unions(result, first, second, third)

  both = first | second
  [0, first, second, both, third, first | third, second | third, both | third]
}

inline fn Draft.rows_of(self, ones: [Qubits; 8]) -> [Size; 8] {
  claim every row in 0..8 { @is_row_for(result[row], ones[row]) }

  for_each_row(row => @row_of(ones[row]))
}

inline fn Draft.row_of(self, ones: Qubits) -> Size {
  claim @is_row_for(result, ones)

  var row: Size = 0
  for bit in 0..register_count { row += Int((ones & @registers[bit]) != 0) << bit }
  row
}

// `starts` has the qubits that are 1 in each row. Returns the factor that the effects give each
// amplitude, and the qubits that are 1 in each row afterward.
fn Draft.table(
  self,
  effects: [Effect],
  factor: Complex,
  starts: [Qubits; 8],
  bottom: [Qubits; 2],
) -> ([Row; 8], [Qubits; 8]) {
  claim only_flips(effects, starts, result.1)

  var table = [[0.0; 8]; 8]
  (first_factors, ends) = follow(effects, factor, starts)
  for at in 0..4 {
    factors = if at == 0 or (@named & @bottom) == 0 {
      first_factors
    } else {
      follow(effects, factor, for_each_row(row => starts[row] | pick(bottom, at))).0
    }

    for row in 0..8 {
      (table[row][2 * at], table[row][2 * at + 1]) = (factors[row].re, factors[row].im)
    }
  }

  (table, ends)
}

// Follows eight amplitudes through the effects, side by side.
fn follow(effects: [Effect], factor: Complex, starts: [Qubits; 8]) -> ([Complex; 8], [Qubits; 8]) {
  claim only_flips(effects, starts, result.1)

  var factors = [factor; 8], ones = starts
  for effect in effects {
    invariant only_flips(effects, starts, ones)

    match effect {
      :phase(phase) => {
        for row in 0..8 { factors[row] = factors[row] * phase.factor_at(ones[row]) }
      }
      :flip(target, controls) => {
        for row in 0..8 {
          ones[row] ^= if (ones[row] & controls) == controls { target } else { 0 }
        }
      }
    }
  }

  (factors, ones)
}
