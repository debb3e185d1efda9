// Gathers pieces for one sweep, and works out its tables.
//
// The pieces may read a few *selectors*, which are qubits that are neither in registers nor in
// lanes. Each value of those gets a step of its own.
import ../circuit/complex { Complex, one }
import ../planning/layout { Layout }
import ../planning/planner { Qubits }
import ./bits { each_bit, each_subset }
import ./kernels { Pattern }
import ./pieces { Phase }
import ./steps { Step, bits_of, lane_qubits }
import ./sweeps { Row, Sweep, Turn, register_count }

// Each selector doubles the tables to work out, and can halve the runs that a step reads.
const most_selectors = 3

// What follows the turns.
type Ending = phase(Phase) | flip(Qubits, Qubits)

pub type Draft {
  lanes: Qubits,
  pub readonly in_registers: Qubits = 0,
  // All of the qubits that the pieces name.
  pub readonly named: Qubits = 0,
  // The turned qubits come first.
  registers: List<Qubits> = [],
  turns: [Turn; register_count] = [Turn { up: 0.0, down: 0.0 }; register_count],
  turn_count: Size = 0,
  factor: Complex = one,
  before: List<Phase> = [],
  endings: List<Ending> = [],
}

pub fn Draft.new(layout: Layout) -> Draft { Draft { lanes: lane_qubits(layout) } }

pub fn Draft.is_full(self) -> Bool { @registers.size == register_count }

// Whether there's room for a piece that changes `target`, and for phases or controls on `others`.
pub fn Draft.fits(self, target: Qubits, others: Qubits) -> Bool {
  in_registers = @in_registers | target
  in_registers.count_ones() <= register_count
    and ((@named | others) & ~(in_registers | @lanes)).count_ones() <= most_selectors
}

pub fn Draft.is_like(self, turn: Turn) -> Bool { turn.is_imaginary == @turns[0].is_imaginary }

// Whether the sweep has to multiply after its turns in any case, so that more phases are free.
pub fn Draft.ends_with_table(self) -> Bool {
  @endings.any(ending => ending is :phase(_)) or (@before.is_empty() and @factor != one)
}

pub fn Draft.add_before(edit self, phase: Phase) {
  @named |= phase.qubits()
  @before.push(phase)
}

pub fn Draft.add_turn(edit self, target: Qubits, turn: Turn, factor: Complex) {
  require @turn_count == @registers.size < register_count, @turn_count == 0 or @is_like(turn)

  @hold(target)
  @turns[@turn_count] = turn
  @turn_count += 1
  @factor = @factor * factor
}

pub fn Draft.add_after(edit self, phase: Phase) {
  @named |= phase.qubits()
  @endings.push(:phase(phase))
}

pub fn Draft.add_flip(edit self, target: Qubits, controls: Qubits) {
  @hold(target)
  @named |= controls
  @endings.push(:flip(target, controls))
}

fn Draft.hold(edit self, qubit: Qubits) {
  if (@in_registers & qubit) == 0 { @registers.push(qubit) }
  @in_registers |= qubit
  @named |= qubit
}

// Fills any spare registers from these qubits, lowest position first.
pub fn Draft.pad(edit self, layout: Layout, qubits: Qubits) {
  if @is_full() { return }
  each_bit(bits_of(qubits & ~(@lanes | @in_registers), layout), bit => {
    if not @is_full() { @hold(1 << layout.qubit_at[bit - 1]) }
  })
}

pub fn Draft.each_step(self, layout: Layout, use: fn(take Step)) {
  require @is_full()

  var row_ones: [Qubits; 8] = [0; 8], sources: [Size; 8] = [0; 8]
  for bit, qubit in @registers {
    offset = bits_of(qubit, layout)
    for row in 0..1 << bit {
      row_ones[row + (1 << bit)] = row_ones[row] | qubit
      sources[row + (1 << bit)] = sources[row] | offset
    }
  }

  (first_lane, second_lane) = (Qubits(1 << layout.qubit_at[0]), Qubits(1 << layout.qubit_at[1]))
  lane_ones = [0, first_lane, second_lane, @lanes]
  mask = bits_of(@named & ~@lanes, layout)
  has_after = @ends_with_table()
  each_subset(@named & ~(@in_registers | @lanes), selected => {
    var destinations: [Size; 8] = [0; 8]
    for row in 0..8 {
      destinations[row] = sources[@row_of(@flipped(row_ones[row] | selected))]
    }

    if @turn_count == 0 and not has_after and destinations == sources { return }
    before = if @before.is_empty() {
      none
    } else {
      some(@table(selected, row_ones, lane_ones, ones => @factor_before(ones)))
    }

    after = if not has_after {
      none
    } else {
      some(@table(selected, row_ones, lane_ones, ones => @factor_after(ones)))
    }

    sweep = Sweep { sources, destinations, turns: @turns, turn_count: @turn_count, before, after }
    pattern = Pattern { mask, value: bits_of(selected, layout) }
    use(Step { pattern, action: :sweep(Box.of(sweep)) })
  })
}

fn Draft.row_of(self, ones: Qubits) -> Size {
  var row: Size = 0
  for bit, qubit in @registers { row += Int((ones & qubit) != 0) << bit }
  row
}

inline fn Draft.table(
  self,
  selected: Qubits,
  row_ones: [Qubits; 8],
  lane_ones: [Qubits; 4],
  factor_at: fn(Qubits) -> Complex,
) -> [Row; 8] {
  var table = [[0.0; 8]; 8]
  for row in 0..8 {
    var factor = one
    for lane in 0..4 {
      if lane == 0 or (@named & @lanes) != 0 {
        factor = factor_at(selected | row_ones[row] | lane_ones[lane])
      }

      (table[row][2 * lane], table[row][2 * lane + 1]) = (factor.re, factor.im)
    }
  }

  table
}

// These three follow the amplitudes in which just the qubits in `ones` are 1.
fn Draft.factor_before(self, ones: Qubits) -> Complex {
  var factor = @factor
  for phase in @before { factor = factor * phase.factor_at(ones) }
  factor
}

fn Draft.factor_after(self, start: Qubits) -> Complex {
  var factor = if @before.is_empty() { @factor } else { one }, ones = start
  for ending in @endings {
    match ending {
      :phase(phase) => factor = factor * phase.factor_at(ones)
      :flip(target, controls) => ones = flip(ones, target, controls)
    }
  }

  factor
}

fn Draft.flipped(self, start: Qubits) -> Qubits {
  var ones = start
  for ending in @endings {
    if ending is :flip(target, controls) { ones = flip(ones, target, controls) }
  }

  ones
}

fn flip(ones: Qubits, target: Qubits, controls: Qubits) -> Qubits {
  ones ^ (target * Int((ones & controls) == controls))
}
