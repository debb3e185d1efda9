// Runs many phases in one sweep. The positions are cut into *zones* of seven, and a *fan* has a
// table of factors for each zone. So it can hold all of the phases that lie in one zone each, or
// all of those that share one qubit, its *pivot*, if there's a fan for each of that qubit's values.
import ../../circuit/complex { Complex, one }
import ../../planning/layout { Layout }
import ../../planning/planner { Qubits }
import ../bits { each_subset }
import ./kernels { Pattern, Spread }
import ./pieces { Phase }
import ../rows { load, store }
import ./steps { Step, add_scale, adds_only_phases, bits_of, bottom_qubits }

const zone_positions = 7
const zone_size = 1 << zone_positions

// Fewer phases are quicker to run one by one.
const least_in_fan = 3

pub type Fan { tables: List<[Complex; zone_size]> } where tables.size > 0

// Only this and `Draft.add_steps` add to `phases_run`, so a phase that reaches neither isn't in it.
pub fn add_phase_steps(
  edit steps: List<Step>,
  edit phases_run: ProofOnly<List<Phase>>,
  take phases: List<Phase>,
  layout: Layout,
) {
  claim adds_only_phases(steps, old steps)
  claim identical(phases_run, old phases_run + old phases)

  phases_run = proof_only(phases_run + phases)
  while phases.first() is some(lead) {
    decreases phases.size

    // A pivot picks whole rows, so it can't be in a bottom position.
    choices = [lead.first, lead.second, 0].map(qubit => Qubits(qubit & ~bottom_qubits(layout)))
    pivot = choices
        .filter(qubit => fits(lead, qubit, layout))
        .max_by(qubit => phases.count(phase => fits(phase, qubit, layout)))
      else panic("a phase has a qubit above the bottom, or lies in the first zone")

    taken = phases.filter(phase => fits(phase, pivot, layout))
    phases.retain(phase => not fits(phase, pivot, layout))
    if taken.size >= least_in_fan {
      each_subset(pivot, ones => add_fan(edit steps, taken, pivot, ones, layout))
    } else {
      for phase in taken { add_singly(edit steps, phase, layout) }
    }
  }
}

fn fits(phase: Phase, pivot: Qubits, layout: Layout) -> Bool {
  if pivot != 0 { return (phase.qubits() & pivot) != 0 }
  phase.second == 0 or zone_of(phase.first, layout) == zone_of(phase.second, layout)
}

fn zone_of(qubit: Qubits, layout: Layout) -> Size {
  layout.position_of[qubit.trailing_zeros()] / zone_positions
}

fn add_singly(edit steps: List<Step>, phase: Phase, layout: Layout) {
  claim adds_only_phases(steps, old steps)

  mask = bits_of(phase.qubits(), layout)
  each_subset(phase.qubits(), ones => {
    add_scale(edit steps, Pattern { mask, value: bits_of(ones, layout) }, phase.factor_at(ones))
  })
}

// `pivot_ones` is the pivot if this is the fan for its value 1, and is otherwise empty.
fn add_fan(
  edit steps: List<Step>,
  phases: [Phase],
  pivot: Qubits,
  pivot_ones: Qubits,
  layout: Layout,
) {
  claim adds_only_phases(steps, old steps)

  var tables = List.filled(layout.qubit_count().ceil_div(zone_positions), [one; zone_size])
  var is_needed = false
  for phase in phases {
    others = phase.qubits() & ~pivot
    zone = if others == 0 { 0 } else { zone_of(others, layout) }
    mask = bits_of(others, layout) >> (1 + zone * zone_positions)
    each_subset(others, ones => {
      factor = phase.factor_at(ones | pivot_ones)
      if factor == one { return }
      is_needed = true
      value = bits_of(ones, layout) >> (1 + zone * zone_positions)
      each_subset(zone_size - 1 - mask, free => {
        tables[zone][free | value] = tables[zone][free | value] * factor
      })
    })
  }

  if not is_needed { return }
  pattern = Pattern { mask: bits_of(pivot, layout), value: bits_of(pivot_ones, layout) }
  steps.push(Step { pattern, action: :fan(Fan { tables }) })
}

// `start` is the index of the block's first part in the whole state.
pub simd fn run_fan(edit block: [F64], start: Size, pattern: Pattern, fan: Fan) {
  var lowest = [Spread.of_row([0.0; 8]); zone_size / 4]
  for row in 0..zone_size / 4 {
    var parts = [0.0; 8]
    for at in 0..4 {
      factor = fan.tables[0][4 * row + at]
      (parts[2 * at], parts[2 * at + 1]) = (factor.re, factor.im)
    }

    lowest[row] = Spread.of_row(parts)
  }

  (free, in_zone) = (pattern.free_rows(block), 2 * zone_size - 1)
  each_subset(free & ~in_zone, outer => {
    base = outer | (pattern.value & ~in_zone)
    var factor = one, index: Size = (start + base) / 2
    for table in fan.tables[1..] {
      index /= zone_size
      factor = factor * table[index % zone_size]
    }

    higher = Spread.of<8>(factor)
    edit zone = block[base..base + 2 * zone_size]
    each_subset(free & in_zone, inner => {
      at = inner | (pattern.value & in_zone)
      store(edit zone, at, higher.times(lowest[at / 8].times(load<8>(zone, at))))
    })
  })
}
