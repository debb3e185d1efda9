// Simulates a quantum state, and reorders it so that upcoming operations work on nearby values.
// Qubit q is bit q of an amplitude's index. `qubits/gates` makes the operations.
//
//     var state = qubits.State.zero(20)
//     counts = state.run([gates.h(19), gates.cx(19, 0)])
//     chance = state.amplitude(0).norm_squared()

pub module

import math
import parallel
import ./circuit/complex
import ./circuit/limits { most_qubits }
import ./circuit/naming { are_valid }
import ./circuit/operation { check_all, named_by }
import ./circuit/request { check_norm, check_qubits, check_terms, least_forced_chance }
import ./engine/reordering/locator { Locator, place_in, places_are_original }
import ./engine/reordering/partners {
  bits_of_partner, displaced_by, is_pass, partner_of, partners_pair_up,
}
import ./engine/reordering/reorder { is_reordered, swap_positions }
import ./engine/rows { amplitude_in }
import ./engine/running/stages { Runner }
import ./engine/running/steps { need_of }
import ./planning/layout { Layout, source_of, swapped }
import ./planning/planner { Qubits }
import ./proofs/bit_facts { is_set, same_bits }
import ./reading/chances { chances_of_one, outcome_chances }
import ./reading/collapse { collapse }
import ./reading/outcomes { agrees, an_index_has_one_outcome, pattern_of }
import ./reading/products { Product, values_of }
import ./reading/shots { draw_shots, is_possible }
import ./reading/weights { weight_of }

// This file has the calls that plan and run a circuit. The other public calls are in state.stet and
// results.stet.
part state, results, batches, rules, proofs/places

pub type Complex = complex.Complex
pub type Matrix2 = operation.Matrix2
pub type Matrix4 = operation.Matrix4
pub type Gate = operation.Gate
pub type Operation = operation.Operation
pub type BadOperation = operation.BadOperation
pub type Mistake = operation.Mistake
pub type Pauli = request.Pauli
pub type Term = request.Term
pub type Refusal = request.Refusal
pub type Swap = layout.Swap
pub type Stage = planner.Stage
pub type LowCount = planner.LowCount

// Memory runs out long before this limit, as n qubits take 16 * 2^n bytes.
pub type QubitCount = Int where 0 <= it <= most_qubits

// The default for up to 19 qubits. A block then takes 512 KB, which suits a core's own cache.
pub const default_low_count = 15

// The default for a state of any size. Larger blocks, of up to 4 MB, need fewer passes over memory,
// but there have to be enough of them to keep every core busy.
pub fn low_count_for(qubit_count: Size) -> LowCount {
  (qubit_count - 4).clamp(default_low_count, 18)
}

// After k unitary operations on a state of norm 1, the Euclidean distance from a plain simulator's
// state is at most k times this.
pub const tolerance_per_operation = 1e-14

const bytes_per_amplitude = 16

// The length of a list that isn't a state of any number of qubits.
pub data BadLength { length: Size }

pub BadLength is Shown {
  fn text(self) -> Text { "a list of {@length} numbers isn't 2^n amplitudes" }
}

// What reordering cost. An amplitude counts once for each pass in which it changed places.
pub data Counts { passes: Size = 0, swaps: Size = 0, amplitudes_moved: Size = 0 }

pub fn Counts.bytes_moved(self) -> Int { @amplitudes_moved * bytes_per_amplitude }

pub fn Counts.plus(self, other: Counts) -> Counts {
  Counts {
    passes: @passes + other.passes,
    swaps: @swaps + other.swaps,
    amplitudes_moved: @amplitudes_moved + other.amplitudes_moved,
  }
}

pub data Outcome { amplitudes: List<Complex>, counts: Counts }

// Returns the state after the operations, in the original order. This copies the state twice, so
// for a large one, use a State.
pub fn simulate(
  amplitudes: [Complex],
  operations: [Operation],
  low_count: LowCount? = none,
) -> Outcome fails BadLength | BadOperation {
  var state = State.of(amplitudes)
  counts = state.run(operations, low_count)
  Outcome { amplitudes: state.amplitudes(), counts }
}

// Returns the stages that `State.apply` would go through from the original order. It needs no
// memory for a state. To count or replay their operations, use `operations_by_stage`.
pub fn plan(
  qubit_count: QubitCount,
  operations: [Operation],
  low_count: LowCount? = none,
  busy: [Int] = [],
) -> List<Stage> fails BadOperation | Refusal {
  claim succeeds == is_valid_batch(operations, busy, qubit_count)
  claim if succeeds {
    is_plan_for(
      result,
      operations,
      Layout.new(qubit_count).qubit_at,
      low_count else low_count_for(qubit_count),
      busy,
    )
  }

  check_and_plan(Layout.new(qubit_count), operations, low_count, busy).stages
}

// Returns the numbers of the operations that each stage runs, counted from 0 and in rising order.
// It leaves out those that an earlier stage ran, so it needs a plan's stages from the first on.
pub fn operations_by_stage(stages: [Stage]) -> List<List<Size>> {
  require every at, stage in stages {
    stage.start == if at == 0 { 0 } else { stages[at - 1].end }
  }

  planner.operations_by_stage(stages)
}

// Applies the operations, and leaves the state in the original order.
pub fn State.run(edit self, operations: [Operation], low_count: LowCount? = none) -> Counts
    fails BadOperation {
  claim succeeds == every one in operations { one.is_valid((old self).qubit_count()) }
  claim if fails { identical(self, old self) } else { @order.is_original() }
  claim if succeeds { adds_up_the_passes(result) }
  claim State.apply.calls.size == 1
  claim before State.apply(start, given, given_low, busy) {
    identical(start, old self)
      and identical(given, operations)
      and given_low == low_count
      and busy.is_empty()
  }

  // The amplitudes go home too, and not just the record of positions.
  claim if succeeds {
    last State.apply(reordered, _, _, _) returned _ and @is_restored_from(reordered)
  }

  applied = @apply(operations, low_count) catch Refusal(_) { panic("no qubits were listed") }
  applied.plus(@restore())
}

// Applies the operations, and leaves the qubits where the last ones needed them. For a circuit that
// comes in batches, that saves restoring the order after each. List the qubits that later batches
// will need as `busy`. Of the low qubits that this batch needs equally late, or never again, those
// are the last to be moved out.
pub fn State.apply(
  edit self,
  operations: [Operation],
  low_count: LowCount? = none,
  busy: [Int] = [],
) -> Counts fails BadOperation | Refusal {
  claim succeeds == is_valid_batch(operations, busy, (old self).qubit_count())
  claim if fails { identical(self, old self) }
  claim never uses swap_positions except [move_qubits]
  claim if succeeds {
    last plan_from returned stages
      and @has_followed(stages, old self, operations)
      and adds_up_the_passes(result)
  }

  // The planner gets the caller's arguments, and the engine gets each stage's list in turn.
  claim before plan_from(first, given, given_low, given_busy) {
    first == old @order
      and identical(given, operations)
      and given_low == (low_count else low_count_for((old self).qubit_count()))
      and given_busy == busy
  }

  claim before Runner.run_stage(_, _, given, numbers, _, _) {
    identical(given, operations) and are_planned_next(numbers)
  }

  planned = check_and_plan(@order, operations, low_count, busy)
  @follow(planned, operations)
}

// Puts the state back in the original order, in at most two passes.
pub fn State.restore(edit self) -> Counts {
  claim @order.is_original() and result.passes <= 2 and adds_up_the_passes(result)
  claim @is_restored_from(old self)

  spec start = @order.qubit_at
  [first, second] = @order.restore()
  @locator = Locator.new(@order)
  prove every index in 0..@parts.size / 2 { place_in(@order.qubit_at, index) == index } by {
    places_are_original(@order, index)
  }

  counts = make_pass(edit @parts, first, proof_only(start))
  counts.plus(make_pass(edit @parts, second, proof_only(swapped(start, first))))
}
