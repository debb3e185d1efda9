// Simulates a quantum state, and reorders it so that upcoming operations work on nearby values.
// Qubit q is bit q of an amplitude's index. `qubits/gates` makes the operations.
//
//     var state = qubits.State.zero(20)
//     counts = state.run([gates.h(19), gates.cx(19, 0)])
//     chance = state.amplitude(0).norm_squared()

pub module

import math
import parallel
import ./circuit/complex
import ./circuit/limits { most_qubits }
import ./circuit/naming { are_valid }
import ./circuit/operation { check_all, named_by }
import ./circuit/request { check_norm, check_qubits, check_terms, least_forced_chance }
import ./engine/reordering/locator { Locator, place_in, places_are_original }
import ./engine/reordering/partners {
  bits_of_partner, displaced_by, is_pass, partner_of, partners_pair_up,
}
import ./engine/reordering/reorder { is_reordered, swap_positions }
import ./engine/rows { amplitude_in }
import ./engine/running/stages { Runner }
import ./engine/running/steps { need_of }
import ./planning/layout { Layout, source_of, swapped }
import ./planning/planner { Qubits }
import ./proofs/bit_facts { is_set, same_bits }
import ./reading/chances { chances_of_one, outcome_chances }
import ./reading/collapse { collapse }
import ./reading/outcomes { agrees, an_index_has_one_outcome, pattern_of }
import ./reading/products { Product, values_of }
import ./reading/shots { draw_shots, is_possible }
import ./reading/weights { weight_of }

part results, rules, proofs/places

pub type Complex = complex.Complex
pub type Matrix2 = operation.Matrix2
pub type Matrix4 = operation.Matrix4
pub type Gate = operation.Gate
pub type Operation = operation.Operation
pub type BadOperation = operation.BadOperation
pub type Mistake = operation.Mistake
pub type Pauli = request.Pauli
pub type Term = request.Term
pub type Refusal = request.Refusal
pub type Swap = layout.Swap
pub type Stage = planner.Stage
pub type LowCount = planner.LowCount

// Memory runs out long before this limit, as n qubits take 16 * 2^n bytes.
pub type QubitCount = Int where 0 <= it <= most_qubits

// The default for up to 19 qubits. A block then takes 512 KB, which suits a core's own cache.
pub const default_low_count = 15

// The default for a state of any size. Larger blocks, of up to 4 MB, need fewer passes over memory,
// but there have to be enough of them to keep every core busy.
pub fn low_count_for(qubit_count: Size) -> LowCount {
  (qubit_count - 4).clamp(default_low_count, 18)
}

// After k unitary operations on a state of norm 1, the Euclidean distance from a plain simulator's
// state is at most k times this.
pub const tolerance_per_operation = 1e-14

const bytes_per_amplitude = 16
const parts_per_page = 512

// Filling or copying less than this isn't worth a thread.
const parts_per_thread = 1 << 18

// The length of a list that isn't a state of any number of qubits.
pub data BadLength { length: Size }

pub BadLength is Shown {
  fn text(self) -> Text { "a list of {@length} numbers isn't 2^n amplitudes" }
}

// What reordering cost. An amplitude counts once for each pass in which it changed places.
pub data Counts { passes: Size = 0, swaps: Size = 0, amplitudes_moved: Size = 0 }

pub fn Counts.bytes_moved(self) -> Int { @amplitudes_moved * bytes_per_amplitude }

pub fn Counts.plus(self, other: Counts) -> Counts {
  Counts {
    passes: @passes + other.passes,
    swaps: @swaps + other.swaps,
    amplitudes_moved: @amplitudes_moved + other.amplitudes_moved,
  }
}

pub data Outcome { amplitudes: List<Complex>, counts: Counts }

// Returns the state after the operations, in the original order. This copies the state twice, so
// for a large one, use a State.
pub fn simulate(
  amplitudes: [Complex],
  operations: [Operation],
  low_count: LowCount? = none,
) -> Outcome fails BadLength | BadOperation {
  var state = State.of(amplitudes)
  counts = state.run(operations, low_count)
  Outcome { amplitudes: state.amplitudes(), counts }
}

// Returns the stages that `State.apply` would go through from the original order. It needs no
// memory for a state. To count or replay their operations, use `operations_by_stage`.
pub fn plan(
  qubit_count: QubitCount,
  operations: [Operation],
  low_count: LowCount? = none,
  busy: [Int] = [],
) -> List<Stage> fails BadOperation | Refusal {
  claim succeeds
    == (are_valid(busy, qubit_count) and every one in operations { one.is_valid(qubit_count) })
  claim if succeeds {
    is_plan_for(
      result,
      operations,
      Layout.new(qubit_count).qubit_at,
      low_count else low_count_for(qubit_count),
      busy,
    )
  }

  check_all(operations, qubit_count)
  check_qubits(busy, qubit_count)
  var order = Layout.new(qubit_count)
  low = low_count else low_count_for(qubit_count)
  plan_from(edit order, operations, low, busy)
}

// Returns the numbers of the operations that each stage runs, counted from 0 and in rising order.
// It leaves out those that an earlier stage ran, so it needs a plan's stages from the first on.
pub fn operations_by_stage(stages: [Stage]) -> List<List<Size>> {
  require every at, stage in stages {
    stage.start == if at == 0 { 0 } else { stages[at - 1].end }
  }

  planner.operations_by_stage(stages)
}

fn plan_from(
  edit order: Layout,
  operations: [Operation],
  low_count: LowCount,
  busy: [Int],
) -> List<Stage> {
  proved require every one in operations { one.is_within(order.qubit_count()) }
  claim is_plan_for(result, operations, old order.qubit_at, low_count, busy)

  // A gate that isn't unitary is said to name every qubit, so that it keeps its place. With no high
  // qubits, every gate does.
  all: Qubits = (1 << order.qubit_count()) - 1
  has_high = order.qubit_count() > low_count
  named = operations.map(one => if has_high and one.gate.is_nearly_unitary() {
    named_by(one)
  } else {
    all
  })

  prove every at, one in operations {
    every qubit: Int { is_set(named[at], qubit) or not one.names(qubit) }
  }

  planner.plan(edit order, operations.map(need_of), named, low_count, busy)
}

// A state that's changed in place, and knows where each of its qubits is.
pub type State {
  parts: List<F64>,
  order: Layout,
  locator: Locator,
  // The qubits that may be 1. Gates skip the amplitudes in which any other is, since those are 0.
  in_use: Qubits,
}
  claim @order.qubit_count() <= most_qubits and @parts.size == 2 << @order.qubit_count()
  // The locator is never out of date.
  claim @locator.layout.qubit_at == @order.qubit_at
  // No qubit goes out of use.
  claim every pub method {
    every qubit: Int { is_set(@in_use, qubit) or not is_set(old @in_use, qubit) }
  }

fn State.in_order(take parts: List<F64>, qubit_count: Size, in_use: Qubits) -> State {
  proved require qubit_count <= most_qubits and parts.size == 2 << qubit_count

  order = Layout.new(qubit_count)
  State { parts, locator: Locator.new(order), order, in_use }
}

// The state in which every qubit is 0.
pub fn State.zero(qubit_count: QubitCount) -> State {
  claim result.qubit_count() == qubit_count and result.order.is_original()

  // So no qubit is in use yet.
  claim every at, part in result.parts {
    part == if at == 0 { 1.0 } else { 0.0 }
  }

  var parts = List.filled(2 << qubit_count, 0.0)

  // A new page of memory that's read before it's written costs two faults, so write to each first.
  if parts.size > parts_per_thread {
    parts.parallel_chunks(parts_per_thread, (_, edit chunk) => {
      for at in 0..chunk.size by parts_per_page { chunk[at] = 0.0 }
    })
  }

  parts[0] = 1.0
  State.in_order(parts, qubit_count, in_use: 0)
}

pub fn State.of(amplitudes: [Complex]) -> State fails BadLength {
  claim succeeds == amplitudes.size.is_power_of_two()
  claim if succeeds {
    result.order.is_original()
      and result.parts.size == 2 * amplitudes.size
      and every index, given in amplitudes {
        identical(amplitude_in(result.parts, index), (some(given.re), some(given.im)))
      }
  }

  claim if succeeds {
    every qubit in 0..result.qubit_count() { is_set(result.in_use, qubit) }
  }

  if not amplitudes.size.is_power_of_two() { fail BadLength { length: amplitudes.size } }
  State.from_parts(fill(2 * amplitudes.size, at => {
    if at % 2 == 0 { amplitudes[at / 2].re } else { amplitudes[at / 2].im }
  }))
}

// Takes each amplitude's real part followed by its imaginary part, with no copy.
pub fn State.from_parts(take parts: List<F64>) -> State fails BadLength {
  claim succeeds == (old parts.size >= 2 and (old parts).size.is_power_of_two())
  claim if succeeds {
    identical(result.parts, old parts) and result.order.is_original()
  }

  claim if succeeds {
    every qubit in 0..result.qubit_count() { is_set(result.in_use, qubit) }
  }

  if parts.size < 2 or not parts.size.is_power_of_two() { fail BadLength { length: parts.size } }
  qubit_count = (parts.size / 2).trailing_zeros()
  State.in_order(parts, qubit_count, in_use: (1 << qubit_count) - 1)
}

pub fn State.qubit_count(self) -> Size { @order.qubit_count() }

// Which bit of a stored amplitude's index this qubit is now.
pub fn State.position_of(self, qubit: Int) -> Size {
  require 0 <= qubit < @qubit_count()
  claim result < @qubit_count() and @order.qubit_at[result] == qubit

  @order.position_of[qubit]
}

// The real and imaginary parts as they're stored. After `apply`, that may not be the original
// order.
pub fn State.stored_parts(self) -> [F64] { @parts }

// `index` is in the original order, wherever the qubits are now.
pub inline fn State.amplitude(self, index: Int) -> Complex {
  require 0 <= index < @stored_parts().size / 2
  claim identical(@recorded(index), (some(result.re), some(result.im)))

  at = @locator.place_of(index)
  Complex { re: @parts[2 * at], im: @parts[2 * at + 1] }
}

// Returns a copy in the original order, wherever the qubits are now.
pub fn State.amplitudes(self) -> List<Complex> {
  claim result.size == 1 << @qubit_count()
  claim every index, found in result {
    identical(@recorded(index), (some(found.re), some(found.im)))
  }

  (parts, size) = (@stored_parts(), @parts.size / 2)
  if not @order.is_in_order() { return fill(size, index => @amplitude(index)) }
  prove every index in 0..size { place_in(@order.qubit_at, index) == index } by {
    places_are_original(@order, index)
  }

  fill(size, at => Complex { re: parts[2 * at], im: parts[2 * at + 1] })
}

inline fn fill<T>(size: Size, item: pure fn(Int) -> T) -> List<T> {
  if size > parts_per_thread { parallel.filled_by(size, item) } else { List.filled_by(size, item) }
}

// Applies the operations, and leaves the state in the original order.
pub fn State.run(edit self, operations: [Operation], low_count: LowCount? = none) -> Counts
    fails BadOperation {
  claim succeeds == every one in operations { one.is_valid((old self).qubit_count()) }
  claim if fails { identical(self, old self) } else { @order.is_original() }
  claim if succeeds { adds_up_the_passes(result) }
  claim State.apply.calls.size == 1
  claim before State.apply(start, given, given_low, busy) {
    identical(start, old self)
      and identical(given, operations)
      and given_low == low_count
      and busy.is_empty()
  }

  // The amplitudes go home too, and not just the record of positions.
  claim if succeeds {
    last State.apply(reordered, _, _, _) returned _ and @is_restored_from(reordered)
  }

  applied = @apply(operations, low_count) catch Refusal(_) { panic("no qubits were listed") }
  applied.plus(@restore())
}

// Applies the operations, and leaves the qubits where the last ones needed them. For a circuit that
// comes in batches, that saves restoring the order after each. List the qubits that later batches
// will need as `busy`. Of the low qubits that this batch needs equally late, or never again, those
// are the last to be moved out.
pub fn State.apply(
  edit self,
  operations: [Operation],
  low_count: LowCount? = none,
  busy: [Int] = [],
) -> Counts fails BadOperation | Refusal {
  claim succeeds
    == (are_valid(busy, (old self).qubit_count())
      and every one in operations { one.is_valid((old self).qubit_count()) })
  claim if fails { identical(self, old self) }
  claim if succeeds { adds_up_the_passes(result) }
  claim never uses swap_positions except [move_qubits]
  claim before plan_from(first, given, given_low, given_busy) {
    first == old @order
      and identical(given, operations)
      and given_low == (low_count else low_count_for((old self).qubit_count()))
      and given_busy == busy
  }

  // The engine gets each stage's list in turn.
  claim before Runner.run_stage(_, _, _, given, _, _) {
    last plan_from returned planned
      and planner.are_run_by(given, planned, Runner.run_stage.calls.size)
  }

  // The record of positions changes only by the planned swaps.
  claim if succeeds {
    last plan_from returned planned
      and @order.qubit_at == planner.order_after(old @order.qubit_at, planned)
  }

  // The engine has run each operation exactly once, and no phase is still put off.
  claim before Runner.run_stage(_, _, given, _, _, _) { identical(given, operations) }
  claim if succeeds { operations.is_empty() or has_run_all(operations.size) }

  // Each qubit that an operation can change comes into use.
  claim if succeeds {
    every one in operations {
      every qubit: Int { is_set(@in_use, qubit) or not one.needs(qubit) }
    }
  }

  check_all(operations, @qubit_count())
  check_qubits(busy, @qubit_count())
  low = low_count else low_count_for(@qubit_count())
  var counts = Counts {}, final_order = copy @order
  var runner = Runner.new(@in_use, @qubit_count(), low)
  stages = plan_from(edit final_order, operations, low, busy)
  lists = planner.operations_by_stage(stages)
  for at, numbers in lists {
    invariant @order.qubit_at == planner.order_after(old @order.qubit_at, stages[..at])
    invariant every number in 0..operations.size {
      runner.times_run(number) == planner.times_listed(lists[..at], number)
    }

    invariant @parts.size == old @parts.size
    invariant Runner.run_stage.calls.size == at
    invariant adds_up_the_passes(counts)
    invariant counts.passes > 0 or @locator.layout.qubit_at == @order.qubit_at
    invariant every qubit: Int { runner.has_in_use(qubit) or not is_set(@in_use, qubit) }
    invariant every number, one in operations {
      not planner.is_done(stages[..at], number)
        or every qubit: Int { runner.has_in_use(qubit) or not one.needs(qubit) }
    }

    invariant at < lists.size or runner.is_caught_up()
    invariant at == 0
      or last Runner.run_stage(left, _, _, _, _, _) returned _ and identical(left, runner)

    stage = stages[at]
    counts = counts.plus(move_qubits(edit @parts, edit @order, stage.swaps))

    // Each operation's qubits are low when it runs.
    holds(
      proof_only(
        every number in numbers {
          every high in low..@order.qubit_count() {
            not operations[number].needs(@order.qubit_at[high])
          }
        }
      )
    )
    runner.run_stage(edit @parts, operations, numbers, @order, is_last: at == stages.size - 1)
  }

  @in_use = runner.in_use
  if counts.passes > 0 { @locator = Locator.new(@order) }
  prove @locator.layout.qubit_at == @order.qubit_at by { cases counts.passes > 0 }
  counts
}

// Puts the state back in the original order, in at most two passes.
pub fn State.restore(edit self) -> Counts {
  claim @order.is_original() and result.passes <= 2 and adds_up_the_passes(result)
  claim @is_restored_from(old self)

  spec start = @order.qubit_at
  [first, second] = @order.restore()
  @locator = Locator.new(@order)
  prove every index in 0..@parts.size / 2 { place_in(@order.qubit_at, index) == index } by {
    places_are_original(@order, index)
  }

  counts = make_pass(edit @parts, first, proof_only(start))
  counts.plus(make_pass(edit @parts, second, proof_only(swapped(start, first))))
}

// Makes the swaps in both the amplitudes and the record of positions.
fn move_qubits(edit parts: [F64], edit order: Layout, swaps: [Swap]) -> Counts {
  proved require order.qubit_count() <= most_qubits and parts.size == 2 << order.qubit_count()
  claim order.qubit_at == swapped(old order.qubit_at, swaps)
  claim is_same_state(parts, order.qubit_at, old parts, old order.qubit_at)

  counts = make_pass(edit parts, swaps, proof_only(order.qubit_at))
  order.swap_all(swaps)
  counts
}

// `order` has the qubit in each position before the pass.
fn make_pass(edit parts: [F64], swaps: [Swap], order: ProofOnly<List<Size>>) -> Counts {
  proved require order.size <= most_qubits and parts.size == 2 << order.size
  claim is_same_state(parts, swapped(order, swaps), old parts, order)
  claim result.passes == swap_positions.calls.size == min(swaps.size, 1)
    and result.swaps == swaps.size
  claim result.amplitudes_moved == displaced_by(swaps, parts.size / 2)

  if swaps.is_empty() { return Counts {} }
  amplitudes_moved = swap_positions(edit parts, swaps)
  proof a_pass_keeps_the_state(old parts, parts, order, swaps)
  Counts { passes: 1, swaps: swaps.size, amplitudes_moved }
}
