// Decides which qubits to move, and when. It sees only which qubits each operation needs and names.
import ../proofs/bit_facts { is_set, no_shared_bit }
import ./layout { Layout, Swap, are_disjoint, swapped }

part rules, proofs/early, proofs/swaps

// How many positions count as low. An operation can need two of them at once.
pub type LowCount = Int where it >= 2

// The qubits that have to be in low positions for one operation to run.
pub type Need = nothing | one(Int) | two(Int, Int)

pub fn Need.has(self, qubit: Int) -> Bool {
  match self {
    :nothing => false
    :one(target) => qubit == target
    :two(first, second) => qubit == first or qubit == second
  }
}

// A set of qubits, in which qubit q is the bit `1 << q`.
pub type Qubits = Size

fn Need.qubits(self) -> Qubits {
  claim every qubit: Int { is_set(result, qubit) == @has(qubit) }

  match self {
    :nothing => 0
    :one(target) => 1 << target
    :two(first, second) => (1 << first) | (1 << second)
  }
}

// Make the swaps, all in one pass. Then run the operations in `start..end`, except those that an
// earlier stage ran, and then those in `early`, which come after `end`. The first swap moves out
// the low qubit that's needed latest, the second the next latest, and so on.
pub data Stage { swaps: List<Swap>, start: Size, end: Size, early: List<Size> = [] }

// How far past a stage's end to look for operations to run early, so that planning takes linear
// time.
const early_window = 4096

// Divides the operations into stages, and leaves the layout as it will be after the last. `named`
// has each operation's targets and controls. The `busy` qubits are likely to be needed after these
// operations, so of the low qubits that are needed equally late, they're the last to be moved out.
pub fn plan(
  edit layout: Layout,
  take needs: List<Need>,
  named: [Qubits],
  low_count: LowCount,
  busy: [Int],
) -> List<Stage> {
  require named.size == needs.size
  claim layout.qubit_count() == (old layout).qubit_count()
  claim layout.qubit_at == order_after(old layout.qubit_at, result)
  claim covers(result, named.size)
  claim repeats_none(result, named.size)
  claim runs_on_low(result, old layout.qubit_at, old needs, low_count)
  claim passes_safely(result, old needs, named)
  claim moves_out_latest(result, old layout.qubit_at, old needs, low_count, busy)
  claim brings_in_only_needed(result, old layout.qubit_at, old needs)
  claim terminates

  var stages = List<Stage>(), start: Size = 0, has_run = List.filled(needs.size, false)
  var next_uses: List<Size> = List.filled(layout.qubit_count(), 0)
  while start < needs.size {
    // The operations that have been crossed off are exactly those that ran early.
    invariant every at in 0..needs.size { is_done(stages, at) == (at < start or has_run[at]) }
    invariant every at, need in needs {
      need == if has_run[at] { :nothing } else { (old needs)[at] }
    }

    // The stages so far keep each of the promises.
    invariant layout.qubit_at == order_after(old layout.qubit_at, stages)
    invariant start == needs.size or not has_run[start]
    invariant covers(stages, start) and repeats_none(stages, named.size)
    invariant runs_on_low(stages, old layout.qubit_at, old needs, low_count)
    invariant passes_safely(stages, old needs, named)

    // This one needs the crossing off above.
    invariant moves_out_latest(stages, old layout.qubit_at, old needs, low_count, busy)
    decreases needs.size - start

    var stage = plan_stage(edit layout, edit next_uses, needs, start, low_count, busy)
    prove next_uses == next_uses_after(stages, old needs, next_uses.size)
    stage.early = find_early(needs, named, has_run, stage.end, low_qubits(layout, low_count))
    cross_off(edit needs, edit has_run, stage.early)
    start = stage.end
    stages.push(stage)
  }

  stages
}

fn cross_off(edit needs: [Need], edit has_run: [Bool], early: [Size]) {
  claim every at, need in needs {
    need == if early.has(at) { :nothing } else { (old needs)[at] }
  }

  claim every at in 0..has_run.size { has_run[at] == (early.has(at) or (old has_run)[at]) }

  for at in early {
    needs[at] = :nothing
    has_run[at] = true
  }
}

fn low_qubits(layout: Layout, low_count: LowCount) -> Qubits {
  claim every position, qubit in layout.qubit_at { is_set(result, qubit) == (position < low_count) }

  var low: Qubits = 0
  for qubit in layout.qubit_at.first_items(low_count) { low |= 1 << qubit }

  low
}

// Looks from `end` on for operations that need only low qubits, and can pass all of those that have
// to wait. Two operations can change places if neither needs a qubit that the other names.
//
// It doesn't return every such operation. The search stops at the end of `early_window`, or as soon
// as the operations that wait have named every low qubit.
fn find_early(
  needs: [Need],
  named: [Qubits],
  has_run: [Bool],
  end: Size,
  low: Qubits,
) -> List<Size> {
  proved require needs.size == named.size == has_run.size
  claim is_rising(result) and every at in result { end <= at < min(needs.size, end + early_window) }
  claim may_run_early(result, needs, named, has_run, end, low)

  var early = List<Size>(), free_to_need: Qubits = low, needed_first: Qubits = 0
  for at in end..min(needs.size, end + early_window) {
    invariant is_rising(early) and every number in early { end <= number < at }
    invariant every qubit: Int { is_set(low, qubit) or not is_set(free_to_need, qubit) }

    // The two sets account for every operation that has to wait.
    invariant every waiting in end..at {
      has_run[waiting] or early.has(waiting) or every qubit: Int {
        not (is_set(named[waiting], qubit) and is_set(free_to_need, qubit))
          and (is_set(needed_first, qubit) or not needs[waiting].has(qubit))
      }
    }

    // Once this set is empty, only operations that need no qubit could pass. They're left for a
    // later stage, which needs no swap for them.
    if free_to_need == 0 { break }
    if has_run[at] { continue }
    needed = needs[at].qubits()
    if (needed & ~free_to_need) == 0 and (named[at] & needed_first) == 0 {
      proof no_shared_bit(needed, ~free_to_need)
      proof no_shared_bit(named[at], needed_first)
      early.push(at)
    } else {
      free_to_need &= ~named[at]
      needed_first |= needed
    }
  }

  early
}

// Returns the numbers of the operations that each stage runs, in the order that it runs them.
pub fn operations_by_stage(stages: [Stage]) -> List<List<Size>> {
  spec count = stages.last()?.end else 0
  spec is_plan = covers(stages, count) and repeats_none(stages, count)
  claim result.size == stages.size
  claim if is_plan {
    every at, numbers in result { are_run_by(numbers, stages, at) }
  }

  // Each operation runs exactly once.
  claim if is_plan {
    every number in 0..count { times_listed(result, number) == 1 }
  }

  var lists = List<List<Size>>(), has_run = List.filled(stages.last()?.end else 0, false)
  lists.reserve(stages.size)
  for at, stage in stages {
    invariant lists.size == at and has_run.size == count
    invariant if is_plan { have_been_listed(lists, has_run, stages) }

    numbers = operations_of(stage, has_run)

    // If these are only a plan's first stages, an early operation can be beyond all their ranges.
    for number in stage.early {
      if number < has_run.size { has_run[number] = true }
    }

    proof if is_plan {
      prove every number in 0..count {
        is_done(stages[..at + 1], number) == (has_run[number] or number < stage.end)
      }

      prove are_run_by(numbers, stages, at)
      prove every number in 0..count {
        numbers.count(other => other == number) == Int(numbers.has(number))
      }
    }

    lists.push(numbers)
  }

  lists
}

fn operations_of(stage: Stage, has_run: [Bool]) -> List<Size> {
  claim every number: Size {
    result.has(number)
      == (stage.early.has(number)
        or (stage.start <= number < stage.end and has_run.get(number) == false))
  }

  claim if is_rising(stage.early) and every number in stage.early { stage.end <= number } {
    is_rising(result)
  }

  var numbers = List<Size>()
  numbers.reserve(stage.end - stage.start + stage.early.size)
  for at in stage.start..stage.end {
    if not has_run[at] { numbers.push(at) }
  }

  numbers.extend(stage.early)
  numbers
}

// No qubit is needed between `start` and its entry in `next_uses`.
spec fn skips_no_use(next_uses: [Size], needs: [Need], start: Int) -> Bool {
  every qubit, next_use in next_uses {
    next_use <= needs.size and every at, need in needs {
      if start <= at < next_use { not need.has(qubit) }
    }
  }
}

fn plan_stage(
  edit layout: Layout,
  edit next_uses: [Size],
  needs: [Need],
  start: Size,
  low_count: LowCount,
  busy: [Int],
) -> Stage {
  proved require start < needs.size and next_uses.size == layout.qubit_count()
  proved require skips_no_use(next_uses, needs, start)
  claim layout.qubit_count() == (old layout).qubit_count()
  claim result.start == start < result.end <= needs.size
  claim skips_no_use(next_uses, needs, result.end)
  claim skips_no_use(next_uses, needs, start)
  claim every qubit, at in next_uses { start <= at and (at == needs.size or needs[at].has(qubit)) }
  claim are_disjoint(result.swaps) and layout.qubit_at == swapped(old layout.qubit_at, result.swaps)
  claim latest_make_way(old layout.qubit_at, result.swaps, next_uses, low_count, busy)

  // No operation of the stage needs a qubit that was moved out or left out.
  claim every high in low_count..layout.qubit_count() {
    every at in start..result.end { not needs[at].has(layout.qubit_at[high]) }
  }

  // The range ends only at an operation that does.
  claim result.end == needs.size or not needs[result.end].is_low(layout.qubit_at, low_count)

  // By the time that any such qubit is needed, each of the low ones has been.
  claim every high in low_count..layout.qubit_count() {
    every low in 0..low_count {
      every at in start..needs.size {
        if needs[at].has(layout.qubit_at[high]) {
          any earlier in start..at + 1 { needs[earlier].has(layout.qubit_at[low]) }
        }
      }
    }
  }

  look_ahead(edit next_uses, needs, start)
  swaps = choose_swaps(edit layout, next_uses, low_count, busy)
  var end: Size = needs.size
  for high in low_count..layout.qubit_count() { end = min(end, next_uses[layout.qubit_at[high]]) }

  Stage { swaps, start, end }
}

// Brings the qubits that are needed soonest into the low positions.
fn choose_swaps(
  edit layout: Layout,
  next_uses: [Size],
  low_count: LowCount,
  busy: [Int],
) -> List<Swap> {
  proved require next_uses.size == layout.qubit_count()
  claim are_disjoint(result) and layout.qubit_at == swapped(old layout.qubit_at, result)
  claim latest_make_way(old layout.qubit_at, result, next_uses, low_count, busy)
  claim soonest_are_low(layout, next_uses, low_count)

  spec order = layout.qubit_at
  var swaps = List<Swap>()
  while best_swap(layout, next_uses, low_count, busy) is some(pair) {
    invariant are_traded(order, swaps, layout.qubit_at)
    invariant latest_make_way(order, swaps, next_uses, low_count, busy)

    // A qubit that has moved is never the best one to move again.
    invariant every made in swaps {
      every low in 0..low_count {
        next_uses[layout.qubit_at[low]] <= next_uses[order[made.low]]
      }
    }

    invariant every made in swaps {
      every high in low_count..order.size {
        next_uses[order[made.high]] <= next_uses[layout.qubit_at[high]]
      }
    }

    decreases total_due(layout, next_uses, min(low_count, next_uses.size))

    prove every made in swaps { made.low != pair.low and made.high != pair.high }
    spec before = layout
    layout.swap(pair)
    proof total_due_falls(before, layout, next_uses, pair.low, low_count)
    swaps.push(pair)
  }

  pair_in_order(edit layout, edit swaps, proof_only(order), next_uses, low_count, busy)
  proof trades_are_swaps(order, swaps, layout.qubit_at)
  swaps
}

// Changes which incoming qubit takes which vacated position, so that the lowest pairs with the
// lowest. A pass takes twice as long if it swaps one of the lowest positions with one of the
// highest.
fn pair_in_order(
  edit layout: Layout,
  edit swaps: [Swap],
  order: ProofOnly<List<Size>>,
  next_uses: [Size],
  low_count: LowCount,
  busy: [Int],
) {
  proved require next_uses.size == layout.qubit_count()
  proved require are_traded(order, swaps, layout.qubit_at)
  proved require latest_make_way(order, swaps, next_uses, low_count, busy)
  proved require soonest_are_low(layout, next_uses, low_count)
  claim are_traded(order, swaps, layout.qubit_at)
  claim latest_make_way(order, swaps, next_uses, low_count, busy)
  claim soonest_are_low(layout, next_uses, low_count)

  by_low = swaps.sorted_indexes((left, right) => left.low < right.low)
  for rank, first in by_low {
    for second in by_low[rank + 1..] {
      invariant latest_make_way(order, swaps, next_uses, low_count, busy)
      invariant soonest_are_low(layout, next_uses, low_count)

      (lower, upper) = (swaps[first], swaps[second])
      if lower.high <= upper.high { continue }
      swaps[first] = Swap { low: lower.low, high: upper.high }
      swaps[second] = Swap { low: upper.low, high: lower.high }
      layout.swap(Swap { low: lower.low, high: upper.low })
      layout.swap(Swap { low: upper.high, high: lower.high })
    }
  }
}

// Advances each qubit's entry to the first operation from `start` on that needs it, or to
// `needs.size` if there's none. Entries never go back, so a whole plan takes linear time.
fn look_ahead(edit next_uses: [Size], needs: [Need], start: Size) {
  proved require start <= needs.size and skips_no_use(next_uses, needs, start)
  claim skips_no_use(next_uses, needs, start)
  claim every qubit, at in next_uses { start <= at and (at == needs.size or needs[at].has(qubit)) }

  for qubit in 0..next_uses.size {
    next_uses[qubit] = first_use(needs, max(start, next_uses[qubit]), qubit)
  }
}

fn first_use(needs: [Need], start: Size, qubit: Int) -> Size {
  proved require start <= needs.size
  claim start <= result <= needs.size and (result == needs.size or needs[result].has(qubit))
  claim every at in start..result { not needs[at].has(qubit) }

  for at in start..needs.size {
    if needs[at].has(qubit) { return at }
  }

  needs.size
}

// Returns the swap that brings in the high qubit that's needed soonest, in place of the low one
// that's needed latest. Returns none if the low qubits are already the ones needed soonest.
fn best_swap(layout: Layout, next_uses: [Size], low_count: LowCount, busy: [Int]) -> Swap? {
  proved require next_uses.size == layout.qubit_count()
  claim if result is some(pair) {
    pair.low < low_count <= pair.high < layout.qubit_count()
      and due(layout, next_uses, pair.high) < due(layout, next_uses, pair.low)
      and every low in 0..low_count {
        leaves_first(pair.low, low, layout.qubit_at, next_uses, busy)
      }
      and every high in low_count..layout.qubit_count() {
        due(layout, next_uses, pair.high) <= due(layout, next_uses, high)
      }
  } else {
    soonest_are_low(layout, next_uses, low_count)
  }

  if layout.qubit_count() <= low_count { return none }

  // A tie goes to a qubit that isn't busy, and then to the higher position, whose amplitudes move
  // in longer runs.
  var latest: Size = 0
  for low in 1..low_count {
    later_by = due(layout, next_uses, low) - due(layout, next_uses, latest)
    if later_by > 0 or (later_by == 0 and not is_busier(layout, busy, low, latest)) { latest = low }
  }

  var soonest: Size = low_count
  for high in low_count..layout.qubit_count() {
    if due(layout, next_uses, high) < due(layout, next_uses, soonest) { soonest = high }
  }

  if due(layout, next_uses, latest) <= due(layout, next_uses, soonest) { return none }
  Swap { low: latest, high: soonest }
}

fn is_busier(layout: Layout, busy: [Int], position: Int, other: Int) -> Bool {
  busy.has(layout.qubit_at[position]) and not busy.has(layout.qubit_at[other])
}

// When the qubit in this position is next needed.
fn due(layout: Layout, next_uses: [Size], position: Int) -> Size {
  require 0 <= position < layout.qubit_count() == next_uses.size

  next_uses[layout.qubit_at[position]]
}
