// The words in which the planner's claims say what a plan promises.
part of planner

// Each operation before `end` is in exactly one stage's range, in order, and no range is empty.
pub spec fn covers(stages: [Stage], end: Int) -> Bool {
  end == (if stages.is_empty() { 0 } else { stages[stages.size - 1].end })
    and every at, stage in stages {
      stage.start < stage.end <= end and stage.start == if at == 0 { 0 } else { stages[at - 1].end }
    }
}

// Whether an operation has run by the end of these stages.
pub spec fn is_done(stages: [Stage], number: Int) -> Bool {
  last = stages.last() else return false
  number < last.end
    or (any early in last.early { early == number })
    or is_done(stages[..stages.size - 1], number)
}

// The qubit in each position after these stages, if they start from `first`.
pub spec fn order_after(first: [Size], stages: [Stage]) -> [Size] {
  claim result.size == first.size

  last = stages.last() else return first
  swapped(order_after(first, stages[..stages.size - 1]), last.swaps)
}

pub spec fn is_rising(numbers: [Size]) -> Bool {
  every at, number in numbers {
    every earlier in 0..at { numbers[earlier] < number }
  }
}

// A stage's early operations come after its range, in order. No earlier stage has run those, or the
// first of its range.
pub spec fn repeats_none(stages: [Stage], count: Int) -> Bool {
  every at, stage in stages {
    not is_done(stages[..at], stage.start)
      and is_rising(stage.early)
      and every number in stage.early {
        stage.end <= number < count and not is_done(stages[..at], number)
      }
  }
}

pub spec fn times_listed(lists: [List<Size>], number: Int) -> Int {
  lists.sum(numbers => numbers.count(other => other == number))
}

// Whether these are just the operations that the stage at `at` runs, in order. It has at least one.
pub spec fn are_run_by(numbers: [Size], stages: [Stage], at: Int) -> Bool {
  count = stages.last()?.end else 0
  0 <= at < stages.size
    and numbers.has(stages[at].start)
    and is_rising(numbers)
    and every number in numbers { number < count }
    and every number in 0..count {
      numbers.has(number)
        == (is_done(stages[..at + 1], number) and not is_done(stages[..at], number))
    }
}

// No operation that a stage runs needs a qubit that its swaps leave in a high position.
pub spec fn runs_on_low(stages: [Stage], first: [Size], needs: [Need], low_count: Int) -> Bool {
  every at in 0..stages.size {
    every number, need in needs {
      if is_done(stages[..at + 1], number) and not is_done(stages[..at], number) {
        need.is_low(order_after(first, stages[..at + 1]), low_count)
      }
    }
  }
}

pub spec fn Need.is_low(self, order: [Size], low_count: Int) -> Bool {
  every position, qubit in order { position < low_count or not @has(qubit) }
}

// If an early operation passes one that hasn't run, neither needs a qubit that the other names.
pub spec fn passes_safely(stages: [Stage], needs: [Need], named: [Qubits]) -> Bool {
  needs.size == named.size and every at, stage in stages {
    every early in stage.early {
      early < needs.size and every passed in 0..early {
        is_done(stages[..at + 1], passed)
          or (needs[early].avoids(named[passed]) and needs[passed].avoids(named[early]))
      }
    }
  }
}

pub spec fn Need.avoids(self, qubits: Int) -> Bool {
  every qubit: Int { not (@has(qubit) and is_set(qubits, qubit)) }
}

// Each stage's swaps can be made at once, and move out the qubits that are needed latest, by
// exactly the operations that haven't run.
pub spec fn moves_out_latest(
  stages: [Stage],
  first: [Size],
  needs: [Need],
  low_count: Int,
  busy: [Int],
) -> Bool {
  every at, stage in stages {
    are_disjoint(stage.swaps)
      and latest_make_way(
        order_after(first, stages[..at]),
        stage.swaps,
        next_uses_after(stages[..at], needs, first.size),
        low_count,
        busy,
      )
  }
}

// Each qubit that a stage brings in is needed by some operation that hasn't run.
pub spec fn brings_in_only_needed(stages: [Stage], first: [Size], needs: [Need]) -> Bool {
  every at, stage in stages {
    every pair in stage.swaps {
      pair.high < first.size and any number, need in needs {
        need.has(order_after(first, stages[..at])[pair.high]) and not is_done(stages[..at], number)
      }
    }
  }
}

// For each qubit, the first operation that needs it and hasn't run, or else `needs.size`.
pub spec fn next_uses_after(stages: [Stage], needs: [Need], qubit_count: Size) -> [Int] {
  range_list(0, qubit_count).map(qubit => first_waiting(stages, needs, qubit, 0))
}

pub spec fn first_waiting(stages: [Stage], needs: [Need], qubit: Size, from: Int) -> Int {
  require 0 <= from <= needs.size
  decreases needs.size - from
  claim from <= result <= needs.size
  claim result == needs.size or (needs[result].has(qubit) and not is_done(stages, result))
  claim every number in from..result { is_done(stages, number) or not needs[number].has(qubit) }

  if from == needs.size or (needs[from].has(qubit) and not is_done(stages, from)) { return from }
  first_waiting(stages, needs, qubit, from + 1)
}

// `order` has the qubit in each position before the swaps, and `next_uses` says when each qubit is
// next needed. Each swap moves out the qubit that's needed latest, of the low ones that no earlier
// swap has moved. Every qubit that comes in is needed sooner than every one that goes out.
pub spec fn latest_make_way(
  order: [Size],
  swaps: [Swap],
  next_uses: [Int],
  low_count: Int,
  busy: [Int],
) -> Bool {
  every qubit in order { qubit < next_uses.size }
    and every pair in swaps { pair.low < low_count <= pair.high < order.size }
    and every at, pair in swaps {
      every low in 0..low_count {
        leaves_first(pair.low, low, order, next_uses, busy)
          or any earlier in 0..at { swaps[earlier].low == low }
      }
    }
    and every leaving in swaps {
      every coming in swaps {
        next_uses[order[coming.high]] < next_uses[order[leaving.low]]
      }
    }
}

// Whether the qubit in `position` is moved out no later than the one in `other`. The first to go is
// the one that's needed later, or else the one that isn't busy, or else the higher.
pub spec fn leaves_first(
  position: Int,
  other: Int,
  order: [Size],
  next_uses: [Int],
  busy: [Int],
) -> Bool {
  require 0 <= position < order.size, 0 <= other < order.size
  require order[position] < next_uses.size, order[other] < next_uses.size

  (leaving, staying) = (order[position], order[other])
  if next_uses[leaving] != next_uses[staying] { return next_uses[leaving] > next_uses[staying] }
  if busy.has(leaving) != busy.has(staying) { return busy.has(staying) }
  position >= other
}
