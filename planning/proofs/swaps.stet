// Why a stage's swaps come to an end, and why they can be made at once.
part of planner

spec fn soonest_are_low(layout: Layout, next_uses: [Size], low_count: Int) -> Bool {
  every high in low_count..layout.qubit_count() {
    every low in 0..low_count {
      next_uses[layout.qubit_at[low]] <= next_uses[layout.qubit_at[high]]
    }
  }
}

// Each swap makes this total smaller for the low positions, so swapping comes to an end.
spec fn total_due(layout: Layout, next_uses: [Size], count: Int) -> Int {
  claim result >= 0

  if count <= 0 or count > layout.qubit_count() or next_uses.size != layout.qubit_count() {
    return 0
  }

  total_due(layout, next_uses, count - 1) + next_uses[layout.qubit_at[count - 1]]
}

// This is why the swapping ends: the total falls when one low qubit gives way to a sooner one.
proof fn total_due_falls(before: Layout, after: Layout, next_uses: [Size], low: Size, count: Size) {
  require before.qubit_count() == after.qubit_count() == next_uses.size
  require count <= next_uses.size, low < next_uses.size
  require every at in 0..count { at == low or after.qubit_at[at] == before.qubit_at[at] }
  require next_uses[after.qubit_at[low]] < next_uses[before.qubit_at[low]]
  claim total_due(after, next_uses, count) + Int(low < count) <= total_due(before, next_uses, count)

  if count > 0 { total_due_falls(before, after, next_uses, low, count - 1) }
}

// Each swap's two qubits have traded places, and no other has moved.
spec fn are_traded(before: [Size], swaps: [Swap], after: [Size]) -> Bool {
  before.size == after.size
    and are_disjoint(swaps)
    and every pair in swaps {
      pair.high < before.size
        and after[pair.low] == before[pair.high]
        and after[pair.high] == before[pair.low]
    }
    and every position in 0..before.size {
      after[position] == before[position] or any pair in swaps { pair.has(position) }
    }
}

// Making disjoint swaps one at a time is the same as making them at once.
proof fn swaps_are_trades(before: [Size], swaps: [Swap]) {
  require are_disjoint(swaps), every pair in swaps { pair.high < before.size }
  claim are_traded(before, swaps, swapped(before, swaps))

  if swaps.size > 0 { swaps_are_trades(before, swaps[..swaps.size - 1]) }
}

proof fn trades_are_swaps(before: [Size], swaps: [Swap], after: [Size]) {
  require are_traded(before, swaps, after)
  claim after == swapped(before, swaps)

  swaps_are_trades(before, swaps)
}
