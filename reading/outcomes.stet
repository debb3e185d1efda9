// Goes between an index and the *outcome* that some of its bits spell. Bit k of an outcome is bit
// `listed[k]` of the index.
import ../engine/kernels { Pattern }

pub inline fn outcome_at(index: Size, listed: [Int]) -> Size {
  var outcome: Size = 0
  for at, bit in listed { outcome |= ((index >> bit) & 1) << at }
  outcome
}

// The lowest index that has this outcome.
pub fn first_with(outcome: Size, listed: [Int]) -> Size {
  var index: Size = 0
  for at, bit in listed { index |= ((outcome >> at) & 1) << bit }
  index
}

// Picks both parts of each amplitude that has this outcome in these positions.
pub fn pattern_of(outcome: Size, positions: [Int]) -> Pattern {
  all_ones = (1 << positions.size) - 1
  Pattern { mask: 2 * first_with(all_ones, positions), value: 2 * first_with(outcome, positions) }
}

expect outcome_at(0b10110, [4, 0, 1]) == 0b101
expect first_with(0b101, [4, 0, 1]) == 0b10010
