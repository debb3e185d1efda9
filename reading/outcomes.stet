// Goes between an index and the *outcome* that some of its bits spell. Bit k of an outcome is bit
// `listed[k]` of the index.
import ../circuit/limits { index_bits, most_qubits }
import ../circuit/naming { are_valid }
import ../engine/running/kernels { Pattern }
import ../proofs/bit_facts { bits_are_below, is_set, same_bits }

part proofs/outcomes

pub spec fn agrees(index: Int, listed: [Int], outcome: Int) -> Bool {
  every at, bit in listed { is_set(index, bit) == is_set(outcome, at) }
}

pub inline fn outcome_at(index: Size, listed: [Int]) -> Size {
  claim if are_valid(listed, index_bits) {
    agrees(index, listed, result) and result < 1 << listed.size
  }

  var outcome: Size = 0
  for at, bit in listed {
    invariant outcome < 1 << at and agrees(index, listed[..at], outcome)

    outcome |= ((index >> bit) & 1) << at
  }

  outcome
}

// The lowest index that has this outcome.
pub fn first_with(outcome: Size, listed: [Int]) -> Size {
  claim every bit: Int {
    is_set(result, bit) == any at, other in listed { other == bit and is_set(outcome, at) }
  }

  var index: Size = 0
  for at, bit in listed { index |= ((outcome >> at) & 1) << bit }
  index
}

// Picks both parts of each amplitude that has this outcome in these positions.
pub fn pattern_of(outcome: Size, positions: [Int]) -> Pattern {
  claim if are_valid(positions, most_qubits) {
    every at: Size { result.picks(at) == agrees(at / 2, positions, outcome) }
  }

  mask = first_with((1 << positions.size) - 1, positions)
  value = first_with(outcome, positions)
  pattern = Pattern { mask: 2 * mask, value: 2 * value }
  proof if are_valid(positions, most_qubits) {
    prove every at: Size { pattern.picks(at) == agrees(at / 2, positions, outcome) } by {
      masking_tests_agreement(at / 2, positions, outcome, mask, value)
    }
  }

  pattern
}

expect outcome_at(0b10110, [4, 0, 1]) == 0b101
expect first_with(0b101, [4, 0, 1]) == 0b10010
