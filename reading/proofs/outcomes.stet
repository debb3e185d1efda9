// Why a pattern picks just the amplitudes that agree with its outcome.
part of outcomes

proof fn masking_tests_agreement(
  index: Size,
  listed: [Int],
  outcome: Int,
  mask: Size,
  value: Size,
) {
  require are_valid(listed, most_qubits)
  require every bit: Int { is_set(mask, bit) == listed.has(bit) }
  require every bit: Int { is_set(mask, bit) or not is_set(value, bit) }
  require agrees(value, listed, outcome)
  claim ((index & mask) == value) == agrees(index, listed, outcome)

  prove every bit in listed { is_set(index & mask, bit) == is_set(index, bit) }

  if agrees(index, listed, outcome) { same_bits(index & mask, value) }
}

pub proof fn an_index_has_one_outcome(index: Int, listed: [Int], first: Int, second: Int) {
  require listed.size <= most_qubits, 0 <= first < 1 << listed.size, 0 <= second < 1 << listed.size

  about agrees(index, listed, first), agrees(index, listed, second)
  claim if agrees(index, listed, first) and agrees(index, listed, second) { first == second }

  bits_are_below(first, listed.size)   // It has no bit beyond the listed ones.
  bits_are_below(second, listed.size)  // Nor has this, so they have the same bits.
}
