// An index's partner has its bits in another order, so finding it commutes with the bit operators.
part of partners

pub spec fn are_in_range(swaps: [Swap]) -> Bool {
  every pair in swaps { pair.high < 56 }
}

pub proof fn bits_of_partner(index: Int, swaps: [Swap], bit: Int) {
  require 0 <= index < index_limit, are_in_range(swaps)
  decreases swaps.size
  claim is_set(partner_of(index, swaps), bit) == is_set(index, source_of(bit, swaps))

  unfold partner_of(index, swaps)
  if swaps.last() is some(pair) {
    bits_of_partner(index, swaps[..swaps.size - 1], bit)
    bits_of_partner(index, swaps[..swaps.size - 1], pair.low)
    bits_of_partner(index, swaps[..swaps.size - 1], pair.high)
  }
}

proof fn sources_of_a_pair(swaps: [Swap], at: Int) {
  require are_disjoint(swaps), 0 <= at < swaps.size
  claim source_of(swaps[at].low, swaps) == swaps[at].high
  claim source_of(swaps[at].high, swaps) == swaps[at].low

  if at < swaps.size - 1 { sources_of_a_pair(swaps[..swaps.size - 1], at) }
}

proof fn sources_pair_up(position: Int, swaps: [Swap]) {
  require are_disjoint(swaps)
  claim source_of(source_of(position, swaps), swaps) == position

  if swaps.find_where(pair => pair.has(position)) is some(at) { sources_of_a_pair(swaps, at) }
}

proof fn partner_is_within(index: Int, swaps: [Swap], size: Int) {
  require is_pass(swaps, size), 0 <= index < size
  claim partner_of(index, swaps) < size

  bits_are_below(index, size.trailing_zeros())
  prove every bit in size.trailing_zeros()..63 { not is_set(partner_of(index, swaps), bit) } by {
    bits_of_partner(index, swaps, bit)
  }

  bits_are_below(partner_of(index, swaps), size.trailing_zeros())
}
