// An index's partner has its bits in another order, so finding it commutes with the bit operators.
part of partners

pub spec fn are_in_range(swaps: [Swap]) -> Bool {
  every pair in swaps { pair.high < index_bits }
}

pub proof fn bits_of_partner(index: Int, swaps: [Swap], bit: Int) {
  require 0 <= index < index_limit, are_in_range(swaps)
  decreases swaps.size
  claim is_set(partner_of(index, swaps), bit) == is_set(index, source_of(bit, swaps))

  if swaps.last() is some(pair) {
    bits_of_partner(index, swaps[..swaps.size - 1], bit)
    bits_of_partner(index, swaps[..swaps.size - 1], pair.low)
    bits_of_partner(index, swaps[..swaps.size - 1], pair.high)
  }
}

proof fn sources_of_a_pair(swaps: [Swap], at: Int) {
  require are_disjoint(swaps), 0 <= at < swaps.size
  claim source_of(swaps[at].low, swaps) == swaps[at].high
  claim source_of(swaps[at].high, swaps) == swaps[at].low

  if at < swaps.size - 1 { sources_of_a_pair(swaps[..swaps.size - 1], at) }
}

proof fn sources_pair_up(position: Int, swaps: [Swap]) {
  require are_disjoint(swaps)
  claim source_of(source_of(position, swaps), swaps) == position
}

proof fn partner_is_within(index: Int, swaps: [Swap], size: Int) {
  require is_pass(swaps, size), 0 <= index < size
  claim partner_of(index, swaps) < size

  prove every bit in size.trailing_zeros()..63 { not is_set(partner_of(index, swaps), bit) } by {
    bits_of_partner(index, swaps, bit)
  }

  bits_are_below(partner_of(index, swaps), size.trailing_zeros())
}

proof fn all_bits_of_partner(index: Int, swaps: [Swap]) {
  require 0 <= index < index_limit, are_in_range(swaps)
  claim every bit in 0..63 {
    is_set(partner_of(index, swaps), bit) == is_set(index, source_of(bit, swaps))
  }
}

// The partner of a union, an intersection or a difference.
pub proof fn partners_combine(left: Int, right: Int, swaps: [Swap]) {
  require 0 <= left < index_limit, 0 <= right < index_limit, are_in_range(swaps)

  spec (a, b) = (partner_of(left, swaps), partner_of(right, swaps))
  claim partner_of(left | right, swaps) == a | b
  claim partner_of(left & right, swaps) == a & b
  claim partner_of(left & ~right, swaps) == a & ~b

  all_bits_of_partner(left, swaps)
  all_bits_of_partner(right, swaps)
  all_bits_of_partner(left | right, swaps)
  all_bits_of_partner(left & right, swaps)
  all_bits_of_partner(left & ~right, swaps)
  same_bits(partner_of(left | right, swaps), a | b)
  same_bits(partner_of(left & right, swaps), a & b)
  same_bits(partner_of(left & ~right, swaps), a & ~b)
}

pub proof fn partner_of_a_power(position: Size, swaps: [Swap]) {
  require position < index_bits, are_in_range(swaps)
  claim partner_of(1 << position, swaps).is_power_of_two()

  if swaps.last() is some(pair) {
    partner_of_a_power(position, swaps[..swaps.size - 1])
    before = partner_of(1 << position, swaps[..swaps.size - 1])
    one_bit_moves(before.trailing_zeros(), pair.low, pair.high)
  }
}

proof fn one_bit_moves(position: Size, low: Size, high: Size) {
  require position < 63, low < high < index_bits
  claim is_set(1 << position, low) == is_set(1 << position, high)
    or ((1 << position) ^ ((1 << low) | (1 << high))).is_power_of_two()

  prove ((1 << high) ^ ((1 << low) | (1 << high))) == 1 << low by bits
}

pub proof fn last_index_stays(swaps: [Swap], size: Int) {
  require is_pass(swaps, size)
  claim partner_of(size - 1, swaps) == size - 1 and partner_of(0, swaps) == 0

  own_partner((1 << size.trailing_zeros()) - 1, swaps)
}
