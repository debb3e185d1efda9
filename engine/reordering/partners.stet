// When pairs of positions are swapped, each amplitude trades places with one *partner*, which may
// be itself.
import ../../circuit/limits { index_bits }
import ../../planning/layout { Swap, are_disjoint, source_of }
import ../../proofs/bit_facts { bits_are_below, is_set, one_more_bit, same_bits }

part proofs/partners, proofs/counting

// No list has this many items.
pub const index_limit = 1 << index_bits

// Whether one pass over `size` amplitudes can make these swaps.
pub spec fn is_pass(swaps: [Swap], size: Int) -> Bool {
  0 < size < index_limit
    and size.is_power_of_two()
    and are_disjoint(swaps)
    and every pair in swaps { pair.high < index_bits and pair.high < size.trailing_zeros() }
}

// The index with each swap's two bits exchanged.
pub spec fn partner_of(index: Int, swaps: [Swap]) -> Int {
  opaque

  claim 0 <= result < index_limit

  if index < 0 or index >= index_limit { return 0 }
  pair = swaps.last() else return index
  before = partner_of(index, swaps[..swaps.size - 1])
  if pair.high >= index_bits or is_set(before, pair.low) == is_set(before, pair.high) {
    return before
  }

  before ^ ((1 << pair.low) | (1 << pair.high))
}

// A pass pairs each index with exactly one, since it's its partner's partner.
pub proof fn partners_pair_up(index: Int, swaps: [Swap], size: Int) {
  require is_pass(swaps, size), 0 <= index < size
  claim partner_of(index, swaps) < size
  claim partner_of(partner_of(index, swaps), swaps) == index

  partner_is_within(index, swaps, size)
  prove every bit in 0..63 {
    is_set(partner_of(partner_of(index, swaps), swaps), bit) == is_set(index, bit)
  } by {
    sources_pair_up(bit, swaps)
    bits_of_partner(partner_of(index, swaps), swaps, bit)
  }

  same_bits(partner_of(partner_of(index, swaps), swaps), index)
}

pub fn partner(index: Size, swaps: [Swap]) -> Size {
  spec is_valid = index < index_limit and are_disjoint(swaps) and are_in_range(swaps)
  claim if is_valid { result == partner_of(index, swaps) }

  var swapped: Int = index
  for at, pair in swaps {
    invariant if is_valid { swapped == partner_of(index, swaps[..at]) }

    proof if is_valid {
      bits_of_partner(index, swaps[..at], pair.low)
      bits_of_partner(index, swaps[..at], pair.high)
    }

    differs = ((index >> pair.low) ^ (index >> pair.high)) & 1
    prove differs == Int(is_set(index, pair.low) != is_set(index, pair.high))
    swapped ^= (differs << pair.low) | (differs << pair.high)
  }

  swapped
}

// How many amplitudes change places.
pub spec fn displaced_by(swaps: [Swap], size: Int) -> Int {
  range_list(0, size).count(index => partner_of(index, swaps) != index)
}

internal fn count_displaced(swaps: [Swap], size: Size) -> Size {
  proved require is_pass(swaps, size)
  claim result == displaced_by(swaps, size)

  proof displaced_by_formula(swaps, size)

  // An amplitude stays only if its index has two equal bits for every swap.
  size - (size >> swaps.size)
}

// Whether the swaps name different bits of an index that's less than `size`.
pub fn are_separate(swaps: [Swap], size: Size) -> Bool {
  claim if result and size < index_limit and size.is_power_of_two() { is_pass(swaps, size) }

  var used = 0
  for at, pair in swaps {
    invariant 0 <= used and used.count_ones() <= 2 * at
    invariant every made in swaps[..at] { is_set(used, made.low) and is_set(used, made.high) }
    invariant used.count_ones() < 2 * at or are_disjoint(swaps[..at])

    proof one_more_bit(used, pair.low)
    used |= 1 << pair.low
    proof one_more_bit(used, pair.high)
    used |= 1 << pair.high
  }

  proof if used < size and size.is_power_of_two() { bits_are_below(used, size.trailing_zeros()) }
  used < size and used.count_ones() == 2 * swaps.size
}
