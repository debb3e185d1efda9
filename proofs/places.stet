// Why a pass moves each amplitude to where the record of positions then says that it is.
part of qubits

proof fn swapped_by_source(order: [Size], swaps: [Swap], position: Int) {
  require 0 <= position < order.size, every pair in swaps { pair.high < order.size }
  decreases swaps.size
  claim order.get(source_of(position, swaps)) == swapped(order, swaps)[position]

  if swaps.last() is some(pair) {
    before = if pair.has(position) { pair.low + pair.high - position } else { position }
    swapped_by_source(order, swaps[..swaps.size - 1], before)
  }
}

proof fn new_place_is_the_partner(order: [Size], swaps: [Swap], index: Int) {
  require order.size <= most_qubits, every pair in swaps { pair.high < order.size }

  spec (was, now) = (place_in(order, index), place_in(swapped(order, swaps), index))
  claim now == partner_of(was, swaps)

  prove every bit in 0..63 { is_set(now, bit) == is_set(partner_of(was, swaps), bit) } by {
    bits_of_partner(was, swaps, bit)
    if bit < order.size { swapped_by_source(order, swaps, bit) }
  }

  same_bits(now, partner_of(was, swaps))
}

proof fn a_pass_keeps_the_state(before: [F64], after: [F64], order: [Size], swaps: [Swap]) {
  require order.size <= most_qubits, before.size == 2 << order.size
  require is_pass(swaps, before.size / 2), is_reordered(after, before, swaps)
  claim is_same_state(after, swapped(order, swaps), before, order)

  prove before.size / 2 == 1 << order.size and (1 << order.size).trailing_zeros() == order.size
  prove every index in 0..before.size / 2 {
    partner_of(place_in(swapped(order, swaps), index), swaps) == place_in(order, index)
  } by {
    new_place_is_the_partner(order, swaps, index)
    partners_pair_up(place_in(order, index), swaps, before.size / 2)
  }
}
