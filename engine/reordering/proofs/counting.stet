// Why each swap halves the number of amplitudes that stay where they are. Flipping one of the
// swap's bits matches the indexes whose two bits agree with those whose two bits don't.
part of partners

spec fn stays(index: Int, swaps: [Swap]) -> Bool {
  every pair in swaps { is_set(index, pair.low) == is_set(index, pair.high) }
}

// Of the indexes in `from..to` that stay for `swaps`, those whose two bits of `pair` agree, less
// those whose don't.
spec fn balance(from: Int, to: Int, swaps: [Swap], pair: Swap) -> Int {
  decreases to - from

  if to <= from {
    0
  } else {
    balance(from, to - 1, swaps, pair) + vote(to - 1, swaps, pair)
  }
}

spec fn vote(index: Int, swaps: [Swap], pair: Swap) -> Int {
  if not stays(index, swaps) { return 0 }
  if is_set(index, pair.low) == is_set(index, pair.high) { 1 } else { -1 }
}

proof fn balances_add(from: Int, middle: Int, to: Int, swaps: [Swap], pair: Swap) {
  require from <= middle <= to
  decreases to - middle
  claim balance(from, to, swaps, pair)
    == balance(from, middle, swaps, pair) + balance(middle, to, swaps, pair)

  if middle < to { balances_add(from, middle, to - 1, swaps, pair) }
}

proof fn adding_sets_a_bit(base: Size, offset: Size, power: Size, bit: Int) {
  require power < index_bits, (base & ((2 << power) - 1)) == 0, offset < 1 << power
  claim not is_set(base + offset, power)
  claim is_set(base + (1 << power) + offset, bit) == (bit == power or is_set(base + offset, bit))

  prove base + (1 << power) + offset == (base + offset) | (1 << power) by bits
}

proof fn halves_cancel(base: Size, count: Size, swaps: [Swap], pair: Swap) {
  require pair.high < index_bits, (base & ((2 << pair.high) - 1)) == 0, count <= 1 << pair.high
  require every other in swaps { not other.has(pair.high) }

  spec middle = base + (1 << pair.high)

  decreases count

  claim balance(base, base + count, swaps, pair) + balance(middle, middle + count, swaps, pair) == 0

  if count > 0 {
    halves_cancel(base, count - 1, swaps, pair)
    prove every bit: Int {
      bit == pair.high or is_set(middle + count - 1, bit) == is_set(base + count - 1, bit)
    } by {
      adding_sets_a_bit(base, count - 1, pair.high, bit)
    }
  }
}

proof fn block_is_balanced(base: Size, power: Size, swaps: [Swap], pair: Swap) {
  require pair.high < power < index_bits,
    (base & ((1 << power) - 1)) == 0,
    base + (1 << power) <= index_limit
  require every other in swaps { not other.has(pair.high) }
  decreases power
  claim balance(base, base + (1 << power), swaps, pair) == 0

  half = 1 << (power - 1)
  balances_add(base, base + half, base + (1 << power), swaps, pair)
  if power == pair.high + 1 {
    halves_cancel(base, half, swaps, pair)
  } else {
    block_is_balanced(base, power - 1, swaps, pair)
    block_is_balanced(base + half, power - 1, swaps, pair)
  }
}

spec fn staying(swaps: [Swap], size: Int) -> Int {
  if size <= 0 { 0 } else { staying(swaps, size - 1) + Int(stays(size - 1, swaps)) }
}

proof fn staying_by_balance(swaps: [Swap], size: Size) {
  require swaps.size > 0

  spec earlier = swaps[..swaps.size - 1]
  claim 2 * staying(swaps, size)
    == staying(earlier, size) + balance(0, size, earlier, swaps[swaps.size - 1])

  if size > 0 { staying_by_balance(swaps, size - 1) }
}

proof fn each_swap_halves(swaps: [Swap], size: Size) {
  require is_pass(swaps, size)
  claim staying(swaps, size) > 0 and staying(swaps, size) << swaps.size == size

  if swaps.last() is some(pair) {
    each_swap_halves(swaps[..swaps.size - 1], size)
    staying_by_balance(swaps, size)
    block_is_balanced(0, size.trailing_zeros(), swaps[..swaps.size - 1], pair)
  } else {
    prove every count in 0..=size { staying(swaps, count) == count }
  }
}

proof fn own_partner(index: Int, swaps: [Swap]) {
  require 0 <= index < index_limit, are_disjoint(swaps), are_in_range(swaps)
  claim (partner_of(index, swaps) == index) == stays(index, swaps)

  if swaps.find_where(pair => is_set(index, pair.low) != is_set(index, pair.high)) is some(at) {
    sources_of_a_pair(swaps, at)
    bits_of_partner(index, swaps, swaps[at].low)
  } else {
    if swaps.size > 0 { own_partner(index, swaps[..swaps.size - 1]) }
  }
}

proof fn the_rest_are_displaced(swaps: [Swap], size: Size) {
  require are_disjoint(swaps), are_in_range(swaps)
  claim displaced_by(swaps, size) == size - staying(swaps, size)

  if size > 0 {
    the_rest_are_displaced(swaps, size - 1)
    own_partner(size - 1, swaps)
  }
}

proof fn displaced_by_formula(swaps: [Swap], size: Size) {
  require is_pass(swaps, size)
  claim displaced_by(swaps, size) == size - (size >> swaps.size)

  the_rest_are_displaced(swaps, size)
  each_swap_halves(swaps, size)
}
