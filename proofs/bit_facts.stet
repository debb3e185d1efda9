// Lets claims speak of a number as the set of its bits. The prover uses each lemma here wherever
// it meets what the lemma is `about`.

pub spec fn is_set(mask: Int, bit: Int) -> Bool {
  opaque

  0 <= bit < 63 and ((mask >> bit) & 1) == 1
}

pub proof fn set_bits_are_in_range(mask: Int, bit: Int) {
  about is_set(mask, bit)
  claim if is_set(mask, bit) { mask != 0 and 0 <= bit < 63 }
}

pub proof fn bits_of_or(left: Int, right: Int, bit: Int) {
  about is_set(left | right, bit)
  claim is_set(left | right, bit) == (is_set(left, bit) or is_set(right, bit))
}

pub proof fn bits_of_and(left: Int, right: Int, bit: Int) {
  about is_set(left & right, bit)
  claim is_set(left & right, bit) == (is_set(left, bit) and is_set(right, bit))
}

pub proof fn bits_of_not(mask: Int, bit: Int) {
  about is_set(~mask, bit)
  claim is_set(~mask, bit) == (0 <= bit < 63 and not is_set(mask, bit))
}

pub proof fn bits_of_a_power(power: Int, bit: Int) {
  require 0 <= power < 63

  about is_set(1 << power, bit)
  claim is_set(1 << power, bit) == (bit == power)
}

pub proof fn bits_below_a_power(power: Int, bit: Int) {
  require 0 <= power < 63

  about is_set((1 << power) - 1, bit)
  claim is_set((1 << power) - 1, bit) == (0 <= bit < power)
}

pub proof fn no_shared_bit(left: Int, right: Int) {
  claim if (left & right) == 0 {
    every bit: Int { not (is_set(left, bit) and is_set(right, bit)) }
  }
}

pub proof fn bits_of_xor(left: Int, right: Int, bit: Int) {
  about is_set(left ^ right, bit)
  claim is_set(left ^ right, bit) == (is_set(left, bit) != is_set(right, bit))
}

pub proof fn lowest_bit(mask: Int) {
  require 0 < mask <= Int.max_value()
  claim is_set(mask, mask.trailing_zeros())
}

pub proof fn same_bits(left: Size, right: Size) {
  require every bit in 0..63 { is_set(left, bit) == is_set(right, bit) }
  claim left == right
}

pub proof fn one_more_bit(mask: Int, bit: Int) {
  require 0 <= mask <= Int.max_value(), bit >= 0
  claim if bit < 63 {
    (mask | (1 << bit)).count_ones() == mask.count_ones() + Int(not is_set(mask, bit))
  }
}

pub proof fn bits_are_below(mask: Int, power: Int) {
  require 0 <= mask <= Int.max_value(), 0 <= power < 63
  claim (mask < 1 << power) == every bit in power..63 { not is_set(mask, bit) }

  if mask >= 1 << power { lowest_bit(mask & ~((1 << power) - 1)) }
}

pub spec fn is_subset(mask: Int, whole: Int) -> Bool { (mask & ~whole) == 0 }

pub proof fn bits_of_a_subset(mask: Int, whole: Int, bit: Int) {
  about is_subset(mask, whole), is_set(mask, bit)
  claim if is_subset(mask, whole) and is_set(mask, bit) { is_set(whole, bit) }

  no_shared_bit(mask, ~whole)
}

pub proof fn without_lowest_bit(mask: Size, bit: Int) {
  require mask > 0
  claim is_set(mask & (mask - 1), bit) == (is_set(mask, bit) and bit != mask.trailing_zeros())

  prove (mask & (mask - 1)) == mask & ~(1 << mask.trailing_zeros()) by bits
}

pub proof fn subset_by_bits(mask: Int, whole: Size) {
  require 0 <= mask <= Int.max_value()
  require every bit in 0..63 { is_set(whole, bit) or not is_set(mask, bit) }
  claim is_subset(mask, whole)
}

pub proof fn count_of_a_union(left: Size, right: Size) {
  claim (left | right).count_ones() <= left.count_ones() + right.count_ones()
}

pub proof fn subsets_chain(inner: Size, middle: Size, outer: Size) {
  about is_subset(inner, middle), is_subset(middle, outer)
  claim if is_subset(inner, middle) and is_subset(middle, outer) { is_subset(inner, outer) }
}
