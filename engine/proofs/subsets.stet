// Why stepping by `next_subset` visits each subset exactly once.
part of bits

pub spec fn subset_count(mask: Size) -> Int {
  opaque

  claim result >= 1

  1 << mask.count_ones()
}

pub spec fn nth_subset(at: Int, mask: Size) -> Size {
  opaque

  claim (result & ~mask) == 0 and (at > 0 or result == 0)

  if at <= 0 { 0 } else { (nth_subset(at - 1, mask) - mask) & mask }
}

// Whether the subset is one of the first `count`.
pub spec fn is_visited(subset: Int, count: Int, mask: Size) -> Bool {
  count >= subset_count(mask) or subset < nth_subset(count, mask)
}

// Each visit is to a new subset, and none is passed over.
pub proof fn visits_one_more(subset: Size, at: Int, mask: Size) {
  require (subset & ~mask) == 0, 0 <= at < subset_count(mask)
  claim is_visited(subset, at + 1, mask) == (subset <= nth_subset(at, mask))

  ends_with_the_mask(at, mask)
  none_is_between(subset, nth_subset(at, mask), mask)
}

proof fn none_is_between(subset: Size, current: Size, mask: Size) {
  require (subset & ~mask) == 0, (current & ~mask) == 0
  claim (current == mask or subset < ((current - mask) & mask)) == (subset <= current) by bits
}

// The lowest bit alternates, and the others count at half the speed.
proof fn lowest_bit_alternates(at: Int, mask: Size) {
  require at >= 0, mask > 0

  spec rest = mask & (mask - 1)
  claim nth_subset(2 * at, mask) == nth_subset(at, rest)
  claim nth_subset(2 * at + 1, mask) == nth_subset(at, rest) | (mask & ~rest)

  if at > 0 {
    lowest_bit_alternates(at - 1, mask)
    two_steps(nth_subset(at - 1, rest), mask)
  }

  two_steps(nth_subset(at, rest), mask)
}

proof fn two_steps(subset: Size, mask: Size) {
  spec rest = mask & (mask - 1)

  require mask > 0, (subset & ~rest) == 0

  claim ((subset - mask) & mask) == subset | (mask & ~rest) by bits
  claim (((subset | (mask & ~rest)) - mask) & mask) == ((subset - rest) & rest) by bits
}

proof fn ends_with_the_mask(at: Int, mask: Size) {
  require 0 <= at < subset_count(mask)
  decreases mask
  claim (nth_subset(at, mask) == mask) == (at == subset_count(mask) - 1)

  if mask > 0 {
    rest = mask & (mask - 1)
    prove rest.count_ones() == mask.count_ones() - 1
    ends_with_the_mask(at / 2, rest)
    lowest_bit_alternates(at / 2, mask)
    half = nth_subset(at / 2, rest)
    prove half != mask and ((half | (mask & ~rest)) == mask) == (half == rest) by bits
  }
}
