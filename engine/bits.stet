// Walks through the indexes that differ only in some chosen bits.
import ../proofs/bit_facts { is_set, lowest_bit, without_lowest_bit }

part proofs/subsets

// Returns the next larger number that has only bits of `mask`, or 0 after the last of them.
pub inline fn next_subset(subset: Size, mask: Size) -> Size { (subset - mask) & mask }

// Visits every number that has only bits of `mask`, in rising order.
pub inline fn each_subset(mask: Size, visit: fn(Size)) {
  var subset: Size = 0
  for _ in 0..1 << mask.count_ones() {
    // This is what a visitor can rely on.
    invariant (subset & ~mask) == 0

    visit(subset)
    subset = next_subset(subset, mask)
  }
}

pub fn subsets(mask: Size) -> List<Size> {
  claim result.size == subset_count(mask)
  claim every at, subset in result { subset == nth_subset(at, mask) }

  var found = List<Size>(), subset: Size = 0
  for at in 0..1 << mask.count_ones() {
    invariant found.size == at and subset == nth_subset(at, mask)

    found.push(subset)
    subset = next_subset(subset, mask)
  }

  found
}

test "subsets are the numbers with no bit outside the mask" {
  mask = each(0..64)
  numbers: List<Size> = List.filled_by(64, number => number)
  expect subsets(mask) == numbers.filter(number => (number | mask) == mask)

  var visited = List<Size>()
  each_subset(mask, subset => visited.push(subset))
  expect visited == subsets(mask)
}

// Clears the lowest bit that's set, and returns its number.
pub inline fn take_lowest(edit mask: Size) -> Size {
  spec was = old mask
  claim if was != 0 {
    mask < was
      and is_set(was, result)
      and every bit: Int { is_set(mask, bit) == (is_set(was, bit) and bit != result) }
  }

  proof if mask != 0 {
    prove every bit: Int {
      is_set(mask & (mask - 1), bit) == (is_set(mask, bit) and bit != mask.trailing_zeros())
    } by {
      without_lowest_bit(mask, bit)
    }
  }

  lowest = mask.trailing_zeros()
  mask &= mask - 1
  lowest
}

// Visits the number of each bit that's set, in rising order.
pub inline fn each_bit(mask: Size, visit: fn(Size)) {
  var rest: Size = mask
  for _ in 0..mask.count_ones() { visit(take_lowest(edit rest)) }
}

test "the bits of a mask add up to it" (mask: u16) {
  var total = 0
  each_bit(mask, bit => { total += 1 << bit })
  expect total == mask
}
