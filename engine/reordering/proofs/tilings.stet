// Why the partners of a tile form a tile, and those of a patch form a patch.
part of tiles

// The mask has both of a swap's bits, or neither.
pub spec fn is_closed(mask: Int, swaps: [Swap]) -> Bool { partner_of(mask, swaps) == mask }

pub spec fn Masks.are_for(self, swaps: [Swap], section_size: Int) -> Bool {
  is_pass(swaps, @all + 1)
    and 0 < section_size <= @all + 1
    and section_size.is_power_of_two()
    and @top == @all + 1 - section_size
    and @free == @all & ~(@top | partner_of(@top, swaps))
    and (@tile & ~@free) == 0
    and (@patch & ~@tile) == 0
    and is_closed(@free, swaps)
    and is_closed(@tile, swaps)
    and is_closed(@patch, swaps)
}

// The bits that tell apart a tile's patches.
pub spec fn Masks.offsets(self) -> Size { @tile & ~@patch }

// Whether this is the right patch, if `first` and `second` are the partners of 1 and 2.
spec fn Patch.suits(self, mask: Size, first: Size, second: Size) -> Bool {
  first.is_power_of_two() and second.is_power_of_two() and match self {
    :single => mask == 0
    :half_row => mask == 1 and first == 1
    :half_rows(gap) => mask == 1 | first and first >= 2 and gap == 2 * first
    :row => mask == 3 and first == 1 and second == 2
    :rows_by_ones(gap) => mask == 3 | first and first >= 4 and second == 2 and gap == 2 * first
    :rows_by_twos(gap) => mask == 3 | second and first == 1 and second >= 4 and gap == 2 * second
    :square(gap, other_gap) => mask == 3 | first | second
      and min(first, second) >= 4
      and first != second
      and gap == 2 * first
      and other_gap == 2 * second
  }
}

// A patch has some of the bottom positions' bits that are free, and their partners.
spec fn grows_from(mask: Size, bottom: Size, first: Size, second: Size) -> Bool {
  mask == 0
    or (mask == 1 | first and (bottom == 1 or bottom == 3))
    or (mask == (1 | first) | (2 | second) and bottom == 3)
}

proof fn pair_is_closed(index: Int, swaps: [Swap], size: Int) {
  require is_pass(swaps, size), 0 <= index < size
  claim is_closed(index | partner_of(index, swaps), swaps)

  partners_pair_up(index, swaps, size)
  partners_combine(index, partner_of(index, swaps), swaps)
}

proof fn free_is_closed(top: Int, swaps: [Swap], size: Int) {
  require is_pass(swaps, size), 0 <= top < size
  claim is_closed((size - 1) & ~(top | partner_of(top, swaps)), swaps)

  pair_is_closed(top, swaps, size)
  last_index_stays(swaps, size)
  partners_combine(size - 1, top | partner_of(top, swaps), swaps)
}

proof fn patch_is_closed(patch: Size, tile: Size, swaps: [Swap], size: Int) {
  spec (ones, twos) = (1 | partner_of(1, swaps), 2 | partner_of(2, swaps))

  require is_pass(swaps, size), tile < size, is_closed(tile, swaps)
  require grows_from(patch, tile & 3, partner_of(1, swaps), partner_of(2, swaps))

  claim is_closed(patch, swaps) and (patch & ~tile) == 0

  last_index_stays(swaps, size)
  partners_combine(tile, 1, swaps)
  partners_combine(tile, 2, swaps)
  partners_combine(ones, twos, swaps)
  if (tile & 1) == 1 { pair_is_closed(1, swaps, size) }
  if (tile & 2) == 2 { pair_is_closed(2, swaps, size) }
}
