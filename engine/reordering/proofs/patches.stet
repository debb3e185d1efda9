// Why trading two patches sends each of their amplitudes to its partner's place.
part of tiles

// Two sections, and the indexes at which they start. If those are the same, `far` is empty.
pub spec data Sections { near: List<F64>, near_start: Int, far: List<F64>, far_start: Int }

pub spec fn Sections.amplitude(self, index: Int) -> (F64?, F64?) {
  opaque

  if 0 <= 2 * (index - @near_start) < @near.size { return amplitude_in(@near, index - @near_start) }
  amplitude_in(@far, index - @far_start)
}

pub spec fn Sections.have_size(self, section_size: Int) -> Bool {
  @near.size == 2 * section_size
    and @far.size == if @near_start == @far_start { 0 } else { @near.size }
}

// Whether the index is in the near section, and its partner in the far one.
pub spec fn Sections.hold(self, index: Size, tiling: Tiling) -> Bool {
  index <= tiling.masks.all
    and (index & tiling.masks.top) == @near_start
    and (partner_of(index, tiling.swaps) & tiling.masks.top) == @far_start
}

// Whether the index or its partner differs from `corner` only in the bits of `mask`.
pub spec fn is_traded_at(corner: Int, mask: Size, index: Size, swaps: [Swap]) -> Bool {
  (index & ~mask) == corner or (partner_of(index, swaps) & ~mask) == corner
}

// `other` is `index` with its bits `low` and `high` exchanged, as far as those two bits go.
spec fn exchanges(index: Size, other: Size, low: Size, high: Size) -> Bool {
  (other & high) == (if (index & low) == 0 { 0 } else { high })
    and (other & low) == (if (index & high) == 0 { 0 } else { low })
}

proof fn one_bit_or_none(index: Size, power: Size) {
  require power.is_power_of_two()
  claim (index & power) == 0 or (index & power) == power
}

proof fn partner_exchanges(index: Size, low: Size, swaps: [Swap], size: Int) {
  require is_pass(swaps, size), index < size, low < size
  require low.is_power_of_two(), partner_of(low, swaps).is_power_of_two()
  claim exchanges(index, partner_of(index, swaps), low, partner_of(low, swaps))

  partners_combine(index, low, swaps)
  partners_combine(index, partner_of(low, swaps), swaps)
  partners_pair_up(low, swaps, size)
  last_index_stays(swaps, size)
  one_bit_or_none(index, low)
  one_bit_or_none(index, partner_of(low, swaps))
}

// A patch's amplitudes are in rows of `width`, which start at the corner plus any of the two gaps.
// A gap that the patch doesn't have is 0.
proof fn rows_of_a_patch(
  index: Size,
  corner: Size,
  mask: Size,
  width: Size,
  first: Size,
  second: Size,
) {
  require width is 1 | 2 | 4, mask == (width - 1) | first | second, (corner & mask) == 0
  require first == 0 or (first >= width and first.is_power_of_two())
  require second == 0 or (second >= width and second.is_power_of_two() and second != first)

  spec offset = index - corner
  claim (index & first) == 0 or (index & first) == first
  claim (index & second) == 0 or (index & second) == second
  claim index == (index & ~mask) + (index & (width - 1)) + (index & first) + (index & second)
  claim ((index & ~mask) == corner)
    == (0 <= offset < width
      or 0 <= offset - first < width
      or 0 <= offset - second < width
      or 0 <= offset - first - second < width)

  prove (first & second) == 0 and ((first | second) & (width - 1)) == 0 by bits
  prove not (0 <= offset < width) or (index & ~mask) == corner by bits
  prove not (0 <= offset - first < width) or (index & ~mask) == corner by bits
  prove not (0 <= offset - second < width) or (index & ~mask) == corner by bits
  prove not (0 <= offset - first - second < width) or (index & ~mask) == corner by bits
}

// The parts of the amplitude at `index` come from those at `other`, if it's in the patch at all.
spec fn Shape.brings(self, index: Int, other: Int, is_inside: Bool) -> Bool {
  if not is_inside {
    return @source(2 * index) is none and @source(2 * index + 1) is none
  }

  @source(2 * index) == some(2 * other) and @source(2 * index + 1) == some(2 * other + 1)
}

proof fn shapes_exchange_bits(
  patch: Patch,
  mask: Size,
  first: Size,
  second: Size,
  index: Size,
  corner: Size,
  other: Size,
) {
  require patch.suits(mask, first, second), (corner & mask) == 0
  require mask == 0 or exchanges(index, other, 1, first)
  require mask < 2 or exchanges(index, other, 2, second)
  claim patch.shape()
      .brings(index - corner, other - (other & ~mask), (index & ~mask) == corner) by {
    cases patch
  }

  (width, gap, other_gap) = match patch {
    :single => (1, 0, 0)
    :half_row => (2, 0, 0)
    :half_rows(_) => (2, first, 0)
    :row => (4, 0, 0)
    :rows_by_ones(_) => (4, first, 0)
    :rows_by_twos(_) => (4, 0, second)
    :square(_, _) => (4, first, second)
  }

  rows_of_a_patch(index, corner, mask, width, gap, other_gap)
  rows_of_a_patch(other, 0, mask, width, gap, other_gap)
  prove (index & 3) == (index & 1) + (index & 2) and (other & 3) == (other & 1) + (other & 2)
  one_bit_or_none(index, 1)
  one_bit_or_none(index, 2)
}

proof fn sources_are_partners(tiling: Tiling, corner: Size, index: Size) {
  spec (swaps, mask) = (tiling.swaps, tiling.masks.patch)

  require index <= tiling.masks.all, (corner & mask) == 0

  claim tiling.patch.shape().brings(
    index - corner,
    partner_of(index, swaps) - partner_of(corner, swaps),
    (index & ~mask) == corner,
  )

  masks_are_nested(tiling)
  if mask >= 1 { partner_exchanges(index, 1, swaps, tiling.masks.all + 1) }
  partners_combine(index, mask, swaps)
  shapes_exchange_bits(
    tiling.patch,
    mask,
    partner_of(1, swaps),
    partner_of(2, swaps),
    index,
    corner,
    partner_of(index, swaps),
  )
}

pub proof fn masks_are_nested(tiling: Tiling) {
  spec masks = tiling.masks
  claim masks.patch <= masks.tile <= masks.free <= masks.all
  claim (masks.free & masks.top) == 0
    and (masks.tile & masks.top) == 0
    and (masks.patch & masks.top) == 0
}

// An index's top bits are where its section starts.
pub proof fn section_of(index: Size, start: Size, section_size: Size, size: Size) {
  require section_size.is_power_of_two(), size.is_power_of_two(), section_size <= size
  require index < size, (start & (size - section_size)) == start
  claim ((index & (size - section_size)) == start) == (start <= index < start + section_size)
  claim (index & (size - section_size)) == index & ~(section_size - 1)
  claim (index & (size - section_size)) == index - (index & (section_size - 1))
}

proof fn patch_goes_to_partners(
  before: Sections,
  after: Sections,
  tiling: Tiling,
  corner: Size,
  index: Size,
) {
  spec (swaps, masks) = (tiling.swaps, tiling.masks)
  spec (here, there) = (corner - before.near_start, partner_of(corner, swaps) - before.far_start)

  require before.have_size(tiling.section_size), before.hold(corner, tiling)
  require after.near_start == before.near_start, after.far_start == before.far_start
  require index <= masks.all, (corner & masks.patch) == 0
  require is_trade(
    before.near,
    before.far,
    after.near,
    after.far,
    2 * here,
    2 * there,
    tiling.patch.shape(),
  )

  claim identical(
    after.amplitude(index),
    before.amplitude(
      if is_traded_at(corner, masks.patch, index, swaps) { partner_of(index, swaps) } else { index }
    ),
  )

  (other, far_corner, size) = (partner_of(index, swaps), partner_of(corner, swaps), masks.all + 1)
  partners_pair_up(corner, swaps, size)
  partners_pair_up(index, swaps, size)
  partners_combine(corner, masks.patch, swaps)
  partners_combine(index, masks.patch, swaps)
  partners_combine(other, masks.patch, swaps)
  last_index_stays(swaps, size)
  sources_are_partners(tiling, corner, index)
  sources_are_partners(tiling, far_corner, index)
  patch_is_in_section(tiling, corner, index)
  patch_is_in_section(tiling, corner, other)
  patch_is_in_section(tiling, far_corner, index)
  patch_is_in_section(tiling, far_corner, other)
  read_after_trade(
    before,
    after,
    tiling.patch.shape(),
    corner,
    far_corner,
    index,
    other,
    (index & ~masks.patch) == corner,
    (index & ~masks.patch) == far_corner,
  )
}

proof fn patch_is_in_section(tiling: Tiling, corner: Size, index: Size) {
  spec start = corner & tiling.masks.top

  require index <= tiling.masks.all

  claim (index & ~tiling.masks.patch) != corner or (index & tiling.masks.top) == start
  claim ((index & tiling.masks.top) == start) == (start <= index < start + tiling.section_size)

  masks_are_nested(tiling)
  section_of(index, start, tiling.section_size, tiling.masks.all + 1)
}

spec fn Sections.are_across(self, near: Int, far: Int) -> Bool {
  0 <= 2 * (near - @near_start) < @near.size
    and 0 <= 2 * (far - @far_start) < @near.size
    and (@near_start == @far_start or not (0 <= 2 * (far - @near_start) < @near.size))
}

proof fn read_after_trade(
  before: Sections,
  after: Sections,
  shape: Shape,
  corner: Int,
  far_corner: Int,
  index: Int,
  other: Int,
  is_near: Bool,
  is_far: Bool,
) {
  spec (here, there) = (corner - before.near_start, far_corner - before.far_start)

  require before.have_size(before.near.size / 2), before.near.size > 0
  require after.near_start == before.near_start, after.far_start == before.far_start
  require is_trade(before.near, before.far, after.near, after.far, 2 * here, 2 * there, shape)
  require shape.brings(index - corner, other - far_corner, is_near)
  require shape.brings(index - far_corner, other - corner, is_far)
  require not is_near or before.are_across(index, other)
  require not is_far or before.are_across(other, index)

  claim identical(
    after.amplitude(index),
    before.amplitude(if is_near or is_far { other } else { index }),
  )
}
