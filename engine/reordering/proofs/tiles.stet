// Why going through a tile's patches trades each of its amplitudes exactly once.
part of tiles

pub spec fn Tiling.sections_at(self, corner: Size, near: [F64], far: [F64]) -> Sections {
  Sections {
    near,
    near_start: corner & @masks.top,
    far,
    far_start: partner_of(corner, @swaps) & @masks.top,
  }
}

// Whether `tiles` says where the tile at `corner` and its partner are in their sections.
pub spec fn Tiling.has_tiles(self, tiles: Pair, corner: Size) -> Bool {
  other = partner_of(corner, @swaps)
  corner <= @masks.all
    and (corner & @masks.tile) == 0
    and tiles.here == 2 * (corner - (corner & @masks.top))
    and tiles.there == 2 * (other - (other & @masks.top))
}

// The index has what its partner had at the start if `is_moved`, and otherwise what it had itself.
pub spec fn Sections.has_moved(
  self,
  start: Sections,
  index: Int,
  swaps: [Swap],
  is_moved: Bool,
) -> Bool {
  identical(
    @amplitude(index),
    start.amplitude(if is_moved { partner_of(index, swaps) } else { index }),
  )
}

// The offset of the patch whose trade moves this index, if it's in either tile.
spec fn Tiling.patch_for(self, corner: Size, index: Size) -> Size? {
  opaque

  claim (result is not none) == is_traded_at(corner, @masks.tile, index, @swaps)
  claim if result is some(offset) { (offset & ~@masks.offsets()) == 0 }

  other = partner_of(index, @swaps)
  (is_near, is_far) = ((index & ~@masks.tile) == corner, (other & ~@masks.tile) == corner)
  (offset, other_offset) = (index & @masks.offsets(), other & @masks.offsets())
  if is_near and (not is_far or offset <= other_offset) { return offset }
  if is_far { other_offset } else { none }
}

spec fn Tiling.is_patch_done(self, corner: Size, index: Size, count: Int) -> Bool {
  @patch_for(corner, index) is some(offset) and is_visited(offset, count, @masks.offsets())
}

spec fn Tiling.has_traded_patches(
  self,
  start: Sections,
  now: Sections,
  corner: Size,
  count: Int,
) -> Bool {
  every index in 0..=@masks.all {
    now.has_moved(start, index, @swaps, @is_patch_done(corner, index, count))
  }
}

// What follows for an index and its partner, if each is cut in two by a closed mask.
pub proof fn partners_split(index: Size, mask: Size, swaps: [Swap], size: Int) {
  spec other = partner_of(index, swaps)

  require is_pass(swaps, size), index < size, is_closed(mask, swaps)

  claim other < size and partner_of(other, swaps) == index
  claim partner_of(index & mask, swaps) == other & mask
    and partner_of(other & mask, swaps) == index & mask
  claim partner_of(index & ~mask, swaps) == other & ~mask
    and partner_of(other & ~mask, swaps) == index & ~mask
  claim partner_of(0, swaps) == 0

  partners_pair_up(index, swaps, size)
  partners_combine(index, mask, swaps)
  partners_combine(other, mask, swaps)
  last_index_stays(swaps, size)
}

// `inner` is some of the bits of `outer`. This is how an offset in the rest of them extends a
// corner.
pub proof fn corner_plus_offset(
  corner: Size,
  offset: Size,
  outer: Size,
  inner: Size,
  top: Size,
  index: Size,
) {
  require (inner & ~outer) == 0,
    (outer & top) == 0,
    (corner & outer) == 0,
    (offset & ~(outer & ~inner)) == 0

  spec joined = corner | offset
  claim (joined & ~outer) == corner by bits
  claim joined == corner + offset
    and (joined & inner) == 0
    and (joined & top) == corner & top by bits
  claim ((index & ~inner) == joined)
    == ((index & ~outer) == corner and (index & (outer & ~inner)) == offset) by bits
}

pub proof fn union_is_within(left: Size, right: Size, mask: Size, size: Size) {
  require size.is_power_of_two(), left < size, mask < size, (right & ~mask) == 0
  claim right < size and (left | right) < size
}

proof fn patch_in_tile(tiling: Tiling, corner: Size, offset: Size) {
  spec (swaps, masks, joined) = (tiling.swaps, tiling.masks, corner | offset)

  require corner <= masks.all, (corner & masks.tile) == 0, (offset & ~masks.offsets()) == 0

  claim is_closed(masks.offsets(), swaps) and offset <= masks.all and joined <= masks.all
  claim joined == corner + offset
    and (joined & masks.patch) == 0
    and (joined & masks.top) == corner & masks.top
  claim partner_of(joined, swaps) == partner_of(corner, swaps) + partner_of(offset, swaps)
  claim (partner_of(joined, swaps) & masks.top) == partner_of(corner, swaps) & masks.top

  masks_are_nested(tiling)
  union_is_within(corner, offset, masks.offsets(), masks.all + 1)
  partners_combine(masks.tile, masks.patch, swaps)
  partners_combine(corner, offset, swaps)
  partners_split(corner, masks.tile, swaps, masks.all + 1)
  partners_split(offset, masks.offsets(), swaps, masks.all + 1)
  corner_plus_offset(corner, offset, masks.tile, masks.patch, masks.top, 0)
  corner_plus_offset(
    partner_of(corner, swaps),
    partner_of(offset, swaps),
    masks.tile,
    masks.patch,
    masks.top,
    0,
  )
}

proof fn one_patch_moves_it(tiling: Tiling, corner: Size, offset: Size, index: Size) {
  spec (swaps, masks) = (tiling.swaps, tiling.masks)
  spec is_skipped = corner == partner_of(corner, swaps) and offset > partner_of(offset, swaps)

  require corner <= masks.all, (corner & masks.tile) == 0, (offset & ~masks.offsets()) == 0
  require index <= masks.all

  claim (tiling.patch_for(corner, index) == some(offset))
    == (not is_skipped and is_traded_at(corner | offset, masks.patch, index, swaps))
  claim partner_of(index, swaps) <= masks.all
  claim tiling.patch_for(corner, partner_of(index, swaps)) == tiling.patch_for(corner, index)

  (other, size) = (partner_of(index, swaps), masks.all + 1)
  patch_in_tile(tiling, corner, offset)
  partners_split(index, masks.tile, swaps, size)
  partners_split(index, masks.offsets(), swaps, size)
  corner_plus_offset(corner, offset, masks.tile, masks.patch, 0, index)
  corner_plus_offset(corner, offset, masks.tile, masks.patch, 0, other)
}

proof fn one_more_patch(
  tiling: Tiling,
  start: Sections,
  before: Sections,
  after: Sections,
  tiles: Pair,
  corner: Size,
  at: Size,
) {
  require at < tiling.patches.size, tiling.has_tiles(tiles, corner)
  require before.have_size(tiling.section_size),
    before.hold(corner, tiling),
    after.hold(corner, tiling)
  require tiling.has_traded_patches(start, before, corner, at)

  spec pair = tiling.patches[at]
  spec is_skipped = before.far.is_empty() and tiles.here == tiles.there and pair.here > pair.there

  require if is_skipped {
    identical(after, before)
  } else {
    is_trade(
      before.near,
      before.far,
      after.near,
      after.far,
      tiles.here + pair.here,
      tiles.there + pair.there,
      tiling.patch.shape(),
    )
  }

  claim tiling.has_traded_patches(start, after, corner, at + 1)

  offset = nth_subset(at, tiling.masks.offsets())
  patch_in_tile(tiling, corner, offset)
  prove every index in 0..=tiling.masks.all {
    after.has_moved(start, index, tiling.swaps, tiling.is_patch_done(corner, index, at + 1))
  } by {
    one_patch_moves_it(tiling, corner, offset, index)
    if tiling.patch_for(corner, index) is some(own) {
      visits_one_more(own, at, tiling.masks.offsets())
    }

    if not is_skipped {
      patch_goes_to_partners(before, after, tiling, corner | offset, index)
    }
  }
}
