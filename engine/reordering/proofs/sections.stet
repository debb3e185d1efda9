// Why going through the tiles of two sections trades just the amplitudes that cross between them.
part of reorder

spec fn are_sections(sections: Sections, tiling: Tiling) -> Bool {
  sections.have_size(tiling.section_size)
    and 0 <= sections.near_start <= sections.far_start
    and sections.far_start + tiling.section_size <= tiling.masks.all + 1
    and (sections.near_start & tiling.masks.top) == sections.near_start
    and (sections.far_start & tiling.masks.top) == sections.far_start
}

spec fn crosses(sections: Sections, tiling: Tiling, index: Size) -> Bool {
  sections.hold(index, tiling) or sections.hold(partner_of(index, tiling.swaps), tiling)
}

spec fn first_corner(sections: Sections, tiling: Tiling) -> Size {
  require are_sections(sections, tiling)

  sections.near_start | partner_of(sections.far_start, tiling.swaps)
}

// The offset from the first corner of the tile whose trade moves this index, if any does.
spec fn tile_for(sections: Sections, tiling: Tiling, index: Size) -> Size? {
  opaque

  require are_sections(sections, tiling)
  claim if result is some(offset) { (offset & ~tiling.corner_mask) == 0 }

  (other, masks) = (partner_of(index, tiling.swaps), tiling.masks)
  lower = if (index & ~masks.tile) <= (other & ~masks.tile) { index } else { other }
  if (lower & ~masks.free) == first_corner(sections, tiling) {
    lower & tiling.corner_mask
  } else {
    none
  }
}

spec fn is_reached(sections: Sections, tiling: Tiling, index: Size, count: Int) -> Bool {
  require are_sections(sections, tiling)

  tile_for(sections, tiling, index) is some(offset)
    and is_visited(offset, count, tiling.corner_mask)
}

// The first `count` corners' tiles have been traded, except for any that are waiting.
spec fn is_under_way(
  start: Sections,
  now: Sections,
  tiling: Tiling,
  count: Int,
  waiting: Pair?,
  corner: Size,
) -> Bool {
  are_sections(start, tiling)
    and (if waiting is some(tiles) {
      tiling.has_tiles(tiles, corner) and start.hold(corner, tiling)
    } else {
      true
    })
    and every index in 0..=tiling.masks.all {
      if waiting is not none and is_traded_at(corner, tiling.masks.tile, index, tiling.swaps) {
        is_reached(start, tiling, index, count) and now.has_moved(start, index, tiling.swaps, false)
      } else {
        now.has_moved(start, index, tiling.swaps, is_reached(start, tiling, index, count))
      }
    }
}

spec fn have_traded(start: Sections, now: Sections, swaps: [Swap]) -> Bool {
  if start.near_start == start.far_start {
    return has_taken(now.near, start.near, start.near_start, start.near, start.near_start, swaps)
  }

  has_taken(now.near, start.near, start.near_start, start.far, start.far_start, swaps)
    and has_taken(now.far, start.far, start.far_start, start.near, start.near_start, swaps)
}

spec fn have_same_places(left: Sections, right: Sections) -> Bool {
  left.near_start == right.near_start
    and left.far_start == right.far_start
    and left.near.size == right.near.size
    and left.far.size == right.far.size
}

proof fn section_by_low_bits(tiling: Tiling, index: Size) {
  require index <= tiling.masks.all

  spec inside = tiling.section_size - 1
  claim (index & ~inside) == index & tiling.masks.top
    and (index & inside) == index - (index & tiling.masks.top)

  section_of(index, 0, tiling.section_size, tiling.masks.all + 1)
}

proof fn first_is_a_corner(sections: Sections, tiling: Tiling) {
  require are_sections(sections, tiling)

  spec (first, masks, inside) =
    (first_corner(sections, tiling), tiling.masks, tiling.section_size - 1)
  claim first <= masks.all and (first & masks.free) == 0
  claim sections.hold(first, tiling)
    == ((first & ~inside) == sections.near_start
      and (partner_of(first, tiling.swaps) & ~inside) == sections.far_start)

  other = partner_of(sections.far_start, tiling.swaps)
  partners_pair_up(sections.far_start, tiling.swaps, masks.all + 1)
  partners_combine(sections.far_start, masks.top, tiling.swaps)
  none_is_free(
    sections.near_start,
    other,
    masks.top,
    partner_of(masks.top, tiling.swaps),
    masks.all,
  )
  union_is_within(sections.near_start, other, other, masks.all + 1)
  section_by_low_bits(tiling, first)
  section_by_low_bits(tiling, partner_of(first, tiling.swaps))
}

proof fn none_is_free(left: Size, right: Size, top: Size, other: Size, all: Size) {
  require (left & top) == left, (right & other) == right
  claim ((left | right) & (all & ~(top | other))) == 0 by bits
}

// The two sections fix all of an index's bits but the free ones.
proof fn held_by_fixed_bits(sections: Sections, tiling: Tiling, index: Size) {
  require are_sections(sections, tiling), index <= tiling.masks.all

  spec (first, masks) = (first_corner(sections, tiling), tiling.masks)
  claim sections.hold(index, tiling)
    == (sections.hold(first, tiling) and (index & ~masks.free) == first)

  other = partner_of(index, tiling.swaps)
  partners_split(index, masks.free, tiling.swaps, masks.all + 1)
  partners_combine(other, masks.top, tiling.swaps)
  fixed_bits(index, masks.top, partner_of(masks.top, tiling.swaps), masks.all + 1)
  fixed_bits(other, masks.top, partner_of(masks.top, tiling.swaps), masks.all + 1)
}

proof fn fixed_bits(index: Size, top: Size, other: Size, size: Size) {
  require size.is_power_of_two(), index < size

  spec fixed = index & ~((size - 1) & ~(top | other))
  claim fixed == (index & top) | (index & other) and (fixed & top) == index & top
}

proof fn corner_is_held(sections: Sections, tiling: Tiling, offset: Size) {
  require are_sections(sections, tiling), (offset & ~tiling.corner_mask) == 0

  spec (first, masks, inside) =
    (first_corner(sections, tiling), tiling.masks, tiling.section_size - 1)

  require sections.hold(first, tiling)

  spec here = first | offset
  spec there = partner_of(here, tiling.swaps)
  claim here <= masks.all and sections.hold(here, tiling) and (here & masks.tile) == 0
  claim (here & inside) == here - sections.near_start
    and (there & inside) == there - sections.far_start

  first_is_a_corner(sections, tiling)
  union_is_within(first, offset, tiling.corner_mask, masks.all + 1)
  corner_plus_offset(first, offset, masks.free, masks.tile, 0, here)
  held_by_fixed_bits(sections, tiling, here)
  partners_pair_up(here, tiling.swaps, masks.all + 1)
  section_by_low_bits(tiling, here)
  section_by_low_bits(tiling, there)
}

proof fn one_tile_moves_it(sections: Sections, tiling: Tiling, offset: Size, index: Size) {
  require are_sections(sections, tiling),
    (offset & ~tiling.corner_mask) == 0,
    index <= tiling.masks.all

  spec (first, masks) = (first_corner(sections, tiling), tiling.masks)
  spec here = first | offset
  claim (tile_for(sections, tiling, index) == some(offset))
    == (here <= partner_of(here, tiling.swaps)
      and is_traded_at(here, masks.tile, index, tiling.swaps))

  first_is_a_corner(sections, tiling)
  partners_split(index, masks.tile, tiling.swaps, masks.all + 1)
  corner_plus_offset(first, offset, masks.free, masks.tile, 0, index)
  corner_plus_offset(first, offset, masks.free, masks.tile, 0, partner_of(index, tiling.swaps))
}

// `after` is `before` with the waiting tiles traded, if there are any.
spec fn has_caught_up(
  before: Sections,
  after: Sections,
  tiling: Tiling,
  waiting: Pair?,
  corner: Size,
) -> Bool {
  every index in 0..=tiling.masks.all {
    after.has_moved(
      before,
      index,
      tiling.swaps,
      waiting is not none and is_traded_at(corner, tiling.masks.tile, index, tiling.swaps),
    )
  }
}

proof fn catch_up(
  start: Sections,
  before: Sections,
  after: Sections,
  tiling: Tiling,
  count: Int,
  waiting: (Pair?, Size),
  index: Size,
) {
  require is_under_way(start, before, tiling, count, waiting.0, waiting.1),
    index <= tiling.masks.all
  require has_caught_up(before, after, tiling, waiting.0, waiting.1)
  claim after.has_moved(start, index, tiling.swaps, is_reached(start, tiling, index, count))

  partners_pair_up(index, tiling.swaps, tiling.masks.all + 1)
}

proof fn one_more_tile(
  start: Sections,
  before: Sections,
  after: Sections,
  tiling: Tiling,
  at: Int,
  was: (Pair?, Size),
  now: (Pair?, Size),
) {
  require is_under_way(start, before, tiling, at, was.0, was.1),
    0 <= at < subset_count(tiling.corner_mask)

  spec offset = nth_subset(at, tiling.corner_mask)
  spec here = first_corner(start, tiling) | offset

  require if here > partner_of(here, tiling.swaps) {
    identical(after, before) and now == was
  } else {
    has_caught_up(before, after, tiling, was.0, was.1)
      and now.1 == here
      and now.0 is some(tiles)
      and tiling.has_tiles(tiles, now.1)
      and start.hold(now.1, tiling)
  }

  claim is_under_way(start, after, tiling, at + 1, now.0, now.1)

  is_kept = here <= partner_of(here, tiling.swaps)
  prove every index in 0..=tiling.masks.all {
    if is_kept and is_traded_at(here, tiling.masks.tile, index, tiling.swaps) {
      is_reached(start, tiling, index, at + 1) and not is_reached(start, tiling, index, at)
    } else {
      is_reached(start, tiling, index, at + 1) == is_reached(start, tiling, index, at)
    }
  } by {
    one_tile_moves_it(start, tiling, offset, index)
    if tile_for(start, tiling, index) is some(own) { visits_one_more(own, at, tiling.corner_mask) }
  }

  if is_kept {
    prove every index in 0..=tiling.masks.all {
      after.has_moved(start, index, tiling.swaps, is_reached(start, tiling, index, at))
    } by {
      catch_up(start, before, after, tiling, at, was, index)
    }
  }
}

proof fn tiles_cover_what_crosses(sections: Sections, tiling: Tiling, index: Size) {
  require are_sections(sections, tiling), sections.hold(first_corner(sections, tiling), tiling)
  require index <= tiling.masks.all
  claim (tile_for(sections, tiling, index) is not none) == crosses(sections, tiling, index)

  (other, masks) = (partner_of(index, tiling.swaps), tiling.masks)
  partners_pair_up(index, tiling.swaps, masks.all + 1)
  held_by_fixed_bits(sections, tiling, other)
  corner_is_in_section(tiling, index, other & masks.top)
  corner_is_in_section(tiling, other, index & masks.top)
}

proof fn corner_is_in_section(tiling: Tiling, index: Size, later: Size) {
  spec (start, corner) = (index & tiling.masks.top, index & ~tiling.masks.tile)

  require index <= tiling.masks.all, later <= tiling.masks.all, (later & tiling.masks.top) == later

  claim start <= corner and (later <= start or corner < later)

  masks_are_nested(tiling)
  prove (corner & tiling.masks.top) == start
  section_of(corner, start, tiling.section_size, tiling.masks.all + 1)
  section_of(later, start, tiling.section_size, tiling.masks.all + 1)
}

proof fn crossing_is_trading(start: Sections, now: Sections, tiling: Tiling) {
  require are_sections(start, tiling), have_same_places(start, now)
  require every index in 0..=tiling.masks.all {
    now.has_moved(start, index, tiling.swaps, crosses(start, tiling, index))
  }

  claim have_traded(start, now, tiling.swaps)

  (near, far, size) = (start.near_start, start.far_start, tiling.section_size)
  section_of(far, near, size, tiling.masks.all + 1)
  prove every index in 0..=tiling.masks.all {
    now.has_moved(
      start,
      index,
      tiling.swaps,
      (0 <= index - near < size and 0 <= partner_of(index, tiling.swaps) - far < size)
        or (0 <= index - far < size and 0 <= partner_of(index, tiling.swaps) - near < size),
    )
  } by {
    partners_pair_up(index, tiling.swaps, tiling.masks.all + 1)
    section_of(index, near, size, tiling.masks.all + 1)
    section_of(index, far, size, tiling.masks.all + 1)
    section_of(partner_of(index, tiling.swaps), near, size, tiling.masks.all + 1)
    section_of(partner_of(index, tiling.swaps), far, size, tiling.masks.all + 1)
  }
}

proof fn nothing_to_trade(start: Sections, tiling: Tiling) {
  require are_sections(start, tiling), not start.hold(first_corner(start, tiling), tiling)
  claim have_traded(start, start, tiling.swaps)

  prove every index in 0..=tiling.masks.all { not start.hold(index, tiling) } by {
    held_by_fixed_bits(start, tiling, index)
  }

  crossing_is_trading(start, start, tiling)
}

proof fn last_tile(
  start: Sections,
  before: Sections,
  after: Sections,
  tiling: Tiling,
  waiting: Pair?,
  corner: Size,
) {
  spec count = subset_count(tiling.corner_mask)

  require is_under_way(start, before, tiling, count, waiting, corner),
    have_same_places(start, after)
  require start.hold(first_corner(start, tiling), tiling),
    has_caught_up(before, after, tiling, waiting, corner)

  claim have_traded(start, after, tiling.swaps)

  prove every index in 0..=tiling.masks.all {
    after.has_moved(start, index, tiling.swaps, crosses(start, tiling, index))
  } by {
    catch_up(start, before, after, tiling, count, (waiting, corner), index)
    tiles_cover_what_crosses(start, tiling, index)
  }

  crossing_is_trading(start, after, tiling)
}
