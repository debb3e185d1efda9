// Swaps any number of pairs of positions in one pass over a state, in place.
//
// A thread can only edit whole slices, so a large state is cut into *sections*, and each two
// sections make their trades by themselves.
import parallel
import ../../planning/layout { Swap }
import ../bits { is_visited, next_subset, nth_subset, subset_count, visits_one_more }
import ./partners {
  are_separate, count_displaced, displaced_by, is_pass, partner, partner_of, partners_combine,
  partners_pair_up,
}
import ../rows { amplitude_in }
import ./tiles {
  Pair, Sections, Tiling, corner_plus_offset, is_traded_at, masks_are_nested, partners_split,
  section_of, trade_tiles, union_is_within,
}

part proofs/sections, proofs/halves

// Each amplitude has every bit that its partner had.
pub spec fn is_reordered(after: [F64], before: [F64], swaps: [Swap]) -> Bool {
  after.size == before.size and every index in 0..after.size / 2 {
    identical(amplitude_in(after, index), amplitude_in(before, partner_of(index, swaps)))
  }
}

// Making the same swaps again gives the list back exactly.
pub proof fn a_pass_undoes_itself(start: [F64], middle: [F64], end: [F64], swaps: [Swap]) {
  require start.size % 2 == 0, is_pass(swaps, start.size / 2)
  require is_reordered(middle, start, swaps), is_reordered(end, middle, swaps)
  claim identical(end, start)

  prove every at in 0..start.size { identical(end[at], start[at]) } by {
    partners_pair_up(at / 2, swaps, start.size / 2)
  }
}

// The sizes that the work is divided into. Tests pass small ones, to reach every path cheaply.
data PassSizes {
  // Two tiles of 2^10 amplitudes fit in a first-level cache of 32 KB.
  tile_bits: Size where it >= 1 = 10,
  // A section of fewer amplitudes isn't worth a thread.
  least_section: Size where it.is_power_of_two() = 1 << 15,
}

// Eight sections keep four threads busy, which is about all that a laptop's memory can feed.
const most_sections = 8

// Returns the number of amplitudes that changed places. No position may be in two of the swaps.
pub fn swap_positions(edit parts: [F64], swaps: [Swap]) -> Size {
  claim is_pass(swaps, parts.size / 2) and result == displaced_by(swaps, parts.size / 2)
  claim is_reordered(parts, old parts, swaps)

  swap_in_sizes(edit parts, swaps, PassSizes {})
}

fn swap_in_sizes(edit parts: [F64], swaps: [Swap], sizes: PassSizes) -> Size {
  require parts.size >= 2, parts.size.is_power_of_two()
  claim is_pass(swaps, parts.size / 2) and result == displaced_by(swaps, parts.size / 2)
  claim is_reordered(parts, old parts, swaps)

  size = parts.size / 2
  if not are_separate(swaps, size) { panic("a pass's swaps have to name different positions") }
  section_size = min(size, max(size / most_sections, sizes.least_section))
  tiling = Tiling.new(swaps, size, section_size, sizes.tile_bits)
  swap_within(edit parts, 0, tiling)
  proof all_pair_up(tiling)
  count_displaced(swaps, size)
}

// Makes the trades that have both ends in `parts`, whose first amplitude has the index `start`.
// allow(may-not-terminate): each call halves its slices, and there are at most eight sections.
fn swap_within(edit parts: [F64], start: Size, tiling: Tiling) {
  require is_whole_sections(tiling, start, parts.size)
  claim has_taken(parts, old parts, start, old parts, start, tiling.swaps)

  if parts.size <= 2 * tiling.section_size {
    var no_other = List<F64>()
    return trade_sections(edit parts, start, edit no_other, start, tiling)
  }

  middle = start + parts.size / 4
  proof halves_are_whole(tiling, start, parts.size)
  parts.edit_split(parts.size / 2, (edit front, edit back) => {
    _ = parallel.both_complete(
      () => swap_within(edit front, start, tiling),
      () => swap_within(edit back, middle, tiling),
    )
    swap_between(edit front, start, edit back, middle, tiling)
  })

  proof all_pair_up(tiling)
}

// Makes the trades that have one end in `near` and the other in `far`.
// allow(may-not-terminate): each call halves its slices, and there are at most eight sections.
fn swap_between(
  edit near: [F64],
  near_start: Size,
  edit far: [F64],
  far_start: Size,
  tiling: Tiling,
) {
  require is_whole_sections(tiling, near_start, near.size)
  require is_whole_sections(tiling, far_start, far.size)
  require near.size == far.size and near_start + near.size / 2 <= far_start
  claim has_taken(near, old near, near_start, old far, far_start, tiling.swaps)
  claim has_taken(far, old far, far_start, old near, near_start, tiling.swaps)

  if near.size <= 2 * tiling.section_size {
    return trade_sections(edit near, near_start, edit far, far_start, tiling)
  }

  (near_middle, far_middle) = (near_start + near.size / 4, far_start + far.size / 4)
  proof halves_are_whole(tiling, near_start, near.size)
  proof halves_are_whole(tiling, far_start, far.size)
  proof all_pair_up(tiling)
  near.edit_split(near.size / 2, (edit near_front, edit near_back) => {
    far.edit_split(far.size / 2, (edit far_front, edit far_back) => {
      _ = parallel.both_complete(
        () => swap_between(edit near_front, near_start, edit far_front, far_start, tiling),
        () => swap_between(edit near_back, near_middle, edit far_back, far_middle, tiling),
      )
      _ = parallel.both_complete(
        () => swap_between(edit near_front, near_start, edit far_back, far_middle, tiling),
        () => swap_between(edit near_back, near_middle, edit far_front, far_start, tiling),
      )
    })
  })
}

// The two functions above test this as they run, since Stet can't yet use a claim that relies on a
// `proved require` of a function that calls itself through `both_complete`.
fn is_whole_sections(tiling: Tiling, start: Size, part_count: Int) -> Bool {
  2 * tiling.section_size <= part_count
    and 2 * start + part_count <= 2 * (tiling.masks.all + 1)
    and part_count.is_power_of_two()
    and (start & tiling.masks.top) == start
}

// If the two starts are the same, the trades are inside `near`, and `far` is empty.
fn trade_sections(
  edit near: [F64],
  near_start: Size,
  edit far: [F64],
  far_start: Size,
  tiling: Tiling,
) {
  spec start = Sections { near: old near, near_start, far: old far, far_start }
  proved require are_sections(start, tiling)
  claim if near_start == far_start {
    has_taken(near, old near, near_start, old near, near_start, tiling.swaps)
  } else {
    has_taken(near, old near, near_start, old far, far_start, tiling.swaps)
      and has_taken(far, old far, far_start, old near, near_start, tiling.swaps)
  }

  // This is the first index in `near` whose partner is in `far`, if any is.
  first = near_start | partner(far_start, tiling.swaps)
  inside = tiling.section_size - 1
  proof first_is_a_corner(start, tiling)
  if (first & ~inside) != near_start or (partner(first, tiling.swaps) & ~inside) != far_start {
    proof nothing_to_trade(start, tiling)
    return
  }

  // Each pair of tiles waits until the next is known, so that the next can be fetched meanwhile.
  var waiting: Pair? = none, corner: Size = 0
  spec var waiting_at: Size = 0
  for at in 0..1 << tiling.corner_mask.count_ones() {
    invariant corner == nth_subset(at, tiling.corner_mask)
    invariant is_under_way(
      start,
      Sections { near, near_start, far, far_start },
      tiling,
      at,
      waiting,
      waiting_at,
    )

    spec (before, was_waiting, was_at) =
      (Sections { near, near_start, far, far_start }, waiting, waiting_at)
    proof corner_is_held(start, tiling, corner)
    (here, there) = (first | corner, partner(first | corner, tiling.swaps))
    if here <= there {
      next = Pair.of(here & inside, there & inside)
      if waiting is some(tiles) {
        trade_tiles(edit near, edit far, tiling, tiles, next, proof_only(waiting_at))
      }

      waiting = next
      spec waiting_at = here
    }

    proof one_more_tile(
      start,
      before,
      Sections { near, near_start, far, far_start },
      tiling,
      at,
      (was_waiting, was_at),
      (waiting, waiting_at),
    )
    corner = next_subset(corner, tiling.corner_mask)
  }

  spec nearly_done = Sections { near, near_start, far, far_start }
  if waiting is some(tiles) {
    trade_tiles(edit near, edit far, tiling, tiles, tiles, proof_only(waiting_at))
  }

  proof last_tile(
    start,
    nearly_done,
    Sections { near, near_start, far, far_start },
    tiling,
    waiting,
    waiting_at,
  )
}
