// Swaps any number of pairs of positions in one pass over a state, in place.
//
// A thread can only edit whole slices, so a large state is cut into *sections*, and each two
// sections make their trades by themselves.
import parallel
import ../planning/layout { Swap }
import ./bits { next_subset }
import ./partners { are_separate, count_displaced, displaced_by, is_pass, partner }
import ./tiles { Pair, Tiling, trade_tiles }

// The sizes that the work is divided into. Tests pass small ones, to reach every path cheaply.
data Sizes {
  // Two tiles of 2^10 amplitudes fit in a first-level cache of 32 KB.
  tile_bits: Size where it >= 1 = 10,
  // A section of fewer amplitudes isn't worth a thread.
  least_section: Size where it.is_power_of_two() = 1 << 15,
}

// Eight sections keep four threads busy, which is about all that a laptop's memory can feed.
const most_sections = 8

// Returns the number of amplitudes that changed places. No position may be in two of the swaps.
pub fn swap_positions(edit parts: [F64], swaps: [Swap]) -> Size {
  claim is_pass(swaps, parts.size / 2) and result == displaced_by(swaps, parts.size / 2)

  swap_in_sizes(edit parts, swaps, Sizes {})
}

fn swap_in_sizes(edit parts: [F64], swaps: [Swap], sizes: Sizes) -> Size {
  require parts.size >= 2, parts.size.is_power_of_two()

  size = parts.size / 2
  if not are_separate(swaps, size) { panic("a pass's swaps have to name different positions") }
  section_size = min(size, max(size / most_sections, sizes.least_section))
  swap_within(edit parts, 0, Tiling.new(swaps, size, section_size, sizes.tile_bits))
  count_displaced(swaps, size)
}

// Makes the trades that have both ends in `parts`, whose first amplitude has the index `start`.
// allow(may-not-terminate): each call halves its slices, and there are at most eight sections.
fn swap_within(edit parts: [F64], start: Size, tiling: Tiling) {
  if parts.size <= 2 * tiling.section_size {
    var no_other = List<F64>()
    return trade_sections(edit parts, start, edit no_other, start, tiling)
  }

  middle = start + parts.size / 4
  parts.edit_split(parts.size / 2, (edit front, edit back) => {
    _ = parallel.both_complete(
      () => swap_within(edit front, start, tiling),
      () => swap_within(edit back, middle, tiling),
    )
    swap_between(edit front, start, edit back, middle, tiling)
  })
}

// Makes the trades that have one end in `near` and the other in `far`.
// allow(may-not-terminate): each call halves its slices, and there are at most eight sections.
fn swap_between(
  edit near: [F64],
  near_start: Size,
  edit far: [F64],
  far_start: Size,
  tiling: Tiling,
) {
  if near.size <= 2 * tiling.section_size {
    return trade_sections(edit near, near_start, edit far, far_start, tiling)
  }

  (near_middle, far_middle) = (near_start + near.size / 4, far_start + far.size / 4)
  near.edit_split(near.size / 2, (edit near_front, edit near_back) => {
    far.edit_split(far.size / 2, (edit far_front, edit far_back) => {
      _ = parallel.both_complete(
        () => swap_between(edit near_front, near_start, edit far_front, far_start, tiling),
        () => swap_between(edit near_back, near_middle, edit far_back, far_middle, tiling),
      )
      _ = parallel.both_complete(
        () => swap_between(edit near_front, near_start, edit far_back, far_middle, tiling),
        () => swap_between(edit near_back, near_middle, edit far_front, far_start, tiling),
      )
    })
  })
}

// If the two starts are the same, the trades are inside `near`, and `far` is empty.
fn trade_sections(
  edit near: [F64],
  near_start: Size,
  edit far: [F64],
  far_start: Size,
  tiling: Tiling,
) {
  // This is the first index in `near` whose partner is in `far`, if any is.
  first = near_start | partner(far_start, tiling.swaps)
  inside = tiling.section_size - 1
  if (first & ~inside) != near_start or (partner(first, tiling.swaps) & ~inside) != far_start {
    return
  }

  // Each pair of tiles waits until the next is known, so that the next can be fetched meanwhile.
  var waiting: Pair? = none, corner: Size = 0
  spec var waiting_at: Size = 0
  for _ in 0..1 << tiling.corner_mask.count_ones() {
    (here, there) = (first | corner, partner(first | corner, tiling.swaps))
    if here <= there {
      next = Pair.of(here & inside, there & inside)
      if waiting is some(tiles) {
        trade_tiles(edit near, edit far, tiling, tiles, next, proof_only(waiting_at))
      }

      waiting = next
      spec waiting_at = here
    }

    corner = next_subset(corner, tiling.corner_mask)
  }

  if waiting is some(tiles) {
    trade_tiles(edit near, edit far, tiling, tiles, tiles, proof_only(waiting_at))
  }
}
