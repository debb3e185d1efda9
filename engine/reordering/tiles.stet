// The vector code of reordering. It only loads, shuffles and stores, so no number changes.
//
// A *tile* is the amplitudes whose indexes differ only in the lowest few bits, and in the bits that
// those are swapped with. Its partners form another tile, and both are read in long runs.
import ../../planning/layout { Swap, are_disjoint }
import ../bits { is_visited, nth_subset, subset_count, subsets, visits_one_more }
import ./partners {
  are_in_range, index_limit, is_pass, last_index_stays, partner, partner_of, partner_of_a_power,
  partners_combine, partners_pair_up,
}
import ../rows {
  amplitude_in, interleave, load, load_transposed, row_and_lane, store, store_four, transposed,
}

part proofs/trades, proofs/tilings, proofs/patches, proofs/tiles

const amplitudes_per_cache_line = 4

// Where an amplitude and its partner begin, counted in parts.
pub data Pair { here: Size, there: Size }

pub fn Pair.of(index: Size, partner_index: Size) -> Pair {
  Pair { here: 2 * index, there: 2 * partner_index }
}

// A *patch* is as much of a tile as moves at once. A gap is how many parts apart its rows are.
type Patch =
  // Positions 0 and 1 stay, so a row of four amplitudes stays together.
  | row
  // One of them is swapped, so two rows are interleaved as they move.
  | rows_by_ones(Size)
  | rows_by_twos(Size)
  // Both are, so four rows are transposed.
  | square(Size, Size)
  // The rest are for when a row would leave for two sections, or position 0 is swapped with 1.
  | half_row
  | half_rows(Size)
  | single

// Returns the patch, and the bits of an index that tell apart its amplitudes.
fn choose_patch(swaps: [Swap], free: Size) -> (Patch, Size) {
  proved require are_disjoint(swaps) and are_in_range(swaps)
  proved require (free & 2) == 0
    or (partner_of(partner_of(1, swaps), swaps) == 1
      and partner_of(partner_of(2, swaps), swaps) == 2)
  claim result.0.suits(result.1, partner_of(1, swaps), partner_of(2, swaps))
  claim grows_from(result.1, free & 3, partner_of(1, swaps), partner_of(2, swaps))

  proof partner_of_a_power(0, swaps)
  proof partner_of_a_power(1, swaps)
  (first, second) = (partner(1, swaps), partner(2, swaps))
  if (free & 1) == 0 { return (:single, 0) }
  if (free & 2) == 0 or first == 2 {
    return (if first == 1 { :half_row } else { :half_rows(2 * first) }, 1 | first)
  }

  patch: Patch = match (first, second) {
    (1, 2) => :row
    (_, 2) => :rows_by_ones(2 * first)
    (1, _) => :rows_by_twos(2 * second)
    else => :square(2 * first, 2 * second)
  }

  (patch, 3 | first | second)
}

pub type Tiling {
  pub readonly swaps: List<Swap>,
  pub readonly section_size: Size,
  // The bits of an index that tell apart the tiles that two sections trade.
  pub readonly corner_mask: Size,
  patch: Patch,
  // Where a tile's patches and cache lines are, counted in parts from its corner.
  patches: List<Pair>,
  lines: List<Size>,
  pub readonly masks: Masks,
}
  claim @masks.are_for(@swaps, @section_size) and @corner_mask == @masks.free & ~@masks.tile
  claim @patch.suits(@masks.patch, partner_of(1, @swaps), partner_of(2, @swaps))
  claim @patches.size == subset_count(@masks.offsets())
  claim every at, pair in @patches {
    pair.here == 2 * nth_subset(at, @masks.offsets())
      and pair.there == 2 * partner_of(nth_subset(at, @masks.offsets()), @swaps)
  }

// The bits that an index has, and those that tell apart the sections, the amplitudes that two
// sections trade, the amplitudes of a tile, and those of a patch.
pub data Masks { all: Size, top: Size, free: Size, tile: Size, patch: Size }

internal fn Tiling.new(swaps: [Swap], size: Size, section_size: Size, least_bits: Size) -> Tiling {
  proved require is_pass(swaps, size) and section_size.is_power_of_two() and section_size <= size
  claim result.swaps == swaps
    and result.section_size == section_size
    and result.masks.all == size - 1

  // Choosing two sections fixes the top bits of an index and of its partner.
  top = size - section_size
  free = (size - 1) & ~(top | partner(top, swaps))
  proof free_is_closed(top, swaps, size)
  tile_mask = choose_tile(swaps, free, least_bits, proof_only(size))
  proof if (free & 2) != 0 {
    partners_pair_up(1, swaps, size)
    partners_pair_up(2, swaps, size)
  }

  (patch, inside) = choose_patch(swaps, free)
  proof patch_is_closed(inside, tile_mask, swaps, size)
  Tiling {
    swaps,
    section_size,
    corner_mask: free & ~tile_mask,
    patch,
    patches: subsets(tile_mask & ~inside).map(index => Pair.of(index, partner(index, swaps))),
    lines: subsets(tile_mask & ~(amplitudes_per_cache_line - 1)).map(index => Size(2 * index)),
    masks: Masks { all: size - 1, top, free, tile: tile_mask, patch: inside },
  }
}

// Returns the bits of an index that tell apart a tile's amplitudes.
fn choose_tile(swaps: [Swap], free: Size, least_bits: Size, size: ProofOnly<Size>) -> Size {
  proved require is_pass(swaps, size) and free < size and is_closed(free, swaps)
  claim result <= free
  claim is_closed(result, swaps) and (result & ~free) == 0 and (result & 3) == (free & 3)

  var tile_mask: Size = 0
  proof last_index_stays(swaps, size)
  for position in 0..free.bit_width() {
    invariant is_closed(tile_mask, swaps) and (tile_mask & ~free) == 0
    invariant (free & ((1 << position) - 1) & ~tile_mask) == 0

    // A tile has whole rows, as a patch does.
    if position >= 2 and tile_mask.count_ones() >= least_bits { break }
    both = (1 << position) | partner(1 << position, swaps)
    proof {
      pair_is_closed(1 << position, swaps, size)
      partners_combine(both, free, swaps)
      partners_combine(tile_mask, both & free, swaps)
    }

    tile_mask |= both & free
  }

  tile_mask
}

// Trades a tile of `near` with one of `far`, or with another of its own if `far` is empty.
// `corner` is the index of the near tile's first amplitude.
internal simd fn trade_tiles(
  edit near: [F64],
  edit far: [F64],
  tiling: Tiling,
  tiles: Pair,
  next: Pair,
  corner: ProofOnly<Size>,
) {
  spec start = tiling.sections_at(corner, old near, old far)
  proved require start.have_size(tiling.section_size) and tiling.has_tiles(tiles, corner)

  // Each amplitude of the two tiles is now in its partner's place, and no other has changed.
  claim every index in 0..=tiling.masks.all {
    tiling.sections_at(corner, near, far).has_moved(
      start,
      index,
      tiling.swaps,
      is_traded_at(corner, tiling.masks.tile, index, tiling.swaps),
    )
  }

  is_one_section = far.is_empty()
  is_one_tile = is_one_section and tiles.here == tiles.there
  lines_per_patch = tiling.lines.size.ceil_div(tiling.patches.size)
  var fetched: Size = 0
  for at, offset in tiling.patches {
    for line in tiling.lines[fetched..].first_items(lines_per_patch) {
      near.prefetch(next.here + line)
      if is_one_section {
        near.prefetch(next.there + line)
      } else {
        far.prefetch(next.there + line)
      }

      fetched += 1
    }

    // A tile that's its own partner has both ends of each trade.
    spec before = tiling.sections_at(corner, near, far)
    if not is_one_tile or offset.here <= offset.there {
      (here, there) = (tiles.here + offset.here, tiles.there + offset.there)
      trade_patches(edit near, here, edit far, there, tiling.patch)
    }

    proof one_more_patch(
      tiling,
      start,
      before,
      tiling.sections_at(corner, near, far),
      tiles,
      corner,
      at,
    )
  }
}

inline fn trade_patches(edit near: [F64], here: Int, edit far: [F64], there: Int, patch: Patch) {
  claim is_trade(old near, old far, near, far, here, there, patch.shape())

  match patch {
    :row => trade_rows<8>(edit near, here, edit far, there)
    :rows_by_ones(gap) => trade_two<8, 2>(edit near, here, edit far, there, gap)
    :rows_by_twos(gap) => trade_two<8, 4>(edit near, here, edit far, there, gap)
    :square(first, second) => trade_squares(edit near, here, edit far, there, (first, second))
    :half_row => trade_rows<4>(edit near, here, edit far, there)
    :half_rows(gap) => trade_two<4, 2>(edit near, here, edit far, there, gap)
    :single => trade_rows<2>(edit near, here, edit far, there)
  }
}

inline fn trade_rows<lanes>(edit near: [F64], here: Int, edit far: [F64], there: Int) {
  claim is_trade(old near, old far, near, far, here, there, :one_row(lanes))

  leaving = load<lanes>(near, here)
  edit other = if far.is_empty() { near } else { far }
  arriving = load<lanes>(other, there)
  store(edit other, there, leaving)
  store(edit near, here, arriving)
}

inline fn trade_two<lanes, run>(
  edit near: [F64],
  here: Int,
  edit far: [F64],
  there: Int,
  gap: Size,
) {
  claim is_trade(old near, old far, near, far, here, there, :two_rows(lanes, run, gap))

  leaving = interleave<lanes, run>(load<lanes>(near, here), load<lanes>(near, here + gap))
  edit other = if far.is_empty() { near } else { far }
  arriving = interleave<lanes, run>(load<lanes>(other, there), load<lanes>(other, there + gap))
  store(edit other, there, leaving.0)
  store(edit other, there + gap, leaving.1)
  store(edit near, here, arriving.0)
  store(edit near, here + gap, arriving.1)
}

inline fn trade_squares(
  edit near: [F64],
  here: Int,
  edit far: [F64],
  there: Int,
  gaps: (Size, Size),
) {
  claim is_trade(old near, old far, near, far, here, there, :four_rows(gaps.0, gaps.1))

  leaving = load_transposed(near, here, gaps)
  edit other = if far.is_empty() { near } else { far }
  arriving = load_transposed(other, there, gaps)
  store_four(edit other, there, gaps, leaving)
  store_four(edit near, here, gaps, arriving)
}
