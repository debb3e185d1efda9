// The vector code of reordering. It only loads, shuffles and stores, so no number changes.
//
// When pairs of positions are swapped, each amplitude trades places with one *partner*, which may
// be itself. A *tile* is the amplitudes whose indexes differ only in the lowest few bits, and in
// the bits that those are swapped with. Its partners form another tile, and both are read in long
// runs.
import ../planning/layout { Swap }
import ./bits { subsets }
import ./rows { interleave, load, store }

const amplitudes_per_cache_line = 4

pub fn partner(index: Size, swaps: [Swap]) -> Size {
  var swapped: Int = index
  for pair in swaps {
    differs = ((index >> pair.low) ^ (index >> pair.high)) & 1
    swapped ^= (differs << pair.low) | (differs << pair.high)
  }

  swapped
}

// Where an amplitude and its partner begin, counted in parts.
pub data Pair { here: Size, there: Size }

pub fn Pair.of(index: Size, partner_index: Size) -> Pair {
  Pair { here: 2 * index, there: 2 * partner_index }
}

// What moves as one piece.
type Piece =
  // Position 0 stays, so two neighboring amplitudes stay together.
  | neighbors
  // Position 0 is swapped, so two rows, this many parts apart, are interleaved as they move.
  | square(Size)
  // Position 0 is swapped, and neighbors leave for different sections.
  | single

pub type Tiling {
  pub readonly swaps: List<Swap>,
  pub readonly section_size: Size,
  // The bits of an index that tell apart the tiles that two sections trade.
  pub readonly corner_mask: Size,
  piece: Piece,
  // Where a tile's pieces and cache lines are, counted in parts from its corner.
  pieces: List<Pair>,
  lines: List<Size>,
}

pub fn Tiling.new(swaps: [Swap], size: Size, section_size: Size, least_bits: Size) -> Tiling {
  // Choosing two sections fixes the top bits of an index and of its partner.
  top = size - section_size
  free = (size - 1) & ~(top | partner(top, swaps))

  var tile_mask: Size = 0
  for position in 0..free.bit_width() {
    if tile_mask.count_ones() >= least_bits { break }
    tile_mask |= ((1 << position) | partner(1 << position, swaps)) & free
  }

  across = partner(1, swaps)
  Tiling {
    swaps,
    section_size,
    corner_mask: free & ~tile_mask,
    piece: if (free & 1) == 0 {
      :single
    } else if across == 1 {
      :neighbors
    } else {
      :square(2 * across)
    },
    pieces: subsets(tile_mask & ~(1 | across)).map(index => Pair.of(index, partner(index, swaps))),
    lines: subsets(tile_mask & ~(amplitudes_per_cache_line - 1)).map(index => Size(2 * index)),
  }
}

// Trades a tile of `near` with one of `far`, or with another of its own if `far` is empty.
pub simd fn trade_tiles(
  edit near: [F64],
  edit far: [F64],
  tiling: Tiling,
  tiles: Pair,
  next: Pair,
) {
  is_one_section = far.is_empty()
  is_one_tile = is_one_section and tiles.here == tiles.there
  for count, offset in tiling.pieces {
    if tiling.lines.get(count) is some(line) {
      near.prefetch(next.here + line)
      if is_one_section {
        near.prefetch(next.there + line)
      } else {
        far.prefetch(next.there + line)
      }
    }

    // A tile that's its own partner has both ends of each trade.
    if is_one_tile and offset.here > offset.there { continue }
    (here, there) = (tiles.here + offset.here, tiles.there + offset.there)
    match tiling.piece {
      :neighbors => trade_rows<4>(edit near, here, edit far, there)
      :square(gap) => trade_squares(edit near, here, edit far, there, gap)
      :single => trade_rows<2>(edit near, here, edit far, there)
    }
  }
}

inline fn trade_rows<lanes>(edit near: [F64], here: Int, edit far: [F64], there: Int) {
  leaving = load<lanes>(near, here)
  edit other = if far.is_empty() { near } else { far }
  arriving = load<lanes>(other, there)
  store(edit other, there, leaving)
  store(edit near, here, arriving)
}

inline fn trade_squares(edit near: [F64], here: Int, edit far: [F64], there: Int, gap: Size) {
  leaving = interleave(load<4>(near, here), load<4>(near, here + gap))
  edit other = if far.is_empty() { near } else { far }
  arriving = interleave(load<4>(other, there), load<4>(other, there + gap))
  store(edit other, there, leaving.0)
  store(edit other, there + gap, leaving.1)
  store(edit near, here, arriving.0)
  store(edit near, here + gap, arriving.1)
}
