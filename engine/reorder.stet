// Swaps any number of pairs of positions in one pass over a state, in place. It only loads,
// shuffles and stores, so no number changes.
//
// Under such swaps each amplitude trades places with one *partner*, which may be itself. A *tile*
// is the amplitudes whose indexes differ only in the lowest few bits, and in the bits that those
// are swapped with. Its partners form another tile, and both consist of whole cache lines.
import /planning/layout { Swap }
import ./bits { each_subset, subsets }
import ./rows { interleave, load, store }

// Two tiles of 2^10 amplitudes fit in a first-level cache of 32 KB.
const tile_bits = 10
const amplitudes_per_cache_line = 4

// Returns the number of amplitudes that changed places. No position may be in two of the swaps.
pub fn swap_positions(edit parts: [F64], swaps: [Swap]) -> Size {
  swap_in_tiles(edit parts, swaps, tile_bits)
}

fn swap_in_tiles(edit parts: [F64], swaps: [Swap], least_tile_bits: Size) -> Size {
  require parts.size >= 2, parts.size.is_power_of_two(), least_tile_bits >= 1
  require are_separate(swaps, parts.size / 2)

  if swaps.is_empty() { return 0 }
  size = parts.size / 2
  tiling = Tiling.new(swaps, size - 1, least_tile_bits)

  // Each pair of tiles waits until the next is known, so that the next can be fetched meanwhile.
  var waiting: Pair? = none
  each_subset(tiling.corner_mask, corner => {
    next = Pair.of(corner, swaps)
    if next.here > next.there { return }
    if waiting is some(tiles) { trade_tiles(edit parts, tiling, tiles, next) }
    waiting = next
  })

  if waiting is some(tiles) { trade_tiles(edit parts, tiling, tiles, tiles) }

  // An amplitude stays only if its index has two equal bits for every swap.
  size - (size >> swaps.size)
}

// Whether the swaps name different bits of an index that's less than `size`.
fn are_separate(swaps: [Swap], size: Size) -> Bool {
  var used = 0
  for pair in swaps { used |= (1 << pair.low) | (1 << pair.high) }
  used < size and used.count_ones() == 2 * swaps.size
}

fn partner(index: Size, swaps: [Swap]) -> Size {
  var swapped: Int = index
  for pair in swaps {
    differs = ((index >> pair.low) ^ (index >> pair.high)) & 1
    swapped ^= (differs << pair.low) | (differs << pair.high)
  }

  swapped
}

// Where an amplitude and its partner begin, counted in parts.
data Pair { here: Size, there: Size }

fn Pair.of(index: Size, swaps: [Swap]) -> Pair {
  Pair { here: 2 * index, there: 2 * partner(index, swaps) }
}

// What moves as one piece.
type Piece =
  // Position 0 stays, so two neighboring amplitudes do too.
  | neighbors
  // Position 0 is swapped, so two rows, this many parts apart, are interleaved as they move.
  | square(Size)

type Tiling {
  piece: Piece,
  // The bits of an index that tell tiles apart.
  corner_mask: Size,
  // Where a tile's pieces and cache lines are, counted in parts from its corner.
  pieces: List<Pair>,
  lines: List<Size>,
}

// Divides into tiles the indexes that differ in the bits of `free`.
fn Tiling.new(swaps: [Swap], free: Size, least_bits: Size) -> Tiling {
  var tile_mask: Size = 0
  for position in 0..free.bit_width() {
    if tile_mask.count_ones() >= least_bits { break }
    tile_mask |= ((1 << position) | partner(1 << position, swaps)) & free
  }

  across = partner(1, swaps)
  Tiling {
    piece: if across == 1 { :neighbors } else { :square(2 * across) },
    corner_mask: free & ~tile_mask,
    pieces: subsets(tile_mask & ~(1 | across)).map(index => Pair.of(index, swaps)),
    lines: subsets(tile_mask & ~(amplitudes_per_cache_line - 1)).map(index => Size(2 * index)),
  }
}

simd fn trade_tiles(edit parts: [F64], tiling: Tiling, tiles: Pair, next: Pair) {
  for count, offset in tiling.pieces {
    if tiling.lines.get(count) is some(line) {
      parts.prefetch(next.here + line)
      parts.prefetch(next.there + line)
    }

    // A tile that's its own partner has both ends of each trade.
    if tiles.here == tiles.there and offset.here > offset.there { continue }
    (here, there) = (tiles.here + offset.here, tiles.there + offset.there)
    match tiling.piece {
      :neighbors => {
        (leaving, arriving) = (load<4>(parts, here), load<4>(parts, there))
        store(edit parts, here, arriving)
        store(edit parts, there, leaving)
      }
      :square(gap) => {
        leaving = interleave(load<4>(parts, here), load<4>(parts, here + gap))
        arriving = interleave(load<4>(parts, there), load<4>(parts, there + gap))
        store(edit parts, here, arriving.0)
        store(edit parts, here + gap, arriving.1)
        store(edit parts, there, leaving.0)
        store(edit parts, there + gap, leaving.1)
      }
    }
  }
}
