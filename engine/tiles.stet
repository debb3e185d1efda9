// The vector code of reordering. It only loads, shuffles and stores, so no number changes.
//
// A *tile* is the amplitudes whose indexes differ only in the lowest few bits, and in the bits that
// those are swapped with. Its partners form another tile, and both are read in long runs.
import ../planning/layout { Swap }
import ./bits { subsets }
import ./partners { partner }
import ./rows { interleave, load, load_transposed, row_and_lane, store, store_four, transposed }

part proofs/trades

const amplitudes_per_cache_line = 4

// Where an amplitude and its partner begin, counted in parts.
pub data Pair { here: Size, there: Size }

pub fn Pair.of(index: Size, partner_index: Size) -> Pair {
  Pair { here: 2 * index, there: 2 * partner_index }
}

// What moves as one piece. A gap is how many parts apart the piece's rows are.
type Piece =
  // Positions 0 and 1 stay, so a row of four amplitudes stays together.
  | row
  // One of them is swapped, so two rows are interleaved as they move.
  | rows_by_ones(Size)
  | rows_by_twos(Size)
  // Both are, so four rows are transposed.
  | square(Size, Size)
  // The rest are for when a row would leave for two sections, or position 0 is swapped with 1.
  | half_row
  | half_rows(Size)
  | single

// Returns the piece, and the bits of an index that tell apart its amplitudes.
fn choose_piece(swaps: [Swap], free: Size) -> (Piece, Size) {
  (first, second) = (partner(1, swaps), partner(2, swaps))
  if (free & 1) == 0 { return (:single, 0) }
  if (free & 2) == 0 or first == 2 {
    return (if first == 1 { :half_row } else { :half_rows(2 * first) }, 1 | first)
  }

  piece: Piece = match (first, second) {
    (1, 2) => :row
    (_, 2) => :rows_by_ones(2 * first)
    (1, _) => :rows_by_twos(2 * second)
    else => :square(2 * first, 2 * second)
  }

  (piece, 3 | first | second)
}

pub type Tiling {
  pub readonly swaps: List<Swap>,
  pub readonly section_size: Size,
  // The bits of an index that tell apart the tiles that two sections trade.
  pub readonly corner_mask: Size,
  piece: Piece,
  // Where a tile's pieces and cache lines are, counted in parts from its corner.
  pieces: List<Pair>,
  lines: List<Size>,
}

pub fn Tiling.new(swaps: [Swap], size: Size, section_size: Size, least_bits: Size) -> Tiling {
  // Choosing two sections fixes the top bits of an index and of its partner.
  top = size - section_size
  free = (size - 1) & ~(top | partner(top, swaps))

  var tile_mask: Size = 0
  for position in 0..free.bit_width() {
    // A tile has whole rows, as a piece does.
    if position >= 2 and tile_mask.count_ones() >= least_bits { break }
    tile_mask |= ((1 << position) | partner(1 << position, swaps)) & free
  }

  (piece, inside) = choose_piece(swaps, free)
  Tiling {
    swaps,
    section_size,
    corner_mask: free & ~tile_mask,
    piece,
    pieces: subsets(tile_mask & ~inside).map(index => Pair.of(index, partner(index, swaps))),
    lines: subsets(tile_mask & ~(amplitudes_per_cache_line - 1)).map(index => Size(2 * index)),
  }
}

// Trades a tile of `near` with one of `far`, or with another of its own if `far` is empty.
pub simd fn trade_tiles(
  edit near: [F64],
  edit far: [F64],
  tiling: Tiling,
  tiles: Pair,
  next: Pair,
) {
  is_one_section = far.is_empty()
  is_one_tile = is_one_section and tiles.here == tiles.there
  lines_per_piece = tiling.lines.size.ceil_div(tiling.pieces.size)
  var fetched: Size = 0
  for offset in tiling.pieces {
    for line in tiling.lines[fetched..].first_items(lines_per_piece) {
      near.prefetch(next.here + line)
      if is_one_section {
        near.prefetch(next.there + line)
      } else {
        far.prefetch(next.there + line)
      }

      fetched += 1
    }

    // A tile that's its own partner has both ends of each trade.
    if is_one_tile and offset.here > offset.there { continue }
    (here, there) = (tiles.here + offset.here, tiles.there + offset.there)
    trade_pieces(edit near, here, edit far, there, tiling.piece)
  }
}

inline fn trade_pieces(edit near: [F64], here: Int, edit far: [F64], there: Int, piece: Piece) {
  claim is_trade(old near, old far, near, far, here, there, piece.shape())

  match piece {
    :row => trade_rows<8>(edit near, here, edit far, there)
    :rows_by_ones(gap) => trade_two<8, 2>(edit near, here, edit far, there, gap)
    :rows_by_twos(gap) => trade_two<8, 4>(edit near, here, edit far, there, gap)
    :square(first, second) => trade_squares(edit near, here, edit far, there, (first, second))
    :half_row => trade_rows<4>(edit near, here, edit far, there)
    :half_rows(gap) => trade_two<4, 2>(edit near, here, edit far, there, gap)
    :single => trade_rows<2>(edit near, here, edit far, there)
  }
}

inline fn trade_rows<lanes>(edit near: [F64], here: Int, edit far: [F64], there: Int) {
  claim is_trade(old near, old far, near, far, here, there, :one_row(lanes))

  leaving = load<lanes>(near, here)
  edit other = if far.is_empty() { near } else { far }
  arriving = load<lanes>(other, there)
  store(edit other, there, leaving)
  store(edit near, here, arriving)
}

inline fn trade_two<lanes, run>(
  edit near: [F64],
  here: Int,
  edit far: [F64],
  there: Int,
  gap: Size,
) {
  claim is_trade(old near, old far, near, far, here, there, :two_rows(lanes, run, gap))

  leaving = interleave<lanes, run>(load<lanes>(near, here), load<lanes>(near, here + gap))
  edit other = if far.is_empty() { near } else { far }
  arriving = interleave<lanes, run>(load<lanes>(other, there), load<lanes>(other, there + gap))
  store(edit other, there, leaving.0)
  store(edit other, there + gap, leaving.1)
  store(edit near, here, arriving.0)
  store(edit near, here + gap, arriving.1)
}

inline fn trade_squares(
  edit near: [F64],
  here: Int,
  edit far: [F64],
  there: Int,
  gaps: (Size, Size),
) {
  claim is_trade(old near, old far, near, far, here, there, :four_rows(gaps.0, gaps.1))

  leaving = load_transposed(near, here, gaps)
  edit other = if far.is_empty() { near } else { far }
  arriving = load_transposed(other, there, gaps)
  store_four(edit other, there, gaps, leaving)
  store_four(edit near, here, gaps, arriving)
}
