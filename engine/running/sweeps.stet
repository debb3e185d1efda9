// The vector code that does the most work for each load and store. A *sweep* holds eight rows in
// registers, which differ in three positions. It multiplies them by a table of factors, turns each
// of the three qubits, multiplies by a second table, and stores the rows in any order.
//
// The two bottom positions lie within a row, so a sweep can't turn or flip the qubits there.
// `trade_bottom` takes them out.
import ../../proofs/bit_facts { is_set }
import ../bits { next_subset }
import ./fetch { Fetch }
import ./kernels { Pattern, Spread, cross }
import ../rows { load, load_transposed, store, store_four }

pub const bottom_positions = 2
pub const register_count = 3

pub type Row = [F64; 8]

// The matrix [[1, up], [down, 1]], which takes one multiply-add for each number in the state. If
// it's imaginary, as for a rotation about X, `up` and `down` are multiplied by i.
pub data Turn { up: F64, down: F64, is_imaginary: Bool = false }

pub data Sweep {
  // Where each row is loaded and stored, counted in parts from the first.
  sources: [Size; 8],
  destinations: [Size; 8],
  // Turn k mixes the rows whose numbers differ in bit k. Either all are imaginary, or none is.
  turns: [Turn; register_count],
  turn_count: Size,
  // Each amplitude's factor, before the turns and after them.
  before: [Row; 8]?,
  after: [Row; 8]?,
}

// Whether the sweep moves a row across this bit of an index, or mixes two rows that differ in it.
pub spec fn Sweep.goes_across(self, bit: Int) -> Bool {
  any row in 0..8 {
    is_set(@sources[row], bit) != is_set(@destinations[row], bit)
      or (@turn_count > 0 and is_set(@sources[row], bit) != is_set(@sources[row ^ 1], bit))
      or (@turn_count > 1 and is_set(@sources[row], bit) != is_set(@sources[row ^ 2], bit))
      or (@turn_count > 2 and is_set(@sources[row], bit) != is_set(@sources[row ^ 4], bit))
  }
}

// The pattern picks the first of each eight rows.
pub fn run_sweep(edit block: [F64], pattern: Pattern, sweep: Sweep, edit fetch: Fetch) {
  match (sweep.turn_count, sweep.turns[0].is_imaginary) {
    (0, _) => choose_tables<0, 0>(edit block, pattern, sweep, edit fetch)
    (1, false) => choose_tables<1, 0>(edit block, pattern, sweep, edit fetch)
    (2, false) => choose_tables<2, 0>(edit block, pattern, sweep, edit fetch)
    (_, false) => choose_tables<3, 0>(edit block, pattern, sweep, edit fetch)
    (1, true) => choose_tables<1, 1>(edit block, pattern, sweep, edit fetch)
    (2, true) => choose_tables<2, 1>(edit block, pattern, sweep, edit fetch)
    (_, true) => choose_tables<3, 1>(edit block, pattern, sweep, edit fetch)
  }
}

inline fn choose_tables<turn_count, imaginary>(
  edit block: [F64],
  pattern: Pattern,
  sweep: Sweep,
  edit fetch: Fetch,
) {
  (free, first) = (pattern.free_rows(block), pattern.value)
  match (sweep.before is none, sweep.after is none) {
    (true, true) =>
      sweep_rows<turn_count, imaginary, 0, 0>(edit block, free, first, sweep, edit fetch)
    (false, true) =>
      sweep_rows<turn_count, imaginary, 1, 0>(edit block, free, first, sweep, edit fetch)
    (true, false) =>
      sweep_rows<turn_count, imaginary, 0, 1>(edit block, free, first, sweep, edit fetch)
    (false, false) =>
      sweep_rows<turn_count, imaginary, 1, 1>(edit block, free, first, sweep, edit fetch)
  }
}

// Each shape of sweep gets a loop with no branches. Every address is worked out before the loop,
// since a store whose address comes from memory holds up the loads behind it.
simd fn sweep_rows<turn_count, imaginary, has_before, has_after>(
  edit block: [F64],
  free: Size,
  first: Size,
  sweep: Sweep,
  edit fetch: Fetch,
) {
  require every row in 0..8 { first + free + sweep.sources[row] + 8 <= block.size }
  require every row in 0..8 { first + free + sweep.destinations[row] + 8 <= block.size }

  var before = [Spread.of_row([0.0; 8]); 8], after = [Spread.of_row([0.0; 8]); 8]
  if sweep.before is some(table) {
    for row in 0..8 { before[row] = Spread.of_row(table[row]) }
  }

  if sweep.after is some(table) {
    for row in 0..8 { after[row] = Spread.of_row(table[row]) }
  }

  var at: Size = 0
  for _ in 0..1 << free.count_ones() {
    fetch.rows<2>(block)
    var rows = [[0.0; 8]; 8]
    for row in 0..8 {
      loaded = load<8>(block, first + at + sweep.sources[row])
      rows[row] = if has_before == 1 { before[row].times(loaded) } else { loaded }
    }

    if imaginary == 1 { cross_odd_rows(edit rows) }
    for bit in 0..turn_count { turn<imaginary>(edit rows, 1 << bit, sweep.turns[bit]) }
    if imaginary == 1 { cross_odd_rows(edit rows) }
    for row in 0..8 {
      done = if has_after == 1 { after[row].times(rows[row]) } else { rows[row] }
      store(edit block, first + at + sweep.destinations[row], done)
    }

    at = next_subset(at, free)
  }
}

// Multiplying by i swaps an amplitude's parts, and negates one. Each turn mixes a row whose number
// has an odd count of bits with one that doesn't, so swapping the odd rows once serves all three.
inline fn cross_odd_rows(edit rows: [Row; 8]) {
  for row in 0..8 {
    if is_odd(row) { rows[row] = cross(rows[row]) }
  }
}

inline fn is_odd(row: Size) -> Bool { ((row ^ (row >> 1) ^ (row >> 2)) & 1) == 1 }

inline fn turn<imaginary>(edit rows: [Row; 8], bit: Size, by: Turn) {
  require bit is 1 | 2 | 4

  for row in 0..8 {
    if (row & bit) == 0 {
      (first, second) = (rows[row], rows[row | bit])
      rows[row] = add_multiple<imaginary>(first, by.up, second, is_odd(row))
      rows[row | bit] = add_multiple<imaginary>(second, by.down, first, not is_odd(row))
    }
  }
}

inline fn add_multiple<imaginary>(row: Row, factor: F64, other: Row, is_crossed: Bool) -> Row {
  var signed = [factor; 8], sum = [0.0; 8]
  if imaginary == 1 {
    for lane in 0..8 {
      signed[lane] = if (lane % 2 == 1) == is_crossed { -factor } else { factor }
    }
  }

  for lane in 0..8 { sum[lane] = other[lane].mul_add(signed[lane], row[lane]) }
  sum
}

// Swaps position 0 with the one whose bit is `first`, and position 1 with `second`'s. The pattern
// picks the first of each four rows.
pub fn trade_bottom(
  edit block: [F64],
  pattern: Pattern,
  first: Size,
  second: Size,
  edit fetch: Fetch,
) {
  trade_bottom_rows(edit block, pattern.value, pattern.free_rows(block), first, second, edit fetch)
}

simd fn trade_bottom_rows(
  edit block: [F64],
  start: Size,
  free: Size,
  first: Size,
  second: Size,
  edit fetch: Fetch,
) {
  require start + free + first + second + 8 <= block.size

  var at: Size = 0
  for _ in 0..1 << free.count_ones() {
    fetch.rows<1>(block)
    rows = load_transposed(block, start + at, (first, second))
    store_four(edit block, start + at, (first, second), rows)
    at = next_subset(at, free)
  }
}
