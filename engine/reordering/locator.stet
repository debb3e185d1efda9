// Finds where an amplitude is stored, a byte of its index at a time.
import ../../circuit/limits { index_bits, most_qubits }
import ../../planning/layout { Layout }
import ../../proofs/bit_facts { bits_are_below, is_set, same_bits }

// Where the amplitude with this index is stored, if `order` has the qubit in each position.
pub spec fn place_in(order: [Size], index: Int) -> Int {
  opaque

  claim 0 <= result < 1 << min(order.size, index_bits)
  claim every position: Int {
    is_set(result, position)
      == (0 <= position < min(order.size, index_bits) and is_set(index, order[position]))
  }

  qubit = order.last() else return 0
  rest = place_in(order[..order.size - 1], index)
  if order.size <= index_bits and is_set(index, qubit) {
    rest | (1 << (order.size - 1))
  } else {
    rest
  }
}

// It has no tables while the order is the original one.
pub type Locator { tables: List<[Size; 256]>, pub readonly layout: ProofOnly<Layout> }
  claim @layout.qubit_count() <= most_qubits
  claim if @tables.is_empty() {
    @layout.is_original()
  } else {
    @layout.qubit_count() <= 8 * @tables.size
  }
  claim every at, table in @tables {
    is_table_for(table, @layout, 8 * at, min(8, @layout.qubit_count() - 8 * at))
  }

// The table sends each value of the `count` qubits from `first` on to their positions.
spec fn is_table_for(table: [Size; 256], layout: Layout, first: Int, count: Int) -> Bool {
  0 <= count <= 8 and every byte in 0..1 << count {
    every position: Int {
      is_set(table[byte], position)
        == (0 <= position < layout.qubit_count()
          and is_set(byte, layout.qubit_at[position] - first))
    }
  }
}

pub fn Locator.new(layout: Layout) -> Locator {
  require layout.qubit_count() <= most_qubits
  claim result.layout == layout

  var tables = List<[Size; 256]>()
  if not layout.is_in_order() {
    for at in 0..layout.qubit_count().ceil_div(8) { tables.push(table_for(layout, 8 * at)) }
  }

  Locator { tables, layout: proof_only(layout) }
}

fn table_for(layout: Layout, first: Size) -> [Size; 256] {
  claim is_table_for(result, layout, first, min(8, layout.qubit_count() - first))

  var table: [Size; 256] = [0; 256]
  for bit, position in layout.position_of[first..].first_items(8) {
    invariant is_table_for(table, layout, first, bit)

    spec before = table
    for byte in 0..1 << bit {
      invariant every lower in 0..1 << bit { table[lower] == before[lower] }
      invariant every upper in (1 << bit)..(1 << bit) + byte {
        table[upper] == before[upper - (1 << bit)] | (1 << position)
      }

      table[byte + (1 << bit)] = table[byte] | (1 << position)
    }

    prove every upper in (1 << bit)..(2 << bit) {
      every other: Int {
        is_set(upper, other) == (other == bit or is_set(upper - (1 << bit), other))
      }
    } by {
      prove upper == (upper - (1 << bit)) | (1 << bit)
    }
  }

  table
}

pub inline fn Locator.place_of(self, index: Size) -> Size {
  spec order = @layout.qubit_at
  spec is_valid = index < 1 << order.size
  claim if is_valid { result == place_in(order, index) }

  if @tables.is_empty() {
    proof if is_valid { places_are_original(@layout, index) }
    return index
  }

  var place: Size = 0, rest: Size = index
  for at, table in @tables {
    invariant rest == index >> (8 * at)
    invariant not is_valid or every position: Int {
      is_set(place, position)
        == (is_set(place_in(order, index), position) and order[position] < 8 * at)
    }

    prove every bit: Int {
      is_set(rest, bit - 8 * at) == (bit >= 8 * at and is_set(index, bit))
    }

    // Without this way out, a caller's loop over the amplitudes is vectorized, and is far slower.
    if rest == 0 { break }
    prove not is_valid or rest % 256 < 1 << min(8, order.size - 8 * at)
    prove every bit: Int { is_set(rest % 256, bit) == (bit < 8 and is_set(rest, bit)) }
    place |= table[rest % 256]
    rest /= 256
  }

  proof if is_valid { same_bits(place, place_in(order, index)) }
  place
}

pub proof fn places_are_original(layout: Layout, index: Int) {
  require layout.is_original(),
    layout.qubit_count() <= most_qubits,
    0 <= index < 1 << layout.qubit_count()
  claim place_in(layout.qubit_at, index) == index

  same_bits(place_in(layout.qubit_at, index), index)
}
