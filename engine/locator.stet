// Finds where an amplitude is stored, a byte of its index at a time.
import ../planning/layout { Layout }

// It has no tables while the order is the original one.
pub type Locator { tables: List<[Size; 256]> }

pub fn Locator.new(layout: Layout) -> Locator {
  if layout.qubit_at.is_sorted() { return Locator { tables: [] } }
  tables = layout.position_of.chunks(8).map(positions => {
    var table: [Size; 256] = [0; 256]
    for bit, position in positions {
      for byte in 0..1 << bit { table[byte + (1 << bit)] = table[byte] | (1 << position) }
    }

    table
  })

  Locator { tables }
}

pub inline fn Locator.place_of(self, index: Size) -> Size {
  if @tables.is_empty() { return index }
  var place: Size = 0, rest: Size = index
  for table in @tables {
    // Without this way out, a caller's loop over the amplitudes is vectorized, and is far slower.
    if rest == 0 { break }
    place |= table[rest % 256]
    rest /= 256
  }

  place
}
