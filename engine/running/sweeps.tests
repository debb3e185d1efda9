import ../../circuit/complex { Complex }

fn numbered() -> List<F64> { List.filled_by(128, at => F64(at)) }

fn amplitude_of(parts: [F64], index: Int) -> Complex {
  Complex { re: parts[2 * index], im: parts[2 * index + 1] }
}

// Positions 2, 3 and 5 are in registers, and position 4 is free.
const sources: [Size; 8] = [0, 8, 16, 24, 64, 72, 80, 88]
const first_rows = Pattern { mask: 88, value: 0 }

const idle = Sweep {
  sources,
  destinations: sources,
  turns: [Turn { up: 2.0, down: 3.0 }; 3],
  turn_count: 0,
  before: none,
  after: none,
}

test "a sweep stores each picked row where it's told" {
  var parts = numbered()
  flip = Sweep { ..idle, destinations: [64, 72, 80, 88, 0, 8, 16, 24] }
  var fetch = Fetch.panel(parts.size, 127)
  run_sweep(edit parts, Pattern { mask: 88 + 32, value: 32 }, flip, edit fetch)
  expect parts == List.filled_by(128, at => F64(if (at & 32) == 0 { at } else { at ^ 64 }))
}

test "a sweep multiplies, turns and multiplies again" {
  // Amplitude k of row r is multiplied by r + ki.
  var table = [[0.0; 8]; 8], parts = numbered()
  for row in 0..8 {
    for at in 0..4 {
      (table[row][2 * at], table[row][2 * at + 1]) = (F64(row), F64(at))
    }
  }

  var fetch = Fetch.panel(parts.size, 127)
  run_sweep(
    edit parts,
    first_rows,
    Sweep { ..idle, turn_count: 1, before: table, after: table },
    edit fetch,
  )
  factors = List.filled_by(64, at => Complex { re: F64(at / 4 % 4 + at / 32 * 4), im: F64(at % 4) })
  scaled = List.filled_by(64, at => factors[at] * amplitude_of(numbered(), at))
  for at in 0..64 {
    turned = scaled[at] + scaled[at ^ 4] * (if (at & 4) == 0 { 2.0 } else { 3.0 })
    expect amplitude_of(parts, at) == factors[at] * turned
  }
}

test "the bottom positions trade qubits with two others" {
  var parts = numbered()
  var fetch = Fetch.nothing()
  trade_bottom(edit parts, Pattern { mask: 64 + 16, value: 0 }, 64, 16, edit fetch)
  for at in 0..64 {
    source = (at & 0b010100) + (at & 1) * 32 + (at & 2) * 4 + (at & 8) / 4 + (at & 32) / 32
    expect amplitude_of(parts, at) == amplitude_of(numbered(), source)
  }
}
