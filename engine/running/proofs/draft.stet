// Why a sweep changes only the qubits that its draft turns or flips.
part of draft

spec fn are_unions(rows: [Size; 8], first: Size, second: Size, third: Size) -> Bool {
  every row in 0..8 {
    every bit: Int {
      is_set(rows[row], bit)
        == ((row % 2 == 1 and is_set(first, bit))
          or (row / 2 % 2 == 1 and is_set(second, bit))
          or (row >= 4 and is_set(third, bit)))
    }
  }
}

spec fn Draft.is_row_for(self, row: Size, ones: Qubits) -> Bool {
  row
    == Int((ones & @registers[0]) != 0)
      + 2 * Int((ones & @registers[1]) != 0)
      + 4 * Int((ones & @registers[2]) != 0)
}

spec fn only_flips(effects: [Effect], starts: [Qubits; 8], ends: [Qubits; 8]) -> Bool {
  every row in 0..8 {
    every qubit: Int {
      flips(effects, qubit) or is_set(ends[row], qubit) == is_set(starts[row], qubit)
    }
  }
}

proof fn a_register_has_one_qubit(draft: Draft, at: Int, ones: Qubits, qubit: Int) {
  require 0 <= at < register_count
  claim if is_set(draft.registers[at], qubit) {
    is_set(draft.in_registers, qubit) and ((ones & draft.registers[at]) != 0) == is_set(ones, qubit)
  }

  only_bit(draft.registers[at], ones, qubit)
}

proof fn only_bit(mask: Size, other: Size, bit: Int) {
  require (mask & (mask - 1)) == 0
  claim if is_set(mask, bit) { ((other & mask) != 0) == is_set(other, bit) }
}

proof fn rows_keep_a_qubit(
  draft: Draft,
  rows: [Size; 8],
  selected: Size,
  ends: [Qubits; 8],
  end_rows: [Size; 8],
  qubit: Int,
) {
  require are_unions(rows, draft.registers[0], draft.registers[1], draft.registers[2])
  require not draft.changes(qubit),
    not (is_set(selected, qubit) and is_set(draft.in_registers, qubit))
  require every row in 0..8 {
    draft.is_row_for(end_rows[row], ends[row])
      and is_set(ends[row], qubit) == is_set(rows[row] | selected, qubit)
  }

  claim every row in 0..8 {
    is_set(rows[end_rows[row]], qubit) == is_set(rows[row], qubit)
  } by {
    a_register_has_one_qubit(draft, 0, ends[row], qubit)
    a_register_has_one_qubit(draft, 1, ends[row], qubit)
    a_register_has_one_qubit(draft, 2, ends[row], qubit)
  }

  claim every row in 0..8 {
    draft.turn_count <= 0 or is_set(rows[row ^ 1], qubit) == is_set(rows[row], qubit)
  }

  claim every row in 0..8 {
    draft.turn_count <= 1 or is_set(rows[row ^ 2], qubit) == is_set(rows[row], qubit)
  }

  claim every row in 0..8 {
    draft.turn_count <= 2 or is_set(rows[row ^ 4], qubit) == is_set(rows[row], qubit)
  }
}
