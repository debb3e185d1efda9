// Checks the gates and the plain simulator against answers from a textbook.
import math { pi }
import ./reference/plain

fn basis(index: Int, amplitude: Complex = one) -> List<Complex> {
  List.filled_by(8, at => if at == index { amplitude } else { zero })
}

fn sends(operations: [Operation], start: Int, expected: [Complex]) -> Bool {
  plain.distance(plain.simulate(basis(start), operations), expected) < 1e-15
}

test "the Pauli gates and the phase gate act on basis states as a textbook says" {
  expect sends([x(1)], 0b001, basis(0b011)) and sends([x(1)], 0b011, basis(0b001))
  expect sends([y(2)], 0b000, basis(0b100, i)) and sends([y(2)], 0b100, basis(0b000, -i))
  expect sends([z(0)], 0b110, basis(0b110)) and sends([z(0)], 0b001, basis(0b001, -one))
  expect sends([phase(1, pi / 2.0)], 0b010, basis(0b010, Complex { re: 0.0, im: 1.0 }))
}

test "H and then CX make a Bell pair" {
  half = Complex { re: 0.7071067811865476 }
  expect sends([h(0), cx(0, 2)], 0, [half, zero, zero, zero, zero, half, zero, zero])
}

test "a Toffoli gate needs both controls" {
  start = each(0..8)
  expect sends([cx(0, 2).controlled_by([1])], start, basis([0, 1, 2, 7, 4, 5, 6, 3][start]))
}

test "half a turn is -i times the Pauli gate" {
  start = each(0, 1)
  (turn, pauli) = each((rx(0, pi), x(0)), (ry(0, pi), y(0)), (rz(0, pi), z(0)))
  expect sends([turn], start, plain.simulate(basis(start, -i), [pauli]))
}

test "gates equal the circuits that define them" {
  start = each(0..8)
  state = basis(start)
  expect sends([rx(1, 0.7)], start, plain.simulate(state, [h(1), rz(1, 0.7), h(1)]))
  expect sends([ry(1, pi / 2.0), x(1)], start, plain.simulate(state, [h(1)]))
  expect sends([cz(0, 1)], start, plain.simulate(state, [h(1), cx(0, 1), h(1)]))
  expect sends([swap(0, 2)], start, plain.simulate(state, [cx(0, 2), cx(2, 0), cx(0, 2)]))
  expect sends([rzz(2, 1, 0.7)], start, plain.simulate(state, [cx(2, 1), rz(1, 0.7), cx(2, 1)]))
}

test "a matrix's first qubit is its low bit" {
  add_one = two_qubit(2, 0, [
    [zero, zero, zero, one],
    [one, zero, zero, zero],
    [zero, one, zero, zero],
    [zero, zero, one, zero],
  ])
  expect sends([add_one], 0b000, basis(0b100)) and sends([add_one], 0b100, basis(0b001))
}
