// The usual gates, as operations. Angles are in radians. To add controls to any of them, write
// `gates.x(2).controlled_by([0, 1])`.

pub module

import ./circuit/complex { one, zero }
import ./qubits { Complex, Matrix2, Matrix4, Operation }

const i = Complex { re: 0.0, im: 1.0 }

pub fn one_qubit(target: Int, matrix: Matrix2) -> Operation {
  Operation { gate: :one(target, matrix) }
}

// `first` is bit 0 of a row's or a column's number, and `second` is bit 1.
pub fn two_qubit(first: Int, second: Int, matrix: Matrix4) -> Operation {
  Operation { gate: :two(first, second, matrix) }
}

pub fn x(target: Int) -> Operation { one_qubit(target, [[zero, one], [one, zero]]) }
pub fn y(target: Int) -> Operation { one_qubit(target, [[zero, -i], [i, zero]]) }
pub fn z(target: Int) -> Operation { one_qubit(target, [[one, zero], [zero, -one]]) }

pub fn h(target: Int) -> Operation {
  entry = Complex { re: F64(0.5).sqrt() }
  one_qubit(target, [[entry, entry], [entry, -entry]])
}

// Multiplies by e^(i * angle) where the target is 1. The S gate has pi / 2, and T has pi / 4.
pub fn phase(target: Int, angle: F64) -> Operation {
  one_qubit(target, [[one, zero], [zero, Complex.at_angle(angle)]])
}

// exp(-i * angle / 2 * X)
pub fn rx(target: Int, angle: F64) -> Operation {
  half = Complex.at_angle(angle / 2.0)
  (stay, flip) = (one * half.re, -i * half.im)
  one_qubit(target, [[stay, flip], [flip, stay]])
}

// exp(-i * angle / 2 * Y)
pub fn ry(target: Int, angle: F64) -> Operation {
  half = Complex.at_angle(angle / 2.0)
  (stay, flip) = (one * half.re, one * half.im)
  one_qubit(target, [[stay, -flip], [flip, stay]])
}

// exp(-i * angle / 2 * Z)
pub fn rz(target: Int, angle: F64) -> Operation {
  (at_zero, at_one) = (Complex.at_angle(-angle / 2.0), Complex.at_angle(angle / 2.0))
  one_qubit(target, [[at_zero, zero], [zero, at_one]])
}

pub fn cx(control: Int, target: Int) -> Operation { x(target).controlled_by([control]) }
pub fn cz(control: Int, target: Int) -> Operation { z(target).controlled_by([control]) }

pub fn swap(first: Int, second: Int) -> Operation {
  two_qubit(first, second, [
    [one, zero, zero, zero],
    [zero, zero, one, zero],
    [zero, one, zero, zero],
    [zero, zero, zero, one],
  ])
}

// exp(-i * angle / 2 * ZZ)
pub fn rzz(first: Int, second: Int, angle: F64) -> Operation {
  (alike, unlike) = (Complex.at_angle(-angle / 2.0), Complex.at_angle(angle / 2.0))
  two_qubit(first, second, [
    [alike, zero, zero, zero],
    [zero, unlike, zero, zero],
    [zero, zero, unlike, zero],
    [zero, zero, zero, alike],
  ])
}
