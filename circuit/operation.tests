import ../gates { cx, h, rx, rzz, swap }

fn mistake_in(operation: Operation) -> Mistake? { operation.mistake(3) }

test mistake_in {
  h(2).controlled_by([0, 1]) => none
  h(3)                       => :no_such_qubit(3)
  h(-1)                      => :no_such_qubit(-1)
  swap(0, 3)                 => :no_such_qubit(3)
  cx(Int.min_value(), 0)     => :no_such_qubit(Int.min_value())
  cx(1, 1)                   => :repeated_qubit(1)
  swap(2, 2)                 => :repeated_qubit(2)
  h(0).controlled_by([1, 1]) => :repeated_qubit(1)
  rx(0, 0.0 / 0.0)           => :not_finite
  rzz(0, 1, F64.infinity())  => :not_finite
}

expect check_all([h(0), h(5), h(6)], 3) fails BadOperation { index: 1, mistake: :no_such_qubit(5) }

expect "{BadOperation { index: 4, mistake: :repeated_qubit(2) }}"
  == "operation 4 names qubit 2 twice"

// A row's squared length is then off by about `error`.
fn is_unitary_if_off_by(error: F64) -> Bool {
  (zero, one) = (Complex { re: 0.0 }, Complex { re: 1.0 })
  Gate.one(0, [[one, zero], [zero, one * (1.0 + error / 2.0)]]).is_nearly_unitary()
}

test is_unitary_if_off_by {
  0.9e-6  => true
  -0.9e-6 => true
  1.1e-6  => false
  -1.1e-6 => false
  1e200   => false
}
