import ../gates

test need_of {
  gates.h(3)           => :one(3)
  gates.cx(5, 1)       => :one(1)
  gates.swap(4, 2)     => :two(4, 2)
  gates.cz(0, 1)       => :nothing
  gates.rzz(0, 1, 0.3) => :nothing
  gates.rx(2, 1e-300)  => :one(2)
}
