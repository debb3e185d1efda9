// Flips the middle spin of a chain, and draws how the flip spreads. Each row is a moment in time,
// each column is a spin, and a darker mark means that it's likelier to be the flipped one.
import qubits { Complex, Operation, State }
import qubits/gates

const spin_count = 17
const step_count = 8

// Lets two neighbors exchange their spins for a while: exp(-i * angle / 2 * (XX + YY)).
fn hop(left: Int, angle: F64) -> Operation {
  (zero, one) = (Complex { re: 0.0 }, Complex { re: 1.0 })
  turn = Complex.at_angle(angle)
  (stay, move) = (Complex { re: turn.re }, Complex { re: 0.0, im: -turn.im })
  gates.two_qubit(left, left + 1, [
    [one, zero, zero, zero],
    [zero, stay, move, zero],
    [zero, move, stay, zero],
    [zero, zero, zero, one],
  ])
}

fn time_step() -> List<Operation> {
  var operations = List<Operation>()
  for first in [0, 1] {
    for left in first..spin_count - 1 by 2 { operations.push(hop(left, 0.45)) }
  }

  operations
}

fn shade(chance: F64) -> Str {
  ["··", "░░", "▒▒", "▓▓", "██"][[0.02, 0.06, 0.12, 0.2].count(level => chance > level)]
}

fn draw(state: State) {
  var row = ""
  for chance in state.qubit_chances() { row.add(shade(chance)) }
  Console.print(row)
}

fn main() {
  var state = State.zero(spin_count)
  var counts = state.apply([gates.x(spin_count / 2)])
  draw(state)
  for _ in 0..step_count {
    counts = counts.plus(state.apply(time_step()))
    draw(state)
  }

  counts = counts.plus(state.restore())
  bytes = counts.bytes_moved().with_commas()
  Console.print("{counts.swaps} swaps in {counts.passes} passes moved {bytes} bytes.")
}
