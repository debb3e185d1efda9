// Flips the middle spin of a chain, and draws how the flip spreads. Each row is a moment in time,
// each column is a spin, and a darker mark means that it's likelier to be the flipped one. It
// then reads some results, and measures where the flip is.
import qubits { Complex, Operation, State, Term }
import qubits/gates

const spin_count = 17
const step_count = 8

// Lets two neighbors exchange their spins for a while: exp(-i * angle / 2 * (XX + YY)).
fn hop(left: Int, angle: F64) -> Operation {
  (zero, one) = (Complex { re: 0.0 }, Complex { re: 1.0 })
  turn = Complex.at_angle(angle)
  (stay, move) = (Complex { re: turn.re }, Complex { re: 0.0, im: -turn.im })
  gates.two_qubit(left, left + 1, [
    [one, zero, zero, zero],
    [zero, stay, move, zero],
    [zero, move, stay, zero],
    [zero, zero, zero, one],
  ])
}

fn time_step() -> List<Operation> {
  var operations = List<Operation>()
  for first in [0, 1] {
    for left in first..spin_count - 1 by 2 { operations.push(hop(left, 0.45)) }
  }

  operations
}

fn shade(chance: F64) -> Str {
  ["··", "░░", "▒▒", "▓▓", "██"][[0.02, 0.06, 0.12, 0.2].count(level => chance > level)]
}

fn draw(state: State) {
  var row = ""
  for chance in state.qubit_chances() { row.add(shade(chance)) }
  Console.print(row)
}

// The number of the flipped spin, since (1 - Z) / 2 is 1 for that spin and 0 for the others.
fn place_terms(spins: [Int]) -> List<Term> {
  spins.flat_map(spin => {
    half = F64(spin) / 2.0
    [Term { weight: half, product: [] }, Term { weight: -half, product: [:z(spin)] }]
  })
}

// Just one spin is flipped, so an outcome of all the spins has one bit set.
fn look_for_the_flip(edit state: State) {
  Console.print("The squared norm is still {state.squared_norm().to_fixed(3)}.")

  spins = List.filled_by(spin_count, spin => spin)
  place = state.expectation(place_terms(spins))
  Console.print("On average, the flip is at spin {place.total.to_fixed(2)}.")

  ends = state.chances([0, spin_count - 1])
  Console.print("The chance that it's at neither end is {ends[0].to_fixed(3)}.")

  shots = state.shots(spins, 8, seed: 1)
  Console.print("Eight shots find it at spins {shots.map(shot => shot.trailing_zeros())}.")

  forced = state.force(spins[..spin_count / 2], 0)
  Console.print(
    "Suppose that it isn't left of the middle, which has chance {forced.chance.to_fixed(3)}:"
  )
  draw(state)

  measured = state.measure(spins, seed: 2)
  Console.print("Measuring then finds it at spin {measured.outcome.trailing_zeros()}:")
  draw(state)
}

fn main() {
  var state = State.zero(spin_count)
  var counts = state.apply([gates.x(spin_count / 2)])
  draw(state)
  for _ in 0..step_count {
    counts = counts.plus(state.apply(time_step()))
    draw(state)
  }

  look_for_the_flip(edit state)
  counts = counts.plus(state.restore())
  bytes = counts.bytes_moved().with_commas()
  Console.print("{counts.swaps} swaps in {counts.passes} passes moved {bytes} bytes.")
}
