// The plain simulator that tests and the benchmark compare with. It makes one pass over the state
// for each operation, and never reorders it. It must share no code with the engine.
import ../circuit/complex { Complex }
import ../circuit/operation { Operation }

pub fn run(edit state: [Complex], operations: [Operation]) {
  for operation in operations {
    controls = operation.controls.sum(qubit => 1 << qubit)
    match operation.gate {
      :one(target, matrix) => multiply(edit state, controls, [0, 1 << target], matrix)
      :two(first, second, matrix) => {
        offsets = [0, 1 << first, 1 << second, (1 << first) + (1 << second)]
        multiply(edit state, controls, offsets, matrix)
      }
    }
  }
}

pub fn simulate(take state: List<Complex>, operations: [Operation]) -> List<Complex> {
  run(edit state, operations)
  state
}

// The last offset has all of the targets' bits.
fn multiply<n>(edit state: [Complex], controls: Int, offsets: [Int; n], matrix: [[Complex; n]; n]) {
  for index in 0..state.size {
    if (index & offsets[n - 1]) != 0 or (index & controls) != controls { continue }
    var sums = [Complex { re: 0.0 }; n]
    for row in 0..n {
      for column in 0..n {
        sums[row] += matrix[row][column] * state[index + offsets[column]]
      }
    }

    for row in 0..n { state[index + offsets[row]] = sums[row] }
  }
}

// The Euclidean distance between two states.
pub fn distance(left: [Complex], right: [Complex]) -> F64 {
  require left.size == right.size

  var total = 0.0
  for index, amplitude in left { total += (amplitude - right[index]).norm_squared() }
  total.sqrt()
}
