// What the tests in this folder look at in a state.
import qubits { State }

pub fn positions(state: State) -> List<Int> {
  List.filled_by(state.qubit_count(), qubit => state.position_of(qubit))
}

// Unlike floats, bits tell 0 from -0, and make a NaN equal to itself.
pub fn bits_of(state: State) -> List<u64> { state.stored_parts().map(part => part.bits()) }

// Two snapshots are equal only if no bit has changed, and no qubit has moved.
pub fn snapshot(state: State) -> (List<u64>, List<Int>) { (bits_of(state), positions(state)) }

// Whether the amplitude that's stored there is 1, and all the others are 0.
pub fn has_its_one_at(state: State, stored_index: Int) -> Bool {
  every at, part in state.stored_parts() { part == F64(Int(at == 2 * stored_index)) }
}
