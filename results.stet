// Reads results from a state, and measures it. Qubits go by their original numbers, and none is
// moved.
part of qubits

// The sum of the amplitudes' squared sizes.
pub fn State.squared_norm(self) -> F64 { weights.squared_norm(@parts) }
