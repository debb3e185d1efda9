// How large a state can be.

// A state of n qubits is a list of 2^(n + 1) floats, and a Size is at most 2^56. Memory runs
// out far sooner.
pub const most_qubits = 55

// The most bits that an index into such a list can have.
pub const index_bits = most_qubits + 1
