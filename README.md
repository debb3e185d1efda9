# qubits
A package that reorders a simulated quantum state, so that upcoming operations work on nearby values.
