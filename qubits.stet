// Simulates a quantum state, and reorders it so that upcoming operations work on nearby values.

pub module
