// Simulates a quantum state, and reorders it so that upcoming operations work on nearby values.

pub module

import ./circuit/complex
import ./circuit/operation

pub type Complex = complex.Complex
pub type Matrix2 = operation.Matrix2
pub type Matrix4 = operation.Matrix4
pub type Gate = operation.Gate
pub type Operation = operation.Operation
