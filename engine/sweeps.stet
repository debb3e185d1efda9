// The matrix [[1, up], [down, 1]], which takes one multiply-add for each number in the state.
pub data Turn { up: F64, down: F64 }
