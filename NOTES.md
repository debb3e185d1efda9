# Notes

## Open questions
None.

## Rules that must always hold
1. Reordering never changes a single bit of any number in my state.
2. Undoing the reordering gives me my list back exactly.
3. The package always knows where each of my qubits is.
4. The qubit that's moved out is always the one that I need latest.
5. My final state agrees with a plain simulator's, within the tolerance.
6. The counts say how much data really moved.
7. If one of my operations, busy lists, readings or measurements is refused, my state is left as it was.
8. Reading never changes a bit of my state, or where my qubits are.
9. Chances, values and outcomes are for the qubits that I named, wherever they've been moved.
10. Measuring the same qubits again straight away gives the same outcome, whatever the seed.
11. With no busy list, or an empty one, my plans, counts and results are just as they were before there were such lists.
12. A busy list never brings in a qubit that none of my operations needs.
13. A plan's lists name each of my operations exactly once, in the stage that runs it.

## Other rules
- An operation is any matrix on one or two qubits, with any number of controls. Measuring is a call of its own, and not an operation in a batch.
- An operation needs only the qubits whose values it mixes. Controls and the targets of diagonal gates aren't moved.
- A unitary gate may run early if it commutes with all that it passes. "Needed latest" goes by the order in which you gave the operations that haven't run yet.
- The tolerance is a Euclidean distance of 1e-14 for each operation, and is stated only for unitary gates on a state of norm 1.
- A state whose norm is over about 1e307 can come back with infinities and NaNs, and no warning, where a plain simulator's is finite.
- The counts cover the passes over the state, including the way back. They leave out what gates read and write, and the shuffles inside a block for a gate on position 0 or 1.
- A busy list only settles ties. Of low qubits that are needed equally late, or never again, those that aren't busy are moved out first. Within each kind, the one in the highest position goes first.
- A busy qubit that's high comes in as any other does, so it can share an earlier pass if a later operation in the batch needs it.
- A busy list with several faults is refused for the first.
- Looking ahead stops at the end of the list that one call is given. An operation runs early only if it's within 4,096 of its stage's end.
- Matrices needn't be unitary, and a state needn't have norm 1. Only measuring and forcing renormalize.
- Gates that aren't unitary, to within 1e-6, keep their order, so that the state can't overflow on the way. They don't share sweeps, and so are slower.
- The last bits of a result can depend on `low_count`, on how the operations are split into calls, and on whether the state came from `State.zero`. They don't depend on the number of cores.
- If `STET_CORES` is set, the benchmark takes that as the number of cores, even if the machine has fewer.
- A matrix counts as diagonal only if its other entries are exactly 0.
- A swap gate is a gate like any other, so the counts leave out what it moves.
- An angle can be any finite number.
- Asking for an amplitude or a qubit's position that isn't in the state is a caller's mistake, and panics.
- A plan's lists can be had for all its stages, or for its first few. Leaving out an earlier stage is a caller's mistake, and panics.
- A state or a list of shots that's too large for memory stops the program, and isn't a failure that can be caught.
- A reading or a measurement with several faults is refused for its first bad argument, and for the state's norm only if there's none. A bad norm is refused even with no qubits, terms or shots to read.
- A seed is any Int. Asking for more shots with the same seed gives the same ones first.
- A seed's shots don't depend on where the qubits are, unless a draw falls within rounding of the edge between two outcomes.
- A seed picks the same amplitudes whichever qubits are listed, so calls that should be independent need different seeds.
- Rounding never takes a chance outside 0 to 1, or a product's value outside -1 to 1. A weighted total that's too large for a float is infinite.
- Only forcing refuses a chance below 1e-24. Measuring accepts whatever it draws.
