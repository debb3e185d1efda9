# Notes

## Open questions
- **Is a control qubit "needed"?** The spec doesn't say. Here an operation needs only the qubits whose values it mixes. Controls and the targets of diagonal gates work as well in any position, so they aren't moved.
- **May operations run out of order?** The spec doesn't say. Here a unitary gate may run early if it commutes with all that it passes, since that saves passes. "Needed latest" goes by the order in which you gave the operations that haven't run yet.
- **Which operations are there?** The spec names none. Here it's any matrix on one or two qubits, with any number of controls. There's no measurement.
- **What's the tolerance?** The spec leaves it to be stated. It's a Euclidean distance of 1e-14 for each operation, and is stated only for unitary gates on a state of norm 1.
- **Must a state near a float's limit work?** Here one whose norm is over about 1e307 can come back with infinities and NaNs, and no warning, where a plain simulator's is finite. That's because gates add first and scale afterward. Scaling first would slow ordinary runs, and refusing such a state would take a scan of it.
- **Should the counts include shuffles inside a block?** Here they cover the passes over the state, including the way back, and not what gates read and write. From 11 qubits on, a gate on position 0 or 1 may have its block's rows shuffled and shuffled back, and that isn't counted. Counting it would show that work, but the counts would no longer follow from `plan`.

## Rules that must always hold
1. Reordering never changes a single bit of any number in my state.
2. Undoing the reordering gives me my list back exactly.
3. The package always knows where each of my qubits is.
4. The qubit that's moved out is always the one that I need latest.
5. My final state agrees with a plain simulator's, within the tolerance.
6. The counts say how much data really moved.
7. If one of my operations is refused, my state is left as it was.

## Other rules
- Of low qubits that are needed equally late, or never again, the one in the highest position is moved out.
- Looking ahead stops at the end of the list that one call is given. An operation runs early only if it's within 4,096 of its stage's end.
- Matrices needn't be unitary, and a state needn't have norm 1. Nothing is ever renormalized.
- Gates that aren't unitary, to within 1e-6, keep their order, so that the state can't overflow on the way. They don't share sweeps, and so are slower.
- The last bits of a result can depend on `low_count`, on how the operations are split into calls, and on whether the state came from `State.zero`. They don't depend on the number of cores.
- A matrix counts as diagonal only if its other entries are exactly 0.
- A swap gate is a gate like any other, so the counts leave out what it moves.
- An angle can be any finite number.
- Asking for an amplitude or a qubit's position that isn't in the state is a caller's mistake, and panics.
- A state that's too large for memory stops the program, and isn't a failure that can be caught.
