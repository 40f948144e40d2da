# Notes

## Open questions
None. SPEC.md leaves the notation, the drawing and the scrambling to the builder, and README.md gives them.

## Rules that must always hold
1. A spin reverses the order and the facing of its stretch, and touches nothing else. No carriage is ever lost or doubled.
2. A train with a missing or repeated carriage is refused, and a complete one is accepted. The carriage that a refusal names really is missing or repeated.
3. Replaying a solution sorts the train, in exactly the number of spins announced.
4. Nobody can sort a train in fewer spins than announced, even if it's a fortress.
5. Following a hint never wastes a spin.
6. An attempt is accepted only if it leaves the train in order, with every carriage facing forward.
7. A dealt puzzle is never solved already, and the same seed deals it again.
8. The carriages and spins that are read are the ones that were written, and those that are printed read back.
9. The counts in a verdict are those of the attempt that was made.

## Other rules
- An empty train is refused, since it usually means that a pipe's writer failed.
- A train has at most a billion carriages, so that the graph fits 32-bit numbers. Memory, at 9 bytes or more for each carriage, may run out first, which exits with 102.
- A carriage's number may have a plus, or zeros in front.
- A refusal goes by the train's first fault. If that's a number beyond the train's length, it names the lowest missing carriage.
- A misspelled carriage is refused without waiting for the end of the input.
- An option that takes a value is refused if it's given twice. So is a train for `play` beside any option for dealing.
- A dealt puzzle has at least 2 carriages. The default is 7, at the medium level.
- Without `--seed`, dealing names its seed on standard error.
- An attempt that sorts the train is accepted even if it's longer than the minimum. Only where it ends counts.
- An attempt, or a line at the prompt, is refused whole if any of its spins is malformed, backward (`4-2`) or off the train.
- In a game, an undone spin doesn't count, and a hint costs nothing. The end of input quits.
- `check`, `hint` and `solve` draw only trains of up to 22 carriages. `show` and `play` draw any, in rows of up to 80 columns.
