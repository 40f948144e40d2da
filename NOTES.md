# Notes

## Open questions
None. SPEC.md leaves the notation, the drawing and the scrambling to the builder, and README.md gives them.

## Rules that must always hold
1. A spin reverses the order and the facing of its stretch, and touches nothing else. No carriage is ever lost or doubled.
2. A train with a missing or repeated carriage is refused, and no other train is.
3. Replaying a solution sorts the train, in exactly the number of spins announced.
4. Nobody can sort a train in fewer spins than announced, even if it's a fortress.
5. Following a hint never wastes a spin.
6. An attempt is accepted only if it leaves the train in order, with every carriage facing forward.
7. A dealt puzzle is never solved already, and the same seed deals it again.
