# Notes

## Rules that must always hold
1. A spin reverses the order and the facing of its stretch, and touches nothing else. No carriage is ever lost or doubled.
2. A train with a missing or repeated carriage, or too many, is refused for a fault that it really has, and every other train is accepted. The carriage that a refusal names really is missing or repeated.
3. The carriages and spins that are read are the ones that were written, and those that are printed read back. So leaving the quotes off some spins never gets a verdict or a hint about another train, and saving a train or a spins file with a byte-order mark never changes its answer.
4. A message about a mistake in a train or an attempt is one short line, however long the input is.
5. Replaying a solution sorts the train in exactly the number of spins announced, and nobody can sort it in fewer, even if it's a fortress.
6. Following a hint never wastes a spin, and asking for one never changes the game. The same train gets the same hint, from the command or at the prompt, however the player reached it.
7. An attempt is accepted exactly when it leaves the train in order, with every carriage facing forward. Only where it ends counts, even if it's longer than the minimum.
8. The counts in a verdict are those of the attempt that was made, without any spins that were undone. Every game that ends with the train in order gets exactly one verdict, even if `undo` wins it.
9. A dealt puzzle is never solved already, and the same seed deals it again. It has exactly the size, and any minimum and obstacle, that were asked for.
10. A request is refused as impossible only if no such puzzle exists.
11. When a reader goes away, as in `show | head`, the program ends quietly by SIGPIPE. For every other lost output, even the help, the exit code is 3. That includes a closed pipe if the caller has SIGPIPE ignored.

## Other rules
### Reading
- An empty train is refused, since it usually means that a pipe's writer failed.
- A carriage's number may have a plus, or zeros in front.
- A refusal names the first word that's misspelled or doesn't fit 32 bits. If there's none, it goes by the train's first fault. If that's a number beyond the train's length, it names the lowest missing carriage.
- A misspelled carriage is refused once its word has ended, without waiting for the end of the input. If it follows the billion-and-first carriage, either fault may be named.
- An attempt, or a line at the prompt, is refused whole if any of its spins is malformed, backward (`4-2`) or off the train.
- A word is cut to 40 characters before its control characters are escaped. An unknown option or command, or a file's name, isn't a word of a train, and up to about 1,000 characters of it are shown.

### Options
- An option that takes a value is refused if it's given twice. So is a train for `play` beside any option for dealing.
- Any argument between `--spins SPINS` and a lone `--` is refused, even an empty one. A wrong option or `--help` there is dealt with first.

### Dealing
- A dealt puzzle has at least 2 carriages, so `-n 1` is refused as a wrong size, whatever else is asked for.
- When the seed chooses the minimum or the obstacle, it chooses evenly among those that the size allows.
- A puzzle that's dealt to order isn't drawn from all that would fit. It has one or two hurdles for `hurdle` and three for `fortress`, and the rest of its disorder is a single cycle.
- A `--fewest` that isn't 1 to 1,000,000,001 is refused as a wrong option, before the size is looked at. If no size can meet a request without `-n`, the refusal gives that obstacle's row for a billion carriages.

### Playing and output
- The end of input quits a game.
- The prompt skips a byte-order mark at the start of each line.
- `check`, `hint` and `solve` draw only trains of up to 22 carriages. `show` and `play` draw any, in rows of up to 80 columns, and print each row as it's drawn. `show` prints nothing for a refused train.
