# Notes

## Open question
- Does rule 18 cover a reader that goes away, as in `turntable show | head`? The program is still ended quietly by SIGPIPE then, as other tools are, which a shell shows as 141. The ticket that gave the rule doesn't list that among its faults, and says that a lost drawing "still" exits with 3. Exiting with 3 there would put an error message after every `| head`. If SIGPIPE is ignored, the code is 3.

## Rules that must always hold
1. A spin reverses the order and the facing of its stretch, and touches nothing else. No carriage is ever lost or doubled.
2. A train with a missing or repeated carriage, or too many, is refused for a fault that it really has, and every other train is accepted. The carriage that a refusal names really is missing or repeated.
3. Replaying a solution sorts the train, in exactly the number of spins announced.
4. Nobody can sort a train in fewer spins than announced, even if it's a fortress.
5. Following a hint never wastes a spin.
6. An attempt is accepted only if it leaves the train in order, with every carriage facing forward.
7. A dealt puzzle is never solved already, and the same seed deals it again.
8. The carriages and spins that are read are the ones that were written, and those that are printed read back.
9. The counts in a verdict are those of the attempt that was made.
10. Leaving the quotes off some spins never gets a verdict or a hint about another train.
11. A train or a spins file that's saved with a byte-order mark gets the same answer as it does without one.
12. A message about a mistake in a train or an attempt is one short line, however long the input is.
13. A puzzle that's dealt to order has exactly the size, the minimum and the obstacle that were asked for.
14. A request is refused as impossible only if no such puzzle exists.
15. The same train gets the same hint, from the command or at the prompt, however the player reached it.
16. Asking for a hint never changes the game.
17. Every game that ends with the train in order gets exactly one verdict, which counts only the spins that weren't undone.
18. Whenever output can't be written, the exit code is 3. That includes the help. For a closed pipe, see the open question.

## Other rules
- An empty train is refused, since it usually means that a pipe's writer failed.
- A train has at most a billion carriages, so that the graph fits 32-bit numbers. Memory, at 9 bytes or more for each carriage, may run out first, which exits with 102.
- Refusing a missing or repeated carriage takes at most half as much memory again as `minimum` takes for a whole train of that length.
- A carriage's number may have a plus, or zeros in front.
- A refusal names the first word that's misspelled or doesn't fit 32 bits. If there's none, it goes by the train's first fault. If that's a number beyond the train's length, it names the lowest missing carriage.
- A misspelled carriage is refused once its word has ended, without waiting for the end of the input. So is the billion-and-first carriage, and if a misspelled word follows that, either may be refused.
- A word is cut to 40 characters before its control characters are escaped. An unknown option or command, or a file's name, isn't a word of a train, and up to about 1,000 characters of it are shown.
- An option that takes a value is refused if it's given twice. So is a train for `play` beside any option for dealing.
- Any argument between `--spins SPINS` and a lone `--` is refused, even an empty one. A wrong option is named first, and `--help` still works there.
- A dealt puzzle has at least 2 carriages, so `-n 1` is refused as a wrong size, whatever else is asked for. Without `--fewest` or `--obstacle`, the default is 7, at the medium level.
- With only one of `--fewest` and `--obstacle`, the seed chooses the other, evenly among those that the size allows.
- A puzzle that's dealt to order isn't drawn from all that would fit. It has one or two hurdles for `hurdle` and three for `fortress`, and the rest of its disorder is a single cycle.
- A `--fewest` that isn't 1 to 1,000,000,001 is refused as a wrong option, before the size is looked at. If no size can meet a request without `-n`, the refusal gives that obstacle's row for a billion carriages.
- Without `--seed`, dealing names its seed on standard error.
- An attempt that sorts the train is accepted even if it's longer than the minimum. Only where it ends counts.
- An attempt, or a line at the prompt, is refused whole if any of its spins is malformed, backward (`4-2`) or off the train.
- The prompt skips a byte-order mark at the start of each line.
- An easy turn spins just one carriage, which stands backward at its own place. Up to 22 carriages, the hint is the easy turn nearest the front among those that waste no spin, so `2 1 -3 -4` gets `4`. If there's none, or the train is longer, the hint is the spin that the solver chooses.
- In a game, an undone spin doesn't count, and a hint costs nothing. An undo that leaves the train in order wins. The end of input quits.
- `check`, `hint` and `solve` draw only trains of up to 22 carriages. `show` and `play` draw any, in rows of up to 80 columns, and print each row as it's drawn. `show` takes at most half as much memory again as `minimum`, and prints nothing for a refused train.
