# Reviews

## 2027-01-07, at d93fae4
Two small bugs. No wrong minimum, hint, solution or deal was found, and no panic.

### Bugs, worst first
1. **A game that's won by `undo` ends without saying so.**
   - Input: `printf '1-2 3 2-3 1\nundo\n' | turntable play 3 -1 2`. The first line has one spin too
     many, and `undo` takes it back, which leaves the train in order.
   - Right answer: `Solved in 3 spins, the fewest possible!` and the drawing, as the line
     `1-2 3 2-3` gets. An undone spin doesn't count (NOTES.md), and every other win gets a verdict.
   - What it did: it drew the sorted train and exited with 0, with no verdict and no further prompt.
     The player is never told that they won, or in how many spins, and can no longer ask by `check`.
2. **Help that can't be written exits with 101.**
   - Input: `turntable --help > /dev/full`, or the same with `deal --help`.
   - Right answer: exit code 3, which README.md gives for output that couldn't be written, and which
     `deal --seed 1 > /dev/full` returns.
   - What it did: it printed `The program couldn't write its standard output.` and exited with 101.

### For the owner to decide
- **Refusing a huge train can take five times the memory that answering it does.** `minimum` answers
  `deal -n 300000000 --seed 1` in 6 s and 2.6 GB. With the last 100 bytes cut off, it takes 35 s and
  14 GB to name the missing carriage. At that rate, a billion that's cut short needs some 46 GB,
  where a whole one gets its hint in 9.4 GB. That wasn't run, since this machine has less.
- **The hint passes over an easy turn that would waste a spin,** though the ticket makes no
  exception: `hint -3 -2 -1` says `1-3`, not `2`. This is still the open question in NOTES.md.
- **`deal -n 1000000000 --seed 1` peaked at 20.8 GB,** where README.md says some 18 GB.
- **The other limits in README.md are as it says.** `solve` took 95 s for 100,000 carriages, with a
  right answer. A word of 1 GB took 2 GB and 3 s before it was refused.

### What was tried
- About 100,000 trains of up to 1.6 million carriages, against a separate Hannenhalli-Pevzner program
  that agrees with exhaustive search up to 6. They were nested, turned around, riffled and shuffled,
  and a tenth were fortresses. Each got `minimum --explain` and `hint`, with the easy turn checked,
  and up to 32,766 carriages its solution was replayed.
- Eleven regular trains that are full of ties, at 32,766, 100,000, 199,999, 200,000 and five million
  carriages. None was slow. `hint` answered for a billion, and one carriage more was refused.
- 25,000 requests to `deal`: every minimum and obstacle up to 60 carriages, just beyond each range,
  without `-n`, and the ends of each range at up to 200,000.
- Over 1,000 random games with undos, mistakes and hints, against a plain history and the `hint`
  command.
- The 24 given cases. Odd numbers, options and bytes. A train that's cut short or sent twice, and the
  program piped into itself. Spins files behind links, from slow pipes and of 300 MB. Closed and full
  outputs.
