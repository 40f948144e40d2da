# Reviews

## 2027-01-07, at d93fae4
Two small bugs. No wrong minimum, hint, solution or deal was found, and no panic.

### Bugs, worst first
1. **A game that's won by `undo` ends without saying so.**
   - Input: `printf '1-2 3 2-3 1\nundo\n' | turntable play 3 -1 2`. The first line has one spin too
     many, and `undo` takes it back, which leaves the train in order.
   - Right answer: `Solved in 3 spins, the fewest possible!` and the drawing, as the line
     `1-2 3 2-3` gets. An undone spin doesn't count (NOTES.md), and every other win gets a verdict.
   - What it did: it drew the sorted train and exited with 0, with no verdict and no further prompt.
     The player is never told that they won, or in how many spins, and can no longer ask by `check`.
2. **Help that can't be written exits with 101.**
   - Input: `turntable --help > /dev/full`, or the same with `deal --help`.
   - Right answer: exit code 3, which README.md gives for output that couldn't be written, and which
     `deal --seed 1 > /dev/full` returns.
   - What it did: it printed `The program couldn't write its standard output.` and exited with 101.

### For the owner to decide
- **Refusing a huge train can take five times the memory that answering it does.** `minimum` answers
  `deal -n 300000000 --seed 1` in 6 s and 2.6 GB. With the last 100 bytes cut off, it takes 35 s and
  14 GB to name the missing carriage. At that rate, a billion that's cut short needs some 46 GB,
  where a whole one gets its hint in 9.4 GB. That wasn't run, since this machine has less.
- **The hint passes over an easy turn that would waste a spin,** though the ticket makes no
  exception: `hint -3 -2 -1` says `1-3`, not `2`. This is still the open question in NOTES.md.
- **`deal -n 1000000000 --seed 1` peaked at 20.8 GB,** where README.md says some 18 GB.
- **The other limits in README.md are as it says.** `solve` took 95 s for 100,000 carriages, with a
  right answer. A word of 1 GB took 2 GB and 3 s before it was refused.

### What was tried
- About 100,000 trains of up to 1.6 million carriages, against a separate Hannenhalli-Pevzner program
  that agrees with exhaustive search up to 6. They were nested, turned around, riffled and shuffled,
  and a tenth were fortresses. Each got `minimum --explain` and `hint`, with the easy turn checked,
  and up to 32,766 carriages its solution was replayed.
- Eleven regular trains that are full of ties, at 32,766, 100,000, 199,999, 200,000 and five million
  carriages. None was slow. `hint` answered for a billion, and one carriage more was refused.
- 25,000 requests to `deal`: every minimum and obstacle up to 60 carriages, just beyond each range,
  without `-n`, and the ends of each range at up to 200,000.
- Over 1,000 random games with undos, mistakes and hints, against a plain history and the `hint`
  command.
- The 24 given cases. Odd numbers, options and bytes. A train that's cut short or sent twice, and the
  program piped into itself. Spins files behind links, from slow pipes and of 300 MB. Closed and full
  outputs.

## 2027-01-07, second review, at d8a0e50
No new bug. The code hasn't changed since the review above, and both of its bugs still happen.

### For the owner to decide
- **`solve` can take minutes on a long train that's mostly in order.** For
  `deal -n 1000000 --fewest 30000 --obstacle none --seed 1` it took 160 s, with a right answer. With
  `-n 30000`, which has as many spins, it took 0.3 s. README.md does say that it's only quick up to
  32,766 carriages.
- **`deal --obstacle fortress` has only 8 puzzles** at its default size of 17, over seeds 0 to 599.
  Each is three blocks side by side, shaped `2 4 3 5 1` or `5 1 3 2 4`, so a player soon meets one
  again. NOTES.md allows that, but README.md only gives the variety at 30 carriages.
- **`show` takes about 113 bytes for each carriage,** where README.md's limits name only 18 to 22.
  For 30 million it took 3.4 GB, and `minimum` took 0.25 GB. NOTES.md says that it draws any train,
  but at that rate a billion needs over 100 GB. That wasn't run.
- **Too long a train is refused only when its input ends.** `yes 1 | head -c 3000000000` was read
  whole, in 5.7 GB, before `minimum` refused it. So an endless stream of carriages would be read
  until memory runs out, which README.md says only of an endless word.
- **A game gets slower with every spin.** `yes 2-4 | head -n 10000 | turntable play --seed 1` takes
  0.9 s, and 100,000 lines take 85 s. Only a script would notice.

### What was tried
- A build with `--no-avx512`, whose code most laptops would run. It printed the same as the usual
  build for the trains of the next two items, and was about as fast.
- 50,000 trains made of large and small components, inside and beside each other. A fifth were
  fortresses, and 474 had 200,000 carriages or more. A newly written Hannenhalli-Pevzner program
  checked each `minimum --explain` and hint, and replayed 49,000 solutions. That program agrees with
  exhaustive search up to 8 carriages, and so does README.md's table of the puzzles that exist.
- 84 more regular trains, such as bit reversals, Gray codes, strides and numbers sorted as text, at
  four sizes up to four million. No minimum or hint was wrong or slow.
- `hint` for a billion carriages in reverse order, all backward, with only the last backward, and
  with a fortress at the very end. The same hint and deal on one to four cores.
- A real terminal: Ctrl-D on and within a line, Ctrl-C, stopping and resuming, arrow keys and pasted
  lines. Non-blocking pipes, a socket and a folder as input, and a byte-order mark that comes in
  pieces. A misspelled word late in a long train, with the pipe held open. A memory limit, which
  gave 102.
- Drawings read back, up to a million carriages, and the turntable's place in 16,000 steps of
  `solve`. The spread of 7,800 deals, and that the seed which `play` names deals its puzzle again.
- Trains in one quoted argument that begins with a minus, misspelled options, and spins files that
  aren't UTF-8 or are standard input.
