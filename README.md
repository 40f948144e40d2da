# Turntable Train Puzzle

This is a puzzle that you play in a terminal. You have to put a train in order, with every carriage
facing forward. Your only move is to roll a stretch of carriages onto a turntable and spin it, which
reverses both their order and the way each faces.

The program deals puzzles, checks your attempts, gives hints and prints shortest solutions. It finds
the fewest spins possible from the cycles, hurdles and fortress of the train's Hannenhalli-Pevzner
breakpoint graph.

## Playing a puzzle
Build the program, and give it a train:

    $ stet build -o turntable
    $ ./turntable play 3 -1 2

A train is written as its carriages' numbers, from 1 up, with a minus on each that faces backward
(to the left). A spin is the first and last *place* of its stretch, as in `2-3`, or just one place.
The places are drawn below the train. In this game, the player types `1-2`, then `3`, and then
`2-3`:

    Put the train in order, all facing right. It can be done in 3 spins.
    Type the places to spin, as in 2-4 or 3, or else hint, check, undo or quit.
     ___   ___   ___
    | 3 >-< 1 |-| 2 >
    _o_o___o_o___o_o_
     (1)   (2)   (3)

    Spin 1> 1-2
     ___   ___   ___
    | 1 >-< 3 |-| 2 >
    _o_o___o_o___o_o_
     (1)   (2)   (3)

    Spin 2> 3
     ___   ___   ___
    | 1 >-< 3 |-< 2 |
    _o_o___o_o___o_o_
     (1)   (2)   (3)

    Spin 3> 2-3
    Solved in 3 spins, the fewest possible!
     ___   ___   ___
    | 1 >-| 2 >-| 3 >
    _o_o___o_o___o_o_
     (1)   (2)   (3)

At the prompt, `hint` suggests a spin, `check` says how you're doing, `undo` takes back your last
spin, and `quit` leaves the game. A hint costs nothing, and a spin that you undo doesn't count.

For a new puzzle, run `./turntable play` without a train. It deals 7 carriages at the `medium`
level, unless you choose a size with `-n` or a level with `--level`. An `easy` puzzle is at most
three spins from sorted, and a `medium` one is fully shuffled. A `hard` one is shuffled with every
carriage facing forward, so it always has a hurdle (see "Dealing to order"). Unless you give a
`--seed`, the program names one on standard error, with which you can deal the same puzzle again.

## The commands
Besides `play`, there are commands that answer one question each. `./turntable --help` lists them.

| To | Run |
|-|-|
| Play a new puzzle at a prompt, with hints and undo | `./turntable play --level easy` |
| Play one that takes exactly 4 spins, with no hurdle | `./turntable play --fewest 4 --obstacle none` |
| Play a train of your own | `./turntable play 3 -1 2` |
| Deal a puzzle and draw it | `./turntable deal -n 10 --seed 1 \| ./turntable show` |
| Find the fewest spins | `./turntable deal -n 100000 \| ./turntable minimum` |
| See why, here for the smallest fortress | `./turntable minimum --explain 2 4 3 5 1 6 8 10 9 11 7 12 14 16 15 17 13` |
| Get a hint, partway through | `./turntable hint 3 -1 2 --spins 1-2` |
| Check an attempt (a long one can go in a `--spins-file`) | `./turntable check 3 -1 2 --spins "1-2 3 2-3"` |
| Print a shortest solution, whose spins are on the second line | `./turntable solve 3 -1 2` |

For a train of up to 22 carriages, a hint prefers the *easy turn*: spinning just one carriage that
stands backward at its own place, as 4 does in `-2 -1 3 -4`. It takes the one nearest the front, but
passes over any that would waste a spin, as turning the 2 in `-3 -2 -1` would. So a hint needn't be
the first spin that `solve` prints.

## Dealing to order
In place of `--level`, `deal` and `play` take either or both of these:
- `--fewest K` deals a puzzle whose minimum is exactly K spins.
- `--obstacle none|hurdle|fortress` chooses what stands in the way, as `minimum --explain` counts
  it.

A *hurdle* is a jumbled group of carriages that all face the same way, so it costs you an extra spin
just to turn some of them around. A *fortress* is an odd number of hurdles, each guarded by another
such group that would take its place, which costs you one more spin on top of theirs.

| Obstacle | K, for N carriages |
|-|-|
| not given | 1 to N+1, but only to 3 if N is 3 |
| `none`: no hurdle | 1 to N |
| `hurdle`: at least one, but no fortress | 3 to N+1, but only 3 if N is 3 |
| `fortress` | 16 to the largest even number below N, so N is at least 17 |

With only one of the options, the seed chooses the other. Without `-n`, the size is the smallest,
from 7 up, that can meet the request. An impossible request is refused, by a line that says what's
allowed. The same options and `--seed` deal the same puzzle.

## Input, messages and exit codes
You can give a train as arguments or, except to `play`, on standard input. Separate its carriages,
or several spins, with spaces, commas or lines.

Put the train before `--spins`, and several spins in quotes. Spins without quotes can't be told from
carriages, so `check` and `hint` refuse a carriage that follows `--spins SPINS` or `--spins=SPINS`,
unless a lone `--` comes before it. Carriages may follow `--spins-file PATH`.

One UTF-8 byte-order mark is skipped at the very start of a train on standard input, or of a spins
file. A second mark there, or one anywhere else in them or in an argument, is refused.

A message shows a word of a train or an attempt whole if it has up to 40 characters (Unicode code
points), and otherwise as its first 40 and then `...`.

The exit code is 1 if an attempt or a game leaves the train unsorted, 2 if the input is refused, and
102 if memory runs out. A reader that goes away, as `head` does, ends the program quietly by SIGPIPE
(141). If any other output couldn't be written, even if it's just the help, the exit code is 3.

## Speed
These are mean times for a whole run on four cores, over the mix of trains in `bench/load.py`.

| Command | Carriages | Time | Memory |
|-|-|-|-|
| `minimum` | 100,000 | 2.4 ms | 3 MB |
| `hint` | 100,000 | 3.1 ms | 3 MB |
| `minimum` | ten million | 85 ms | 92 to 125 MB |
| `hint` | ten million | 125 ms | 92 to 125 MB |
| `solve` | 300 to 900 | 1.1 ms | 2 MB |
| `check` | 300 to 900 | 1.3 ms | 2 MB |
| `solve` | 10,000 | 46 ms | 3 MB |
| `check` | 10,000 | 4 ms | 3 MB |

The minimum takes linear time, and a hint about that. A train of 200,000 or more is shared among
cores. Solving takes quadratic time: half a second for 32,766 carriages, and beyond that a method
that's some 15 times slower takes over. Dealing to order takes linear time, and at most about 0.15 s
for a million carriages.

## Limits
- A train has at most a billion carriages. Reading stops soon after the billion-and-first, so a
  runaway pipe is refused in 4 GB.
- `deal` takes about 20 bytes of memory for each carriage: 4 GB for 200 million, and 20.8 GB for a
  billion. Dealing a billion to order can take 22 GB and over three minutes.
- `minimum` takes about 9 bytes for each carriage. So does `show`, and so does refusing a missing or
  repeated carriage. `play` takes about 35. Drawing takes about 3 s for ten million carriages.
- `solve` is only quick up to 32,766 carriages. A shuffled train takes about 10 s with one more, and
  a minute and a half with 100,000. A long train is slow even if it needs few spins: a million
  carriages and 3,000 spins take about 10 s.
- At its default size of 17, `--obstacle fortress` deals only 8 different puzzles over 600 seeds. A
  larger `-n` gives more.
- A game slows with each spin. It takes about 1 s to answer 10,000 lines, and 8 s for 30,000.
- A word may be of any length, so one that never ends is read until memory runs out.

## Running the proofs and tests
    $ stet prove --thorough
    $ stet test --thorough --scripts

The first command proves the claims. The second runs the tests, and then the scripts in test/, which
try the built program. The scripts need `--thorough`, since only the optimized build is fast enough
for their time limits. Each command takes a minute or two. One script needs 4 GB of memory, and
test/memory.sh is skipped without GNU time. While you work, plain `stet test` takes seconds.

A module's tests are beside it in src/, in a .tests file. Those in src/commands/ run whole
commands, and have a file for each subject. To compare the speed of two builds, use bench/load.py.

## What's proved
Three gaps apply to all of the rules below:
- "The minimum" is the number that the graph gives. That nobody can do better is only tested.
- They're about the answers that the program works out. That each command starts from the right
  train and spins, and puts the answer into the right words, is only tested, except where a rule
  says what's printed.
- It isn't proved that the program always finishes, or that it never stops on a bug of its own.

These rules are proved:
- **Trains.** A list of 1 to a billion numbers is accepted as a train exactly when no carriage is
  missing or repeated, and the carriage that a refusal names really is missing or repeated. However
  a train was made or spun, it has every carriage once.
- **Spins.** A spin reverses the order and the facing of its stretch, and touches nothing else.
- **Reading.** The carriages and spins that are read are the ones that were written, in order. A
  train is refused as misspelled exactly when one of its words isn't a carriage, and an attempt
  exactly when one isn't a spin on the train. Which word the message quotes is only tested.
- **Standard input.** If a train on standard input is accepted, no number that was read is lost or
  cut in two, and one leading byte-order mark is skipped. For a long train, that trusts Stet to keep
  the cores' work in order. That all of the input is read, that it's refused only for a real fault,
  and that too long a train is refused before it ends, are only tested. So is skipping the mark in a
  spins file.
- **Refusals.** A message about a mistake in a train or an attempt is at most 240 bytes, however
  long the input is, not counting its prefix or the escaping of control characters. That it's one
  line, and where a long word is cut, are only tested.
- **Writing.** A train or a list of spins that's written out reads back the same. That doesn't cover
  the drawings.
- **Hints.** A train gets a hint exactly when it isn't sorted, and the spin is on the train. Up to
  22 carriages, if any easy turn lowers the minimum by one, the hint is the frontmost that does.
  That every hint lowers the minimum is checked on every call (see below).
- **Verdicts.** An attempt is called solved exactly when replaying it leaves the train sorted. The
  counts that the verdict prints are the right ones: the spins made, the minimum at the start, the
  minimum for the train that's left, and how far over the attempt is.
- **The game.** A line of spins adds just those spins, `undo` drops just the last, and no other line
  changes them, not even one with a mistake in it. The game counts as solved exactly when the spins
  that haven't been undone sort the train, and a verdict counts only those. The reply to any
  line that wins, even `undo`, begins with the verdict, and so does the opening for a train that's
  already in order. That the game then prints it and ends, so that a win gets exactly one, is only
  tested. So are the other replies.
- **Lost output.** All that goes to standard output, even the help, goes through one function. If
  Stet tells it that a write failed, the exit code is 3. That a full disk gets that far is only
  tested.
- **Dealing.** A puzzle that's dealt at a level has the size that was asked for, and isn't sorted
  already.
- **Requests.** A request for a minimum or an obstacle is called impossible exactly when the table
  above has no such puzzle: at the size given by `-n`, or without it at any size up to a billion.
  Without `-n`, the size is the smallest from 7 up that the table allows. That the table is right is
  only tested.

The claims are beside the code, and the lemmas that they need are mostly in src/proofs/.

## What's checked on every call
If one of these checks failed, the program would stop instead of answering. It's proved that no
solution, hint or puzzle gets past them, but not that they never fail.
- Replaying a solution sorts the train, in exactly the minimum.
- A hint lowers the minimum by one, to the number of spins that it says are left. The check updates
  the graph for the spin, which is proved to give the same minimum as starting afresh.
- A puzzle that's dealt to order has exactly the size, the minimum and the obstacle that were asked
  for, and isn't sorted already.

## What's only tested
- **The graph's minimum is the true one,** and the solver always finds its spin. Minimums, solutions
  and hints all agree with exhaustive search on every train of up to 7 carriages. Longer trains are
  compared with a slow model of the textbook's definitions, and with a dozen handmade fortresses and
  near misses. For the smallest fortress, a search that knows nothing of hurdles confirms that 15
  spins can't do it.
- **The table has just the puzzles that exist,** and each request in it gets dealt. The table agrees
  with exhaustive search up to 5 carriages, and allows the handmade fortresses and 10,000 nested
  trains. Every request of up to 36 carriages is dealt and compared with the slow model, and the
  ends of each range are dealt at a million. At 30 carriages, every request gets at least 75 puzzles
  from 100 seeds.
- The fast code gives the very same numbers and spins as the plain versions that the tests keep,
  however many parts the work is split into.
- A longer train, or one with no easy turn that lowers its minimum, gets the solver's usual spin as
  its hint. A train gets the same hint from the command and at the prompt, however it was reached.
- Each command passes the right train and spins to the code above, and prints its answer. That
  includes refusing spins without quotes.
- `show`, and a refusal of a missing or repeated carriage, take at most half as much memory again as
  `minimum` does. That's measured on four million carriages.
- The drawings, the other messages, the other exit codes, the levels and seeds, and the speed are
  only tested too.
