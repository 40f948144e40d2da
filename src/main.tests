// These tests run the real main on a simulated machine.
import server/scenarios { CommandResult, HostProcess, run_command, start_command, write_file }
import ./search

pub fn with_tool(scene: fn()) { scenarios.run(main, autostart: false, scene) }

// A command printed just these lines, and nothing on standard error.
pub fn printed(lines: [Str], exit_code: Int = 0) -> CommandResult {
  CommandResult { exit_code, stdout: lines.join("\n") + "\n" }
}

// A game opened by announcing this minimum, and then printed just these lines.
fn played(fewest: Str, lines: [Str], exit_code: Int = 0) -> CommandResult {
  goal = "Put the train in order, all facing right. It can be done in {fewest}."
  how = "Type the places to spin, as in 2-4 or 3, or else hint, check, undo or quit."
  printed([goal, how, lines.join("\n")], exit_code)
}

pub fn refused(message: Str) -> CommandResult {
  CommandResult { exit_code: 2, stderr: "turntable: {message}\n" }
}

pub fn not_a_carriage(word: Str) -> CommandResult {
  refused("'{word}' isn't a carriage: write 3, or -3 if it faces backward")
}

// This is just the message, since a game says it too.
pub fn not_a_spin(word: Str) -> Text {
  "'{word}' isn't a spin: write its first and last place, as in 2-4"
}

// Returns the exit code and the first line of output.
pub fn headline(arguments: Str) -> (Int, Text) {
  ran = run_command(arguments)
  (ran.exit_code, ran.stdout.cut('\n').0)
}

// Waits for a command to end, without closing its input.
pub fn result_of(process: HostProcess) -> CommandResult? {
  exit_code = try process.wait_for_exit(1m)
  CommandResult { exit_code, stdout: process.stdout(), stderr: process.stderr() }
}

test "the easy turn goes by a game's spins and undos" with scenarios {
  with_tool(() => {
    expect run_command("play -2 -1 3 -4", "hint\n4\nhint\nundo\nhint\n4 1-2\n")
      == played("2 spins", [
        ` ___   ___   ___   ___`,
        `< 2 |-< 1 |-| 3 >-< 4 |`,
        `_o_o___o_o___o_o___o_o_`,
        ` (1)   (2)   (3)   (4)`,
        "",
        `Spin 1> Spin 4. Then it takes 1 more.`,
        ` ___   ___   ___   ___`,
        `< 2 |-< 1 |-| 3 >-< 4 |`,
        `_o_o___o_o___o_o___o_o_`,
        `                  \===/`,
        ` (1)   (2)   (3)   (4)`,
        "",
        `Spin 1>  ___   ___   ___   ___`,
        `< 2 |-< 1 |-| 3 >-| 4 >`,
        `_o_o___o_o___o_o___o_o_`,
        ` (1)   (2)   (3)   (4)`,
        "",
        `Spin 2> Spin 1-2. That's the last one.`,
        ` ___   ___   ___   ___`,
        `< 2 |-< 1 |-| 3 >-| 4 >`,
        `_o_o___o_o___o_o___o_o_`,
        `\=========/`,
        ` (1)   (2)   (3)   (4)`,
        "",
        `Spin 2>  ___   ___   ___   ___`,
        `< 2 |-< 1 |-| 3 >-< 4 |`,
        `_o_o___o_o___o_o___o_o_`,
        ` (1)   (2)   (3)   (4)`,
        "",
        `Spin 1> Spin 4. Then it takes 1 more.`,
        ` ___   ___   ___   ___`,
        `< 2 |-< 1 |-| 3 >-< 4 |`,
        `_o_o___o_o___o_o___o_o_`,
        `                  \===/`,
        ` (1)   (2)   (3)   (4)`,
        "",
        `Spin 1> Solved in 2 spins, the fewest possible!`,
        ` ___   ___   ___   ___`,
        `| 1 >-| 2 >-| 3 >-| 4 >`,
        `_o_o___o_o___o_o___o_o_`,
        ` (1)   (2)   (3)   (4)`,
      ])
  })
}

test "an attempt that can't be replayed is refused" with scenarios {
  command = each("check", "hint")
  with_tool(() => {
    expect run_command("{command} 2 1 --spins '1 2-3'")
      == refused("the spin 2-3 is off the train, whose places are 1 to 2")
    expect run_command("{command} 2 1 --spins 2-1") == refused(not_a_spin("2-1"))
    expect run_command("{command} 2 1 --spins-file lost")
      == refused(`"lost": no such file or folder`)
    expect run_command("{command} 2 1 --spins 1 --spins-file lost").stderr.contains("not both")
  })
}

test "an attempt that's given in two options is refused, and not judged by the last"
    with scenarios {
  command = each("check", "hint")
  option = each("--spins", "--spins-file")
  with_tool(() => {
    write_file("1", "1\n")
    expect run_command("{command} -1 {option} 1 {option} 1")
      == refused("{option} was given twice (see --help)")
  })
}

const needs_quotes =
  `put the train before --spins, and several spins in quotes, as in 3 -1 2 --spins "1-2 3"`

test "spins without quotes are refused, and not read as carriages" with scenarios {
  with_tool(() => {
    expect run_command("check -1 --spins 1 2") == refused(needs_quotes)
    expect run_command("hint --spins 1 1", input: "3 -1 2\n") == refused(needs_quotes)
    expect run_command("check 3 -1 2 --spins 1-2 3 2-3") == refused(needs_quotes)
    expect run_command("check 3 -1 2 --spins=1-2 3 2-3") == refused(needs_quotes)
    expect run_command("check --spins 1 -1") == refused(needs_quotes)
  })
}

// Some of these are spins, some are carriages, and some are both or neither.
const loose_words: List<Text> = ["1", "2", "3", "1-2", "-1", "x", "-"]

type LooseWord = Int where 0 <= it < 7
type LooseWords = List<LooseWord> where 1 <= it.size <= 4

test "leaving off the quotes gets the same answer, or a refusal that doesn't wait for input" (
  choices: LooseWords,
  is_hint: Bool,
) with scenarios {
  command = if is_hint { "hint" } else { "check" }
  spins = choices.map(choice => loose_words[choice]).join(" ")
  with_tool(() => {
    for train in ["", "-1", "-2 1", "1 1", "oops"] {
      for option in ["--spins ", "--spins="] {
        start = "{command} {train} {option}"
        if choices.size == 1 {
          expect run_command(start + spins, "-2 1") == run_command("{start}'{spins}'", "-2 1")
        } else {
          expect result_of(start_command(start + spins)) == refused(needs_quotes)
        }
      }
    }
  })
}

test "carriages may stand anywhere but between --spins and a lone --" with scenarios {
  command = each("check", "hint")
  option = each("--spins '1-2 3'", "--spins=1-2,3", "--spins-file attempt", "--spins-file=attempt")
  train = ["3", "-1", "2"]
  with_tool(() => {
    write_file("attempt", "1-2 3")
    answer = run_command("{command} 3 -1 2 --spins '1-2 3'")
    for option_at in 0..=train.size {
      for dashes_at in option_at..=train.size {
        parts = [train[..option_at], train[option_at..dashes_at], train[dashes_at..]].map(
          part => part.join(" ")
        )
        is_refused = option_at < dashes_at and not option.starts_with("--spins-file")
        expect run_command("{command} {parts[0]} {option} {parts[1]} -- {parts[2]}")
          == if is_refused { refused(needs_quotes) } else { answer }
      }
    }
  })
}

test "every word after a lone -- is a carriage" with scenarios {
  with_tool(() => {
    expect run_command("check --spins '1 2' -- -1 -2") == printed([
      `Solved in 2 spins, the fewest possible!`,
      ` ___   ___`,
      `| 1 >-| 2 >`,
      `_o_o___o_o_`,
      ` (1)   (2)`,
    ])
    expect run_command("check -1 {each("", "--spins 1")} -- --spins 1 2")
      == not_a_carriage("--spins")
  })
}

test "the help says where the train goes, and that spins need quotes" with scenarios {
  with_tool(() => {
    help = run_command("{each("check", "hint")} --help").stdout
    expect help.contains("in quotes") and help.contains("train before --spins, or after a lone --")
  })
}

test "deal names a seed that deals the same puzzle again" with scenarios {
  with_tool(() => {
    first = run_command("deal -n 20 --level hard")
    seed = first.stderr.trim().trim_prefix("Dealt with --seed ")
    expect first.stdout.words().count() == 20
    expect run_command("deal -n 20 --level hard --seed {seed}")
      == CommandResult { stdout: first.stdout }
    expect run_command("deal -n 20 --level hard").stdout != first.stdout
    expect run_command("deal -n 1").exit_code == 2
  })
}

test "a puzzle has 7 carriages at the medium level by default" with scenarios {
  command = each("deal", "play")
  with_tool(() => {
    expect run_command("{command} --seed 1")
      == run_command("{command} --seed 1 -n 7 --level medium")
  })
}

test "an option for dealing can't be given twice either" with scenarios {
  command = each("deal", "play")
  (option, value) = each(
    ("--size", "5"),
    ("--level", "easy"),
    ("--seed", "1"),
    ("--fewest", "3"),
    ("--obstacle", "none"),
  )
  with_tool(() => {
    expect run_command("{command} {option} {value} {option} {value}")
      == refused("{option} was given twice (see --help)")
  })
}

test "the one puzzle of 2 carriages with a hurdle is dealt and played like any other"
    with scenarios {
  with_tool(() => {
    expect run_command("deal -n 2 --fewest 3 --seed 5") == printed(["2 1"])

    unseeded = run_command("deal -n 2 --obstacle hurdle")
    expect unseeded.exit_code == 0 and unseeded.stdout == "2 1\n"
    expect unseeded.stderr.starts_with("Dealt with --seed ")

    expect run_command("play -n 2 --fewest 3 --obstacle hurdle --seed 1", "1-2\n1 2\n")
      == played("3 spins", [
        ` ___   ___`,
        `| 2 >-| 1 >`,
        `_o_o___o_o_`,
        ` (1)   (2)`,
        "",
        `Spin 1>  ___   ___`,
        `< 1 |-< 2 |`,
        `_o_o___o_o_`,
        ` (1)   (2)`,
        "",
        `Spin 2> Solved in 3 spins, the fewest possible!`,
        ` ___   ___`,
        `| 1 >-| 2 >`,
        `_o_o___o_o_`,
        ` (1)   (2)`,
      ])
  })
}

// Deals a puzzle, and returns its size, its minimum and its obstacle, as `minimum --explain` has
// them.
fn measured(options: Str) -> (Int, Int, Text) {
  explanation = run_command("minimum --explain", run_command("deal {options}").stdout).stdout
  counts = explanation.words().filter_map(word => word.to_int())
  [gaps, _, hurdles, fortress, fewest] = counts else panic("nothing was dealt for {options}")
  (
    gaps - 1,
    fewest,
    if fortress == 1 { "fortress" } else if hurdles > 0 { "hurdle" } else { "none" },
  )
}

test "a puzzle has the size, the minimum and the obstacle that were asked for" with scenarios {
  with_tool(() => {
    expect measured("--fewest 4") is (7, 4, _)
    expect measured("--fewest 10") == (9, 10, "hurdle")
    expect measured("--obstacle none") is (7, _, "none")
    expect measured("--obstacle fortress") == (17, 16, "fortress")
    expect measured("--obstacle fortress --fewest 17") == (19, 17, "fortress")
    for obstacle in ["none", "hurdle", "fortress"] {
      expect measured("-n 30 --fewest 21 --obstacle {obstacle}") == (30, 21, obstacle)
    }
  })
}

test "a request's seed deals the same puzzle again, in deal and play alike" with scenarios {
  options = each("--fewest 12", "-n 30 --obstacle none", "-n 30 --fewest 20 --obstacle fortress")
  with_tool(() => {
    game = run_command("play {options}")
    seed = game.stderr.trim().trim_prefix("Dealt with --seed ")
    expect run_command("play {options} --seed {seed}").stdout == game.stdout

    train = run_command("deal {options} --seed {seed}").stdout.trim()
    expect run_command("play {train}").stdout == game.stdout
  })
}

test "an impossible request is told what's allowed, and gets no seed" with scenarios {
  command = each("deal", "play")
  (options, message) = each(
    ("-n 3 --fewest 4", "with 3 carriages, --fewest must be 1 to 3"),
    ("-n 3 --fewest 2 --obstacle hurdle", "with 3 carriages, --fewest must be 3"),
    ("-n 7 --fewest 8 --obstacle none", "with 7 carriages, --fewest must be 1 to 7"),
    ("-n 1000 --fewest 1000000001", "with 1000 carriages, --fewest must be 1 to 1001"),
    ("-n 20 --fewest 19 --obstacle fortress", "with 20 carriages, --fewest must be 16 to 18"),
    ("-n 18 --fewest 17 --obstacle fortress", "with 18 carriages, --fewest must be 16"),
    ("-n 16 --obstacle fortress", "a fortress needs at least 17 carriages"),
    ("-n 16 --fewest 99 --obstacle fortress", "a fortress needs at least 17 carriages"),
    ("--fewest 2 --obstacle hurdle", "with that --obstacle, --fewest must be 3 to 1000000001"),
    ("--fewest 15 --obstacle fortress", "with that --obstacle, --fewest must be 16 to 999999998"),
  )

  with_tool(() => {
    expect result_of(start_command("{command} {options}")) == refused(message)
  })
}

test "a request is refused if it's misspelled, or stands beside a level" with scenarios {
  command = each("deal", "play")
  (options, message) = each(
    ("--fewest 0", "--fewest must be 1 to 1000000001"),
    ("--fewest -1", "--fewest must be 1 to 1000000001"),
    ("--fewest 1000000002", "--fewest must be 1 to 1000000001"),
    ("--fewest 1.5", "--fewest has to be an integer"),
    ("--obstacle clear", "--obstacle has to be one of none, hurdle, fortress"),
    ("--level medium --fewest 3", "--level can't be given with --fewest or --obstacle"),
    ("--obstacle none --level easy", "--level can't be given with --fewest or --obstacle"),
  )

  with_tool(() => {
    expect run_command("{command} {options}") == refused("{message} (see --help)")
  })
}

test "the help has the options for dealing to order" with scenarios {
  with_tool(() => {
    help = run_command("{each("deal", "play")} --help").stdout
    expect help.contains("--fewest K") and help.contains("--obstacle NAME")
    expect help.contains("none, hurdle, fortress")
  })
}

test "play ends with 0 on a win, and with 1 if the player leaves" with scenarios {
  with_tool(() => {
    won = run_command("play -2 1", input: "2\noops\n1-2\n")
    expect won.exit_code == 0
    expect won.stdout.contains("It can be done in 2 spins.\n")
    expect won.stdout.contains("Spin 2> Solved in 2 spins, the fewest possible!\n")

    left = run_command("play -n 6 --seed 1", input: each("4\nquit\n5\n", "4\n"))
    expect left.exit_code == 1
    expect left.stdout.ends_with("To pick up from here, play 1 4 2 6 -3 -5\n")

    expect headline("play 1 2") == (0, "Solved in 0 spins, the fewest possible!")
    expect run_command("play 1 1") == refused("carriage 1 is repeated")
    expect run_command("play 2 1 --seed 1")
      == refused("give a train or the options to deal one, but not both")
    expect run_command("play 2 1 -n 7")
      == refused("give a train or the options to deal one, but not both")
  })
}

test "a game that's won by undo gets its verdict" with scenarios {
  with_tool(() => {
    expect run_command("play 3 -1 2", "1-2 3 2-3 1\nundo\n") == played("3 spins", [
      ` ___   ___   ___`,
      `| 3 >-< 1 |-| 2 >`,
      `_o_o___o_o___o_o_`,
      ` (1)   (2)   (3)`,
      "",
      `Spin 1>  ___   ___   ___`,
      `< 1 |-| 2 >-| 3 >`,
      `_o_o___o_o___o_o_`,
      ` (1)   (2)   (3)`,
      "",
      `Spin 5> Solved in 3 spins, the fewest possible!`,
      ` ___   ___   ___`,
      `| 1 >-| 2 >-| 3 >`,
      `_o_o___o_o___o_o_`,
      ` (1)   (2)   (3)`,
    ])
    expect run_command("play 3 -1 2", "1 1\n1-2 3 2-3 1 2\nundo\nundo\nquit\n")
      == played("3 spins", [
        ` ___   ___   ___`,
        `| 3 >-< 1 |-| 2 >`,
        `_o_o___o_o___o_o_`,
        ` (1)   (2)   (3)`,
        "",
        `Spin 1>  ___   ___   ___`,
        `| 3 >-< 1 |-| 2 >`,
        `_o_o___o_o___o_o_`,
        ` (1)   (2)   (3)`,
        "",
        `Spin 3>  ___   ___   ___`,
        `< 1 |-< 2 |-| 3 >`,
        `_o_o___o_o___o_o_`,
        ` (1)   (2)   (3)`,
        "",
        `Spin 8>  ___   ___   ___`,
        `< 1 |-| 2 >-| 3 >`,
        `_o_o___o_o___o_o_`,
        ` (1)   (2)   (3)`,
        "",
        `Spin 7> Solved in 5 spins. It can be done in 3.`,
        ` ___   ___   ___`,
        `| 1 >-| 2 >-| 3 >`,
        `_o_o___o_o___o_o_`,
        ` (1)   (2)   (3)`,
      ])
    expect run_command("play -1", "1 1\nundo\n") == played("1 spin", [
      ` ___`,
      `< 1 |`,
      `_o_o_`,
      ` (1)`,
      "",
      `Spin 1>  ___`,
      `< 1 |`,
      `_o_o_`,
      ` (1)`,
      "",
      `Spin 3> Solved in 1 spin, the fewest possible!`,
      ` ___`,
      `| 1 >`,
      `_o_o_`,
      ` (1)`,
    ])
  })
}

test "an undo that leaves the train unsorted just draws it" with scenarios {
  with_tool(() => {
    expect run_command("play 3 -1 2", "1-2 3 2-3 1 2\nundo\nquit\n") == played(
      "3 spins",
      [
        ` ___   ___   ___`,
        `| 3 >-< 1 |-| 2 >`,
        `_o_o___o_o___o_o_`,
        ` (1)   (2)   (3)`,
        "",
        `Spin 1>  ___   ___   ___`,
        `< 1 |-< 2 |-| 3 >`,
        `_o_o___o_o___o_o_`,
        ` (1)   (2)   (3)`,
        "",
        `Spin 6>  ___   ___   ___`,
        `< 1 |-| 2 >-| 3 >`,
        `_o_o___o_o___o_o_`,
        ` (1)   (2)   (3)`,
        "",
        `Spin 5> To pick up from here, play -1 2 3`,
      ],
      exit_code: 1,
    )
  })
}

type SpinOfTwo = Int where 0 <= it < 3
type Turn = spins(List<SpinOfTwo>) | undo | hint | check | mistyped

// With two carriages, a line often passes through the sorted train, so an undo can win.
test "a game has one verdict of solved if it ends in order, and otherwise none" (turns: List<Turn>)
    with scenarios {
  names = ["1", "1-2", "2"]  // This is the order of search.neighbors.
  with_tool(
    () => for start, fewest in search.fewest_spins(2) {
      var history: List<List<i32>> = [start], typed = ""
      for turn in turns {
        if history[history.size - 1] == [1, 2] { break }
        typed.add(match turn {
          :spins(made) => made.map(choice => names[choice]).join(" ") + "\n"
          :undo => "undo\n"
          :hint => "hint\n"
          :check => "check\n"
          :mistyped => "1 3\n"
        })

        if turn is :undo and history.size > 1 { _ = history.pop() }
        if turn is :spins(made) {
          for choice in made {
            history.push(search.neighbors(history[history.size - 1])[choice])
          }
        }
      }

      // A game that has been won mustn't answer the `check`.
      game = run_command("play {start[0]} {start[1]}", typed + "check\n")
      if history[history.size - 1] == [1, 2] {
        count = history.size - 1
        rest = if count == fewest {
          ", the fewest possible!"
        } else {
          ". It can be done in {fewest}."
        }

        picture = " ___   ___\n| 1 >-| 2 >\n_o_o___o_o_\n (1)   (2)\n"
        expect game.exit_code == 0 and game.stdout.count("Solved") == 1
        expect game.stdout.ends_with("Solved in {count.with_noun("spin")}{rest}\n{picture}")
      } else {
        expect game.exit_code == 1 and game.stdout.count("Solved") == 0
      }
    }
  )
}

test "play refuses a train with any option for dealing, whatever its value" with scenarios {
  options = List.filled_by(29, at => "-n {at + 2}")
    + Level.all.map(level => "--level {level.name}")
    + List.filled_by(3, at => "--seed {at - 1}")
    + List.filled_by(9, at => "--fewest {at + 1}")
    + ["none", "hurdle", "fortress"].map(name => "--obstacle {name}")
  with_tool(() => {
    for option in options {
      expect run_command("play 2 1 {option}")
        == refused("give a train or the options to deal one, but not both")
    }
  })
}

test "every command refuses a train that's incomplete or misspelled" with scenarios {
  command = each("show", "minimum", "check", "hint", "solve")
  with_tool(() => {
    expect run_command("{command} 1 -3 3") == refused("carriage 3 is repeated")
    expect run_command("{command} 1 4 -2") == refused("carriage 3 is missing")
    expect run_command(command, "4 -1 7 -1 2\n") == refused("carriage 3 is missing")
    expect run_command(command, "1 2 3 4 5 6 7 8 9 10 11 12 -12 99\n")
      == refused("carriage 12 is repeated")
    expect run_command(command) == refused("the train has no carriages")
    expect run_command("{command} 1 two") == not_a_carriage("two")
  })
}

test "a reader that goes away ends the tool with 141" with scenarios {
  with_tool(() => {
    process = start_command("show 2 1")
    process.close_output()
    expect process.wait_for_exit(1m) == 141
  })
}

test "a carriage's number can span chunks of the input" with scenarios {
  input = " ".repeat(65_535) + "-" + "0".repeat(each(0, 1, 150_000)) + "2 1"
  with_tool(() => { expect run_command("minimum", input) == printed(["2"]) })
}

const mark = "\u{feff}"

test "a train or a spins file may begin with a byte-order mark" with scenarios {
  with_tool(() => {
    expect run_command("minimum", "{mark}3 -1 2\r\n") == printed(["3"])

    write_file("attempt.txt", "{mark}1-2\r\n3\r\n2-3\r\n")
    expect run_command("check --spins-file attempt.txt 3 -1 2") == printed([
      `Solved in 3 spins, the fewest possible!`,
      ` ___   ___   ___`,
      `| 1 >-| 2 >-| 3 >`,
      `_o_o___o_o___o_o_`,
      ` (1)   (2)   (3)`,
    ])
  })
}

// Standard input arrives in these chunks, and the command has time to read each by itself.
fn run_in_chunks(arguments: Str, chunks: [List<u8>]) -> CommandResult? {
  process = start_command(arguments)
  for chunk in chunks {
    process.type_bytes(chunk)
    if process.wait_for_exit(1s) is not none { return result_of(process) }
  }

  process.close_input()
  result_of(process)
}

test "a leading mark changes no answer" (choices: List<LooseWord>, stray: List<u8>) with scenarios {
  words = choices.map(choice => loose_words[choice]).join("\r\n")
  with_tool(() => {
    for text in [concat([words]), concat(["\n{words}\n"]), concat([words, " ", stray])] {
      expect run_command("solve", concat([mark, text])) == run_command("solve", text)
      for command in ["check", "hint"] {
        write_file("attempt", text)
        answer = run_command("{command} 3 -1 2 --spins-file attempt")
        write_file("attempt", concat([mark, text]))
        expect run_command("{command} 3 -1 2 --spins-file attempt") == answer
      }
    }
  })
}

test "a leading mark is skipped however its bytes arrive" with scenarios {
  text = each("", "1", "\n-1", "-2 1\n", "x 1")
  bytes = concat([mark, text])
  with_tool(() => {
    answer = run_command("show", text)
    for first in 0..=bytes.size {
      for second in first..=bytes.size {
        chunks: List<List<u8>> = [bytes[..first], bytes[first..second], bytes[second..]]
        expect run_in_chunks("show", chunks) == answer
      }
    }
  })
}

test "any other mark is refused, even at the start of a chunk" with scenarios {
  before = each(mark, " ", "{mark} ", "1\n", "{mark}1 2 ")
  word = each(mark, "{mark}3", "3{mark}")
  bytes = concat([before, word, each("", "\n")])
  with_tool(() => {
    for at in 0..bytes.size {
      expect run_in_chunks("minimum", [bytes[..at], bytes[at..]]) == not_a_carriage(word)
    }

    write_file("attempt", bytes)
    expect run_command("check 3 -1 2 --spins-file attempt") == refused(not_a_spin(word))
  })
}

test "a mark in an argument or on a later line is refused, and so is part of one" with scenarios {
  with_tool(() => {
    expect run_command("minimum {mark}-1") == not_a_carriage("{mark}-1")
    expect run_command("minimum", "3\n{mark}-1 2\n") == not_a_carriage("{mark}-1")
    expect run_command("check -1 --spins {mark}1") == refused(not_a_spin("{mark}1"))
    expect run_command("minimum", concat([mark.bytes[..each(1, 2)], "1"]))
      == not_a_carriage("\u{fffd}1")
  })
}

test "a train with semicolons between its carriages is refused in one short line" with scenarios {
  input = List.filled_by(each(30, 100_000), at => "{at + 1}").join(";") + "\n"
  shown = "1;2;3;4;5;6;7;8;9;10;11;12;13;14;15;16;1..."
  with_tool(() => {
    expect run_command("minimum", input) == not_a_carriage(shown)
  })
}

// These take 1 to 4 bytes. The last is an accent, which is a code point of its own.
const letters: List<Text> = [";", "é", "€", "🚂", "\u{301}"]

type Letter = Int where 0 <= it < 5
type Pattern = List<Letter> where it.size > 0

// What a message should show of the word that has these characters.
fn shown(characters: [Text]) -> Text {
  characters.first_items(40).join("") + if characters.size > 40 { "..." } else { "" }
}

fn expect_spin_refused(word: Str, message: Str) {
  write_file("attempt", "1 {word} 2")
  expect run_command("check 2 1 --spins '1 {word} 2'") == refused(message)
  expect run_command("hint 2 1 --spins-file attempt") == refused(message)
  expect run_command("play 2 1", "1 {word} 2\n").stdout.lines().has("Spin 1> Sorry, {message}.")
}

test "every message shows a word's first 40 characters" (pattern: Pattern, more: u8)
    with scenarios {
  with_tool(() => {
    for size in [1, 39, 40, 41, 42 + Int(more)] {
      characters = List.filled_by(size, at => letters[pattern[at % pattern.size]])
      word = characters.join("")
      expect run_command("show 1 '{word}' 2") == not_a_carriage(shown(characters))
      expect run_command("show", "1 {word} 2") == not_a_carriage(shown(characters))
      expect_spin_refused(word, not_a_spin(shown(characters)))

      digits: List<Text> = List.filled_by(size, at => if at < size - 1 { "0" } else { "3" })
      places = "whose places are 1 to 2"
      expect_spin_refused(digits.join(""), "the spin {shown(digits)} is off the train, {places}")
    }
  })
}

test "a refusal is one line, whatever bytes the word has" with scenarios {
  (character, escaped): (List<u8>, Str) = each(
    ([0x0b], `\x0b`),
    ([0x1b], `\x1b`),
    ([0xe2, 0x80, 0xa8], `\xe2\x80\xa8`),
    ([0xff], "\u{fffd}"),
  )

  with_tool(() => {
    expect run_command("minimum", List.filled(1000, character).join([]))
      == not_a_carriage("{escaped.repeat(40)}...")
  })
}

test "a number with thousands of zeros in front is read whole" with scenarios {
  one = "0".repeat(5000) + "1"
  with_tool(() => {
    expect headline("check -{one} --spins {one}-{one}")
      == (0, "Solved in 1 spin, the fewest possible!")
    expect run_command("play -1", "{one}\n").exit_code == 0
  })
}
