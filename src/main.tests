// These tests run the real main on a simulated machine.
import server/scenarios { CommandResult, HostProcess, run_command, start_command, write_file }

pub fn with_tool(scene: fn()) { scenarios.run(main, autostart: false, scene) }

// A command printed just these lines, and nothing on standard error.
pub fn printed(lines: [Str], exit_code: Int = 0) -> CommandResult {
  CommandResult { exit_code, stdout: lines.join("\n") + "\n" }
}

pub fn refused(message: Str) -> CommandResult {
  CommandResult { exit_code: 2, stderr: "turntable: {message}\n" }
}

pub fn not_a_carriage(word: Str) -> CommandResult {
  refused("'{word}' isn't a carriage: write 3, or -3 if it faces backward")
}

// This is just the message, since a game says it too.
pub fn not_a_spin(word: Str) -> Text {
  "'{word}' isn't a spin: write its first and last place, as in 2-4"
}

// Returns the exit code and the first line of output.
pub fn headline(arguments: Str) -> (Int, Text) {
  ran = run_command(arguments)
  (ran.exit_code, ran.stdout.cut('\n').0)
}

// Waits for a command to end, without closing its input.
pub fn result_of(process: HostProcess) -> CommandResult? {
  exit_code = try process.wait_for_exit(1m)
  CommandResult { exit_code, stdout: process.stdout(), stderr: process.stderr() }
}

test "an attempt that can't be replayed is refused" with scenarios {
  command = each("check", "hint")
  with_tool(() => {
    expect run_command("{command} 2 1 --spins '1 2-3'")
      == refused("the spin 2-3 is off the train, whose places are 1 to 2")
    expect run_command("{command} 2 1 --spins 2-1") == refused(not_a_spin("2-1"))
    expect run_command("{command} 2 1 --spins-file lost")
      == refused(`"lost": no such file or folder`)
    expect run_command("{command} 2 1 --spins 1 --spins-file lost").stderr.contains("not both")
  })
}

test "an attempt that's given in two options is refused, and not judged by the last"
    with scenarios {
  command = each("check", "hint")
  option = each("--spins", "--spins-file")
  with_tool(() => {
    write_file("1", "1\n")
    expect run_command("{command} -1 {option} 1 {option} 1")
      == refused("{option} was given twice (see --help)")
  })
}

const needs_quotes =
  `put the train before --spins, and several spins in quotes, as in 3 -1 2 --spins "1-2 3"`

test "spins without quotes are refused, and not read as carriages" with scenarios {
  with_tool(() => {
    expect run_command("check -1 --spins 1 2") == refused(needs_quotes)
    expect run_command("hint --spins 1 1", input: "3 -1 2\n") == refused(needs_quotes)
    expect run_command("check 3 -1 2 --spins 1-2 3 2-3") == refused(needs_quotes)
    expect run_command("check 3 -1 2 --spins=1-2 3 2-3") == refused(needs_quotes)
    expect run_command("check --spins 1 -1") == refused(needs_quotes)
  })
}

// Some of these are spins, some are carriages, and some are both or neither.
const loose_words: List<Text> = ["1", "2", "3", "1-2", "-1", "x", "-"]

type LooseWord = Int where 0 <= it < 7
type LooseWords = List<LooseWord> where 1 <= it.size <= 4

test "leaving off the quotes gets the same answer, or a refusal that doesn't wait for input" (
  choices: LooseWords,
  is_hint: Bool,
) with scenarios {
  command = if is_hint { "hint" } else { "check" }
  spins = choices.map(choice => loose_words[choice]).join(" ")
  with_tool(() => {
    for train in ["", "-1", "-2 1", "1 1", "oops"] {
      for option in ["--spins ", "--spins="] {
        start = "{command} {train} {option}"
        if choices.size == 1 {
          expect run_command(start + spins, "-2 1") == run_command("{start}'{spins}'", "-2 1")
        } else {
          expect result_of(start_command(start + spins)) == refused(needs_quotes)
        }
      }
    }
  })
}

test "carriages may stand anywhere but between --spins and a lone --" with scenarios {
  command = each("check", "hint")
  option = each("--spins '1-2 3'", "--spins=1-2,3", "--spins-file attempt", "--spins-file=attempt")
  train = ["3", "-1", "2"]
  with_tool(() => {
    write_file("attempt", "1-2 3")
    answer = run_command("{command} 3 -1 2 --spins '1-2 3'")
    for option_at in 0..=train.size {
      for dashes_at in option_at..=train.size {
        parts = [train[..option_at], train[option_at..dashes_at], train[dashes_at..]].map(
          part => part.join(" ")
        )
        is_refused = option_at < dashes_at and not option.starts_with("--spins-file")
        expect run_command("{command} {parts[0]} {option} {parts[1]} -- {parts[2]}")
          == if is_refused { refused(needs_quotes) } else { answer }
      }
    }
  })
}

test "every word after a lone -- is a carriage" with scenarios {
  with_tool(() => {
    expect run_command("check --spins '1 2' -- -1 -2") == printed([
      `Solved in 2 spins, the fewest possible!`,
      ` ___   ___`,
      `| 1 >-| 2 >`,
      `_o_o___o_o_`,
      ` (1)   (2)`,
    ])
    expect run_command("check -1 {each("", "--spins 1")} -- --spins 1 2")
      == not_a_carriage("--spins")
  })
}

test "the help says where the train goes, and that spins need quotes" with scenarios {
  with_tool(() => {
    help = run_command("{each("check", "hint")} --help").stdout
    expect help.contains("in quotes") and help.contains("train before --spins, or after a lone --")
  })
}

test "every command refuses a train that's incomplete or misspelled" with scenarios {
  command = each("show", "minimum", "check", "hint", "solve")
  with_tool(() => {
    expect run_command("{command} 1 -3 3") == refused("carriage 3 is repeated")
    expect run_command("{command} 1 4 -2") == refused("carriage 3 is missing")
    expect run_command(command, "4 -1 7 -1 2\n") == refused("carriage 3 is missing")
    expect run_command(command, "1 2 3 4 5 6 7 8 9 10 11 12 -12 99\n")
      == refused("carriage 12 is repeated")
    expect run_command(command) == refused("the train has no carriages")
    expect run_command("{command} 1 two") == not_a_carriage("two")
  })
}

test "a reader that goes away ends the tool with 141" with scenarios {
  with_tool(() => {
    process = start_command("show 2 1")
    process.close_output()
    expect process.wait_for_exit(1m) == 141
  })
}

test "a carriage's number can span chunks of the input" with scenarios {
  input = " ".repeat(65_535) + "-" + "0".repeat(each(0, 1, 150_000)) + "2 1"
  with_tool(() => { expect run_command("minimum", input) == printed(["2"]) })
}

const mark = "\u{feff}"

test "a train or a spins file may begin with a byte-order mark" with scenarios {
  with_tool(() => {
    expect run_command("minimum", "{mark}3 -1 2\r\n") == printed(["3"])

    write_file("attempt.txt", "{mark}1-2\r\n3\r\n2-3\r\n")
    expect run_command("check --spins-file attempt.txt 3 -1 2") == printed([
      `Solved in 3 spins, the fewest possible!`,
      ` ___   ___   ___`,
      `| 1 >-| 2 >-| 3 >`,
      `_o_o___o_o___o_o_`,
      ` (1)   (2)   (3)`,
    ])
  })
}

// Standard input arrives in these chunks, and the command has time to read each by itself.
fn run_in_chunks(arguments: Str, chunks: [List<u8>]) -> CommandResult? {
  process = start_command(arguments)
  for chunk in chunks {
    process.type_bytes(chunk)
    if process.wait_for_exit(1s) is not none { return result_of(process) }
  }

  process.close_input()
  result_of(process)
}

test "a leading mark changes no answer" (choices: List<LooseWord>, stray: List<u8>) with scenarios {
  words = choices.map(choice => loose_words[choice]).join("\r\n")
  with_tool(() => {
    for text in [concat([words]), concat(["\n{words}\n"]), concat([words, " ", stray])] {
      expect run_command("solve", concat([mark, text])) == run_command("solve", text)
      for command in ["check", "hint"] {
        write_file("attempt", text)
        answer = run_command("{command} 3 -1 2 --spins-file attempt")
        write_file("attempt", concat([mark, text]))
        expect run_command("{command} 3 -1 2 --spins-file attempt") == answer
      }
    }
  })
}

test "a leading mark is skipped however its bytes arrive" with scenarios {
  text = each("", "1", "\n-1", "-2 1\n", "x 1")
  bytes = concat([mark, text])
  with_tool(() => {
    answer = run_command("show", text)
    for first in 0..=bytes.size {
      for second in first..=bytes.size {
        chunks: List<List<u8>> = [bytes[..first], bytes[first..second], bytes[second..]]
        expect run_in_chunks("show", chunks) == answer
      }
    }
  })
}

test "any other mark is refused, even at the start of a chunk" with scenarios {
  before = each(mark, " ", "{mark} ", "1\n", "{mark}1 2 ")
  word = each(mark, "{mark}3", "3{mark}")
  bytes = concat([before, word, each("", "\n")])
  with_tool(() => {
    for at in 0..bytes.size {
      expect run_in_chunks("minimum", [bytes[..at], bytes[at..]]) == not_a_carriage(word)
    }

    write_file("attempt", bytes)
    expect run_command("check 3 -1 2 --spins-file attempt") == refused(not_a_spin(word))
  })
}

test "a mark in an argument or on a later line is refused, and so is part of one" with scenarios {
  with_tool(() => {
    expect run_command("minimum {mark}-1") == not_a_carriage("{mark}-1")
    expect run_command("minimum", "3\n{mark}-1 2\n") == not_a_carriage("{mark}-1")
    expect run_command("check -1 --spins {mark}1") == refused(not_a_spin("{mark}1"))
    expect run_command("minimum", concat([mark.bytes[..each(1, 2)], "1"]))
      == not_a_carriage("\u{fffd}1")
  })
}

test "a train with semicolons between its carriages is refused in one short line" with scenarios {
  input = List.filled_by(each(30, 100_000), at => "{at + 1}").join(";") + "\n"
  shown = "1;2;3;4;5;6;7;8;9;10;11;12;13;14;15;16;1..."
  with_tool(() => {
    expect run_command("minimum", input) == not_a_carriage(shown)
  })
}

// These take 1 to 4 bytes. The last is an accent, which is a code point of its own.
const letters: List<Text> = [";", "é", "€", "🚂", "\u{301}"]

type Letter = Int where 0 <= it < 5
type Pattern = List<Letter> where it.size > 0

// What a message should show of the word that has these characters.
fn shown(characters: [Text]) -> Text {
  characters.first_items(40).join("") + if characters.size > 40 { "..." } else { "" }
}

fn expect_spin_refused(word: Str, message: Str) {
  write_file("attempt", "1 {word} 2")
  expect run_command("check 2 1 --spins '1 {word} 2'") == refused(message)
  expect run_command("hint 2 1 --spins-file attempt") == refused(message)
  expect run_command("play 2 1", "1 {word} 2\n").stdout.lines().has("Spin 1> Sorry, {message}.")
}

test "every message shows a word's first 40 characters" (pattern: Pattern, more: u8)
    with scenarios {
  with_tool(() => {
    for size in [1, 39, 40, 41, 42 + Int(more)] {
      characters = List.filled_by(size, at => letters[pattern[at % pattern.size]])
      word = characters.join("")
      expect run_command("show 1 '{word}' 2") == not_a_carriage(shown(characters))
      expect run_command("show", "1 {word} 2") == not_a_carriage(shown(characters))
      expect_spin_refused(word, not_a_spin(shown(characters)))

      digits: List<Text> = List.filled_by(size, at => if at < size - 1 { "0" } else { "3" })
      places = "whose places are 1 to 2"
      expect_spin_refused(digits.join(""), "the spin {shown(digits)} is off the train, {places}")
    }
  })
}

test "a refusal is one line, whatever bytes the word has" with scenarios {
  (character, escaped): (List<u8>, Str) = each(
    ([0x0b], `\x0b`),
    ([0x1b], `\x1b`),
    ([0xe2, 0x80, 0xa8], `\xe2\x80\xa8`),
    ([0xff], "\u{fffd}"),
  )

  with_tool(() => {
    expect run_command("minimum", List.filled(1000, character).join([]))
      == not_a_carriage("{escaped.repeat(40)}...")
  })
}

test "a number with thousands of zeros in front is read whole" with scenarios {
  one = "0".repeat(5000) + "1"
  with_tool(() => {
    expect headline("check -{one} --spins {one}-{one}")
      == (0, "Solved in 1 spin, the fewest possible!")
    expect run_command("play -1", "{one}\n").exit_code == 0
  })
}
