// How `check` and `hint` are given spins, and which they refuse.
import server/scenarios { run_command, start_command, write_file }
import ../main { not_a_carriage, not_a_spin, printed, refused, result_of, with_tool }

test "an attempt that can't be replayed is refused" with scenarios {
  command = each("check", "hint")
  with_tool(() => {
    expect run_command("{command} 2 1 --spins '1 2-3'")
      == refused("the spin 2-3 is off the train, whose places are 1 to 2")
    expect run_command("{command} 2 1 --spins 2-1") == refused(not_a_spin("2-1"))
    expect run_command("{command} 2 1 --spins-file lost")
      == refused(`"lost": no such file or folder`)
    expect run_command("{command} 2 1 --spins 1 --spins-file lost").stderr.contains("not both")
  })
}

test "an attempt that's given in two options is refused, and not judged by the last"
    with scenarios {
  command = each("check", "hint")
  option = each("--spins", "--spins-file")
  with_tool(() => {
    write_file("1", "1\n")
    expect run_command("{command} -1 {option} 1 {option} 1")
      == refused("{option} was given twice (see --help)")
  })
}

const needs_quotes =
  `put the train before --spins, and several spins in quotes, as in 3 -1 2 --spins "1-2 3"`

test "spins without quotes are refused, and not read as carriages" with scenarios {
  with_tool(() => {
    expect run_command("check -1 --spins 1 2") == refused(needs_quotes)
    expect run_command("hint --spins 1 1", input: "3 -1 2\n") == refused(needs_quotes)
    expect run_command("check 3 -1 2 --spins 1-2 3 2-3") == refused(needs_quotes)
    expect run_command("check 3 -1 2 --spins=1-2 3 2-3") == refused(needs_quotes)
    expect run_command("check --spins 1 -1") == refused(needs_quotes)
  })
}

// Some of these are spins, some are carriages, and some are both or neither.
pub const mixed_words: List<Text> = ["1", "2", "3", "1-2", "-1", "x", "-"]

pub type MixedWord = Int where 0 <= it < 7
type MixedWords = List<MixedWord> where 1 <= it.size <= 4

test "leaving off the quotes gets the same answer, or a refusal that doesn't wait for input" (
  choices: MixedWords,
  is_hint: Bool,
) with scenarios {
  command = if is_hint { "hint" } else { "check" }
  spins = choices.map(choice => mixed_words[choice]).join(" ")
  with_tool(() => {
    for train in ["", "-1", "-2 1", "1 1", "oops"] {
      for option in ["--spins ", "--spins="] {
        start = "{command} {train} {option}"
        if choices.size == 1 {
          expect run_command(start + spins, "-2 1") == run_command("{start}'{spins}'", "-2 1")
        } else {
          expect result_of(start_command(start + spins)) == refused(needs_quotes)
        }
      }
    }
  })
}

test "carriages may stand anywhere but between --spins and a lone --" with scenarios {
  command = each("check", "hint")
  option = each("--spins '1-2 3'", "--spins=1-2,3", "--spins-file attempt", "--spins-file=attempt")
  train = ["3", "-1", "2"]
  with_tool(() => {
    write_file("attempt", "1-2 3")
    answer = run_command("{command} 3 -1 2 --spins '1-2 3'")
    for option_at in 0..=train.size {
      for dashes_at in option_at..=train.size {
        parts = [train[..option_at], train[option_at..dashes_at], train[dashes_at..]].map(
          part => part.join(" ")
        )
        is_refused = option_at < dashes_at and not option.starts_with("--spins-file")
        expect run_command("{command} {parts[0]} {option} {parts[1]} -- {parts[2]}")
          == if is_refused { refused(needs_quotes) } else { answer }
      }
    }
  })
}

test "every word after a lone -- is a carriage" with scenarios {
  with_tool(() => {
    expect run_command("check --spins '1 2' -- -1 -2") == printed([
      `Solved in 2 spins, the fewest possible!`,
      ` ___   ___`,
      `| 1 >-| 2 >`,
      `_o_o___o_o_`,
      ` (1)   (2)`,
    ])
    expect run_command("check -1 {each("", "--spins 1")} -- --spins 1 2")
      == not_a_carriage("--spins")
  })
}

test "the help says where the train goes, and that spins need quotes" with scenarios {
  with_tool(() => {
    help = run_command("{each("check", "hint")} --help").stdout
    expect help.contains("in quotes") and help.contains("train before --spins, or after a lone --")
  })
}
