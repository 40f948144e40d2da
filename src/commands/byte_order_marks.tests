// Where a byte-order mark is skipped, and where it's refused.
import server/scenarios { CommandResult, run_command, start_command, write_file }
import ./attempts { MixedWord, mixed_words }
import ../main { not_a_carriage, not_a_spin, printed, refused, result_of, with_tool }

const mark = "\u{feff}"

// Standard input arrives in these chunks, and the command has time to read each by itself.
fn run_in_chunks(arguments: Str, chunks: [List<u8>]) -> CommandResult? {
  process = start_command(arguments)
  for chunk in chunks {
    process.type_bytes(chunk)
    if process.wait_for_exit(1s) is not none { return result_of(process) }
  }

  process.close_input()
  result_of(process)
}

test "a train or a spins file may begin with a byte-order mark" with scenarios {
  with_tool(() => {
    expect run_command("minimum", "{mark}3 -1 2\r\n") == printed(["3"])

    write_file("attempt.txt", "{mark}1-2\r\n3\r\n2-3\r\n")
    expect run_command("check --spins-file attempt.txt 3 -1 2") == printed([
      `Solved in 3 spins, the fewest possible!`,
      ` ___   ___   ___`,
      `| 1 >-| 2 >-| 3 >`,
      `_o_o___o_o___o_o_`,
      ` (1)   (2)   (3)`,
    ])
  })
}

test "a leading mark changes no answer" (choices: List<MixedWord>, stray: List<u8>) with scenarios {
  words = choices.map(choice => mixed_words[choice]).join("\r\n")
  with_tool(() => {
    for text in [concat([words]), concat(["\n{words}\n"]), concat([words, " ", stray])] {
      expect run_command("solve", concat([mark, text])) == run_command("solve", text)
      for command in ["check", "hint"] {
        write_file("attempt", text)
        answer = run_command("{command} 3 -1 2 --spins-file attempt")
        write_file("attempt", concat([mark, text]))
        expect run_command("{command} 3 -1 2 --spins-file attempt") == answer
      }
    }
  })
}

test "a leading mark is skipped however its bytes arrive" with scenarios {
  text = each("", "1", "\n-1", "-2 1\n", "x 1")
  bytes = concat([mark, text])
  with_tool(() => {
    answer = run_command("show", text)
    for first in 0..=bytes.size {
      for second in first..=bytes.size {
        chunks: List<List<u8>> = [bytes[..first], bytes[first..second], bytes[second..]]
        expect run_in_chunks("show", chunks) == answer
      }
    }
  })
}

test "any other mark is refused, even at the start of a chunk" with scenarios {
  before = each(mark, " ", "{mark} ", "1\n", "{mark}1 2 ")
  word = each(mark, "{mark}3", "3{mark}")
  bytes = concat([before, word, each("", "\n")])
  with_tool(() => {
    for at in 0..bytes.size {
      expect run_in_chunks("minimum", [bytes[..at], bytes[at..]]) == not_a_carriage(word)
    }

    write_file("attempt", bytes)
    expect run_command("check 3 -1 2 --spins-file attempt") == refused(not_a_spin(word))
  })
}

test "a mark in an argument or on a later line is refused, and so is part of one" with scenarios {
  with_tool(() => {
    expect run_command("minimum {mark}-1") == not_a_carriage("{mark}-1")
    expect run_command("minimum", "3\n{mark}-1 2\n") == not_a_carriage("{mark}-1")
    expect run_command("check -1 --spins {mark}1") == refused(not_a_spin("{mark}1"))
    expect run_command("minimum", concat([mark.bytes[..each(1, 2)], "1"]))
      == not_a_carriage("\u{fffd}1")
  })
}
