// A message that quotes a word is one short line, whatever the word is.
import server/scenarios { run_command, write_file }
import ../main { not_a_carriage, not_a_spin, refused, with_tool }

test "a train with semicolons between its carriages is refused in one short line" with scenarios {
  input = List.filled_by(each(30, 100_000), at => "{at + 1}").join(";") + "\n"
  shown = "1;2;3;4;5;6;7;8;9;10;11;12;13;14;15;16;1..."
  with_tool(() => {
    expect run_command("minimum", input) == not_a_carriage(shown)
  })
}

// These take 1 to 4 bytes. The last is an accent, which is a code point of its own.
const letters: List<Text> = [";", "é", "€", "🚂", "\u{301}"]

type Letter = Int where 0 <= it < 5
type Pattern = List<Letter> where it.size > 0

// What a message should show of the word that has these characters.
fn shown(characters: [Text]) -> Text {
  characters.first_items(40).join("") + if characters.size > 40 { "..." } else { "" }
}

fn expect_spin_refused(word: Str, message: Str) {
  write_file("attempt", "1 {word} 2")
  expect run_command("check 2 1 --spins '1 {word} 2'") == refused(message)
  expect run_command("hint 2 1 --spins-file attempt") == refused(message)
  expect run_command("play 2 1", "1 {word} 2\n").stdout.lines().has("Spin 1> Sorry, {message}.")
}

test "every message shows a word's first 40 characters" (pattern: Pattern, more: u8)
    with scenarios {
  with_tool(() => {
    for size in [1, 39, 40, 41, 42 + Int(more)] {
      characters = List.filled_by(size, at => letters[pattern[at % pattern.size]])
      word = characters.join("")
      expect run_command("show 1 '{word}' 2") == not_a_carriage(shown(characters))
      expect run_command("show", "1 {word} 2") == not_a_carriage(shown(characters))
      expect_spin_refused(word, not_a_spin(shown(characters)))

      digits: List<Text> = List.filled_by(size, at => if at < size - 1 { "0" } else { "3" })
      places = "whose places are 1 to 2"
      expect_spin_refused(digits.join(""), "the spin {shown(digits)} is off the train, {places}")
    }
  })
}

test "a refusal is one line, whatever bytes the word has" with scenarios {
  (character, escaped): (List<u8>, Str) = each(
    ([0x0b], `\x0b`),
    ([0x1b], `\x1b`),
    ([0xe2, 0x80, 0xa8], `\xe2\x80\xa8`),
    ([0xff], "\u{fffd}"),
  )

  with_tool(() => {
    expect run_command("minimum", List.filled(1000, character).join([]))
      == not_a_carriage("{escaped.repeat(40)}...")
  })
}
