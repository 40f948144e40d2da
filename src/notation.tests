import random
import ./samples { random_train }
import ./train { Refusal }

test "a train is numbers between spaces, commas or line breaks" {
  expect parse_train("3 -1 2").carriages == [3, -1, 2]
  expect parse_train(" +3,\t-1,\r\n2\n").carriages == [3, -1, 2]
  expect parse_train(" \n") fails Refusal.empty
  expect parse_train("1 -1") fails Refusal.repeated(1)
}

test "a word that's no carriage's number is refused" {
  word = each("x", "0", "-0", "-", "1.5", "2-1", "4294967298", "99999999999999999999")
  expect parse_train("1 {word}") fails Mistake.not_a_carriage(_)
}

test "a spin is one place, or the first and the last" {
  expect parse_spins("2-4, 1 3-3", 4)
    == [Spin { start: 1, end: 4 }, Spin { start: 0, end: 1 }, Spin { start: 2, end: 3 }]
  expect parse_spins("", 4).is_empty()
}

test "a malformed spin is refused" {
  word = each("x", "-2", "2-", "3-2", "1-2-3", "+1", "1-99999999999999999999")
  expect parse_spins(word, 4) fails :not_a_spin(_)
}

test "a spin has to be on the train" {
  expect parse_spins(each("0", "0-2", "5", "2-5"), 4) fails :off_the_train(_, 4)
}

test "a written train reads back" (seed: Int, size: u8) {
  train = random_train(seed, Int(size) + 1, 0.5)
  expect parse_train(train_text(train)) == train
}

test "written spins read back" (stretches: List<(u8, u8)>) {
  spins = stretches.map(((start, more)) => Spin { start, end: Int(start) + more + 1 })
  expect parse_spins(spins_text(spins), 511) == spins
}

// How carriages were read before tuning.
fn plain_carriages(text: [u8]) -> List<Carriage> {
  words = text.utf8_lossy().split_in(ascii_set(" ,\t\r\n")).filter(word => not word.is_empty())
  words.map(word => {
    number = word.to_int() else fail Mistake.not_a_carriage(word)
    if number == 0 { fail Mistake.not_a_carriage(word) }
    Carriage.of(number) else fail Mistake.not_a_carriage(word)
  })
}

fn is_read_plainly(text: [u8]) -> Bool {
  var carriages = List<Carriage>(), mistake: Mistake? = none
  parse_carriages(text, edit carriages) catch found { mistake = found }
  expected = plain_carriages(text) catch expected_mistake { return mistake == expected_mistake }
  mistake is none and carriages == expected
}

test "any byte, beside or inside a number, is read as the plain parser reads it" {
  (before, after) = each(("", ""), ("12", ""), ("", "34"), ("12", "34"), ("-", "5"), ("1", "-5"))
  indent = " ".repeat(each(0, 61, 62, 63, 64))
  for byte in 0..256 {
    expect is_read_plainly(concat([indent, before, [u8(byte)], after]))
  }
}

test "a long text is read as the plain parser reads it" (seed: Int, longest: u8, stray: List<u8>) {
  var rng = random.new(seed), text = List<u8>()
  for _ in 0..rng.below(3000) {
    text.extend(["", "", "", "-", "+"][rng.below(5)])
    if rng.chance(0.001) { text.extend("0".repeat(rng.below(3000))) }
    text.extend_number(1 + rng.below(Int(10).pow(1 + rng.below(1 + longest % 9)) - 1), 10)
    if rng.chance(0.0002) { text.extend(stray) }
    text.extend([" ", " ", ",", "\t", "\r\n"][rng.below(5)])
  }

  expect is_read_plainly(text)
}
