import ./samples { random_train }
import ./train { Refusal }

test "a train is numbers between spaces, commas or line breaks" {
  expect parse_train("3 -1 2").carriages == [3, -1, 2]
  expect parse_train(" +3,\t-1,\r\n2\n").carriages == [3, -1, 2]
  expect parse_train(" \n") fails Refusal.empty
  expect parse_train("1 -1") fails Refusal.repeated(1)
}

test "a word that's no carriage's number is refused" {
  word = each("x", "0", "-0", "-", "1.5", "2-1", "4294967298", "99999999999999999999")
  expect parse_train("1 {word}") fails Mistake.not_a_carriage(_)
}

test "a spin is one place, or the first and the last" {
  expect parse_spins("2-4, 1 3-3", 4)
    == [Spin { start: 1, end: 4 }, Spin { start: 0, end: 1 }, Spin { start: 2, end: 3 }]
  expect parse_spins("", 4).is_empty()
}

test "a malformed spin is refused" {
  word = each("x", "-2", "2-", "3-2", "1-2-3", "+1", "1-99999999999999999999")
  expect parse_spins(word, 4) fails :not_a_spin(_)
}

test "a spin has to be on the train" {
  expect parse_spins(each("0", "0-2", "5", "2-5"), 4) fails :off_the_train(_, 4)
}

test "a written train reads back" (seed: Int, size: u8) {
  train = random_train(seed, Int(size) + 1, 0.5)
  expect parse_train(train_text(train)) == train
}

test "written spins read back" (stretches: List<(u8, u8)>) {
  spins = stretches.map(((start, more)) => Spin { start, end: Int(start) + more + 1 })
  expect parse_spins(spins_text(spins), 511) == spins
}
