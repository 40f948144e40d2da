import ./samples { random_train, train_of }

test "undo takes back the last spin, which then doesn't count" {
  var game = Game(train_of([-2, 1]))
  expect game.answer("undo") == "There's nothing to undo.\n"
  expect game.answer("1").contains("| 2 >-| 1 >")
  expect game.answer("check").contains("2 over the minimum")
  expect game.answer("undo").contains("< 2 |-| 1 >")
  expect not game.is_over()
  expect game.answer("2 1-2").starts_with("Solved in 2 spins, the fewest possible!\n")
  expect game.is_over()
}

test "a line with a mistake in it changes nothing" {
  var game = Game(train_of([-2, 1]))
  expect game.answer(each("1 3", "1 x", "2-1", "\u{1b}[2J")).starts_with("Sorry, ")
  expect game == Game(train_of([-2, 1]))
}

test "a player who follows every hint wins in the fewest spins" (seed: Int) {
  var game = Game(random_train(seed, 9, 0.2))
  while not game.is_over() {
    spin = game.answer("hint").trim_prefix("Spin ").cut('.').0
    _ = game.answer(spin)
  }

  expect game.is_solved() and game.verdict().spins_wasted() == 0
}

test "a player who's lost gets the instructions again" {
  var game = Game(train_of([-2, 1]))
  expect game.answer(each("", " help ")) == instructions
}
