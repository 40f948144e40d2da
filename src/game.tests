import ./drawing
import ./plain_game { History }
import ./samples { random_train, train_of }
import ./search

// All that the player sees of a reply.
fn seen(reply: Reply) -> Text {
  var text = ""
  reply.write(piece => text.add(piece))
  text
}

fn Game.reply_to(edit self, line: Str) -> Text { seen(@answer(line)) }

test "undo takes back the last spin, which then doesn't count" {
  var game = Game(train_of([-2, 1]))
  expect game.reply_to("undo") == "There's nothing to undo.\n"
  expect game.reply_to("1").contains("| 2 >-| 1 >")
  expect game.reply_to("check").contains("2 over the minimum")
  expect game.reply_to("undo").contains("< 2 |-| 1 >")
  expect not game.is_over()
  expect game.reply_to("2 1-2").starts_with("Solved in 2 spins, the fewest possible!\n")
  expect game.is_over()
}

test "a line with a mistake in it changes nothing" {
  var game = Game(train_of([-2, 1]))
  expect game.reply_to(each("1 3", "1 x", "2-1", "\u{1b}[2J")).starts_with("Sorry, ")
  expect game == Game(train_of([-2, 1]))
}

test "a player who follows every hint wins in the fewest spins" (seed: Int) {
  var game = Game(random_train(seed, 9, 0.2))
  while not game.is_over() {
    spin = game.reply_to("hint").trim_prefix("Spin ").cut('.').0
    _ = game.reply_to(spin)
  }

  expect game.is_solved() and game.verdict().spins_wasted() == 0
}

test "asking for a hint changes nothing, even if easy turns are tried and passed over" {
  for row, _ in search.fewest_spins(4) {
    var game = Game(train_of(row))
    _ = game.reply_to("2-3")
    before = copy game
    reply = game.reply_to("hint")
    expect game == before and game.reply_to("hint") == reply
  }
}

test "a player who's lost gets the instructions again" {
  var game = Game(train_of([-2, 1]))
  expect game.answer(each("", " help ")) == messages.how_to_play()
}

type Choice = Int where 0 <= it < 6
type Line = spin(Choice) | two_spins(Choice, Choice) | mistyped(Choice) | undo | hint | check

test "a game shows the train and the counts that a plain history gives" (lines: List<Line>) {
  names = search.spin_names(3)
  fewest = search.fewest_spins(3)
  var game = Game(train_of([3, -1, 2])), history = History([3, -1, 2])
  for line in lines {
    (typed, made): (Text, List<Choice>) = match line {
      :spin(one) => (names[one], [one])
      :two_spins(one, other) => ("{names[one]}, {names[other]}", [one, other])
      :mistyped(one) => ("{names[one]} 2-4", [])
      :undo => ("undo", [])
      :hint => ("hint", [])
      :check => ("check", [])
    }

    for choice in made { history.spin(choice) }
    if line is :undo { history.undo() }
    (row, spin_count) = (history.row(), history.spin_count())

    reply = game.reply_to(typed)
    if not made.is_empty() { expect reply.ends_with(drawing.draw(train_of(row))) }
    if line is :hint {
      expect reply == seen(messages.hint(train_of(row), solver.hint(train_of(row))))
    }

    expect seen(game.prompt()) == "\nSpin {spin_count + 1}> "
    expect game.is_over() == history.is_in_order()
    expect game.answer("check") == messages.outcome(Verdict {
      reached: train_of(row),
      is_solved: fewest[row] == 0,
      spins_made: spin_count,
      spins_left: fewest[row],
      fewest: 3,
    })
  }
}
