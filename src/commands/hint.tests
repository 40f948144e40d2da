// The `hint` command. play.tests has hints at the prompt.
import server/scenarios { run_command, write_file }
import ../main { headline, printed, with_tool }
import ../notation
import ../samples
import ../train { Spin }

test "hint draws the next spin" with scenarios {
  with_tool(() => {
    expect run_command("hint 1 -3 -2") == printed([
      `Spin 2-3. That's the last one.`,
      ` ___   ___   ___`,
      `| 1 >-< 3 |-< 2 |`,
      `_o_o___o_o___o_o_`,
      `      \=========/`,
      ` (1)   (2)   (3)`,
    ])
    expect run_command("hint 2 1").stdout.starts_with("Spin 1. Then it takes 2 more.\n")
    expect run_command("hint 1 2") == printed(["The train is already in order."])
  })
}

test "hint carries on from an attempt, which may be in a file" with scenarios {
  with_tool(() => {
    write_file("attempt", "2\n")
    expect headline("hint -2 1 --spins 2") == (0, "Spin 1-2. That's the last one.")
    expect headline("hint -2 1 --spins-file attempt") == (0, "Spin 1-2. That's the last one.")
    expect run_command("hint 2 1 --spins '1-2 1 2'") == printed(["The train is already in order."])
  })
}

test "hint prefers the easy turn that's nearest the front" with scenarios {
  with_tool(() => {
    expect run_command("hint -1 5 -2 -6 -3 7 -4") == printed([
      `Spin 1. Then it takes 6 more.`,
      ` ___   ___   ___   ___   ___   ___   ___`,
      `< 1 |-| 5 >-< 2 |-< 6 |-< 3 |-| 7 >-< 4 |`,
      `_o_o___o_o___o_o___o_o___o_o___o_o___o_o_`,
      `\===/`,
      ` (1)   (2)   (3)   (4)   (5)   (6)   (7)`,
    ])
    expect run_command("hint", "-3 1 -4 2 -5 -6 -7\n") == printed([
      `Spin 5. Then it takes 6 more.`,
      ` ___   ___   ___   ___   ___   ___   ___`,
      `< 3 |-| 1 >-< 4 |-| 2 >-< 5 |-< 6 |-< 7 |`,
      `_o_o___o_o___o_o___o_o___o_o___o_o___o_o_`,
      `                        \===/`,
      ` (1)   (2)   (3)   (4)   (5)   (6)   (7)`,
    ])
  })
}

test "hint passes over an easy turn that would waste a spin" with scenarios {
  with_tool(() => {
    expect run_command("hint -3 -2 -1") == printed([
      `Spin 1-3. That's the last one.`,
      ` ___   ___   ___`,
      `< 3 |-< 2 |-< 1 |`,
      `_o_o___o_o___o_o_`,
      `\===============/`,
      ` (1)   (2)   (3)`,
    ])
  })
}

test "a backward carriage away from its own place is no easy turn" with scenarios {
  with_tool(() => {
    expect run_command("hint 1 4 -2 3 5") == printed([
      `Spin 2-3. Then it takes 2 more.`,
      ` ___   ___   ___   ___   ___`,
      `| 1 >-| 4 >-< 2 |-| 3 >-| 5 >`,
      `_o_o___o_o___o_o___o_o___o_o_`,
      `      \=========/`,
      ` (1)   (2)   (3)   (4)   (5)`,
    ])
  })
}

test "the easy turn is hinted at 22 carriages, but not at 23" with scenarios {
  front = "3 -1 2 4 5 6 7 8 9 10 11 12 13 14 15 16 17 18 19 20 21"
  with_tool(() => {
    expect run_command("hint {front} -22") == printed([
      `Spin 22. Then it takes 3 more.`,
      ` ____   ____   ____   ____   ____   ____   ____   ____   ____   ____   ____`,
      `|  3 >-<  1 |-|  2 >-|  4 >-|  5 >-|  6 >-|  7 >-|  8 >-|  9 >-| 10 >-| 11 >-`,
      `_o__o___o__o___o__o___o__o___o__o___o__o___o__o___o__o___o__o___o__o___o__o__`,
      `  (1)    (2)    (3)    (4)    (5)    (6)    (7)    (8)    (9)   (10)   (11)`,
      "",
      ` ____   ____   ____   ____   ____   ____   ____   ____   ____   ____   ____`,
      `| 12 >-| 13 >-| 14 >-| 15 >-| 16 >-| 17 >-| 18 >-| 19 >-| 20 >-| 21 >-< 22 |`,
      `_o__o___o__o___o__o___o__o___o__o___o__o___o__o___o__o___o__o___o__o___o__o_`,
      `                                                                      \====/`,
      ` (12)   (13)   (14)   (15)   (16)   (17)   (18)   (19)   (20)   (21)   (22)`,
    ])
    expect run_command("hint {front} 22 -23") == printed(["Spin 1-2. Then it takes 3 more."])
  })
}

test "the easy turn goes by the train that an attempt leaves" with scenarios {
  with_tool(() => {
    expect run_command("hint -2 7 4 -6 -5 3 -1 --spins 3-6") == printed([
      `Spin 3. Then it takes 5 more.`,
      ` ___   ___   ___   ___   ___   ___   ___`,
      `< 2 |-| 7 >-< 3 |-| 5 >-| 6 >-< 4 |-< 1 |`,
      `_o_o___o_o___o_o___o_o___o_o___o_o___o_o_`,
      `            \===/`,
      ` (1)   (2)   (3)   (4)   (5)   (6)   (7)`,
    ])

    write_file("attempt", "3-6\n")
    expect run_command("hint -2 7 4 -6 -5 3 -1 --spins-file attempt")
      == run_command("hint -2 7 -3 5 6 -4 -1")
  })
}

type Place = Int where 1 <= it <= 4

test "a train gets the same hint however it was reached" (seed: Int, moves: List<(Place, Place)>)
    with scenarios {
  // No move touches the last carriage, so the game can't end before the hint.
  start = samples.train_of(samples.random_train(seed, 4, 0.5).carriages + [-5])
  spins = moves.map(((one, other)) => Spin { start: min(one, other) - 1, end: max(one, other) })
  (train, attempt) = (notation.train_text(start), notation.spins_text(spins))
  reached = notation.train_text(start.after(spins))
  with_tool(() => {
    answer = run_command("hint {reached}")
    expect answer.stdout.starts_with("Spin ")

    write_file("attempt", attempt)
    expect run_command("hint {train} --spins '{attempt}'") == answer
    expect run_command("hint --spins-file attempt", train) == answer

    game = run_command("play {train}", "hint\n{attempt}\n4-5\nhint\nundo\nhint\n")
    prompt = "\nSpin {spins.size + 1}> "
    farewell = "\nTo pick up from here, play {reached}\n"
    expect game.stdout.ends_with("{prompt}{answer.stdout}{prompt}{farewell}")
  })
}
