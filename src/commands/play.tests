// The `play` command. deal.tests has its options for dealing.
import server/scenarios { CommandResult, run_command }
import ../dealer { Level }
import ../main { headline, printed, refused, with_tool }
import ../plain_game { History }
import ../search

// A game opened by announcing this minimum, and then printed just these lines.
fn played(fewest: Str, lines: [Str], exit_code: Int = 0) -> CommandResult {
  goal = "Put the train in order, all facing right. It can be done in {fewest}."
  how = "Type the places to spin, as in 2-4 or 3, or else hint, check, undo or quit."
  printed([goal, how, lines.join("\n")], exit_code)
}

test "play ends with 0 on a win, and with 1 if the player leaves" with scenarios {
  with_tool(() => {
    won = run_command("play -2 1", input: "2\noops\n1-2\n")
    expect won.exit_code == 0
    expect won.stdout.contains("It can be done in 2 spins.\n")
    expect won.stdout.contains("Spin 2> Solved in 2 spins, the fewest possible!\n")

    left = run_command("play -n 6 --seed 1", input: each("4\nquit\n5\n", "4\n"))
    expect left.exit_code == 1
    expect left.stdout.ends_with("To pick up from here, play 1 4 2 6 -3 -5\n")

    expect headline("play 1 2") == (0, "Solved in 0 spins, the fewest possible!")
    expect run_command("play 1 1") == refused("carriage 1 is repeated")
    expect run_command("play 2 1 --seed 1")
      == refused("give a train or the options to deal one, but not both")
    expect run_command("play 2 1 -n 7")
      == refused("give a train or the options to deal one, but not both")
  })
}

test "play refuses a train with any option for dealing, whatever its value" with scenarios {
  options = List.filled_by(29, at => "-n {at + 2}")
    + Level.all.map(level => "--level {level.name}")
    + List.filled_by(3, at => "--seed {at - 1}")
    + List.filled_by(9, at => "--fewest {at + 1}")
    + ["none", "hurdle", "fortress"].map(name => "--obstacle {name}")
  with_tool(() => {
    for option in options {
      expect run_command("play 2 1 {option}")
        == refused("give a train or the options to deal one, but not both")
    }
  })
}

test "the one puzzle of 2 carriages with a hurdle is dealt and played like any other"
    with scenarios {
  with_tool(() => {
    expect run_command("deal -n 2 --fewest 3 --seed 5") == printed(["2 1"])

    unseeded = run_command("deal -n 2 --obstacle hurdle")
    expect unseeded.exit_code == 0 and unseeded.stdout == "2 1\n"
    expect unseeded.stderr.starts_with("Dealt with --seed ")

    expect run_command("play -n 2 --fewest 3 --obstacle hurdle --seed 1", "1-2\n1 2\n")
      == played("3 spins", [
        ` ___   ___`,
        `| 2 >-| 1 >`,
        `_o_o___o_o_`,
        ` (1)   (2)`,
        "",
        `Spin 1>  ___   ___`,
        `< 1 |-< 2 |`,
        `_o_o___o_o_`,
        ` (1)   (2)`,
        "",
        `Spin 2> Solved in 3 spins, the fewest possible!`,
        ` ___   ___`,
        `| 1 >-| 2 >`,
        `_o_o___o_o_`,
        ` (1)   (2)`,
      ])
  })
}

test "a game answers undo, a mistake, a spin, check, help and the end of input" with scenarios {
  with_tool(() => {
    expect run_command("play 3 -1 2", "undo\n1 4\n1\ncheck\nhelp\n") == played(
      "3 spins",
      [
        ` ___   ___   ___`,
        `| 3 >-< 1 |-| 2 >`,
        `_o_o___o_o___o_o_`,
        ` (1)   (2)   (3)`,
        "",
        `Spin 1> There's nothing to undo.`,
        "",
        `Spin 1> Sorry, the spin 4 is off the train, whose places are 1 to 3.`,
        "",
        `Spin 1>  ___   ___   ___`,
        `< 3 |-< 1 |-| 2 >`,
        `_o_o___o_o___o_o_`,
        ` (1)   (2)   (3)`,
        "",
        `Spin 2> Not in order after 1 spin. It takes 3 more, 1 over the minimum of 3.`,
        ` ___   ___   ___`,
        `< 3 |-< 1 |-| 2 >`,
        `_o_o___o_o___o_o_`,
        ` (1)   (2)   (3)`,
        "",
        `Spin 2> Type the places to spin, as in 2-4 or 3, or else hint, check, undo or quit.`,
        "",
        `Spin 2> `,
        `To pick up from here, play -3 -1 2`,
      ],
      exit_code: 1,
    )
  })
}

test "the easy turn goes by a game's spins and undos" with scenarios {
  with_tool(() => {
    expect run_command("play -2 -1 3 -4", "hint\n4\nhint\nundo\nhint\n4 1-2\n")
      == played("2 spins", [
        ` ___   ___   ___   ___`,
        `< 2 |-< 1 |-| 3 >-< 4 |`,
        `_o_o___o_o___o_o___o_o_`,
        ` (1)   (2)   (3)   (4)`,
        "",
        `Spin 1> Spin 4. Then it takes 1 more.`,
        ` ___   ___   ___   ___`,
        `< 2 |-< 1 |-| 3 >-< 4 |`,
        `_o_o___o_o___o_o___o_o_`,
        `                  \===/`,
        ` (1)   (2)   (3)   (4)`,
        "",
        `Spin 1>  ___   ___   ___   ___`,
        `< 2 |-< 1 |-| 3 >-| 4 >`,
        `_o_o___o_o___o_o___o_o_`,
        ` (1)   (2)   (3)   (4)`,
        "",
        `Spin 2> Spin 1-2. That's the last one.`,
        ` ___   ___   ___   ___`,
        `< 2 |-< 1 |-| 3 >-| 4 >`,
        `_o_o___o_o___o_o___o_o_`,
        `\=========/`,
        ` (1)   (2)   (3)   (4)`,
        "",
        `Spin 2>  ___   ___   ___   ___`,
        `< 2 |-< 1 |-| 3 >-< 4 |`,
        `_o_o___o_o___o_o___o_o_`,
        ` (1)   (2)   (3)   (4)`,
        "",
        `Spin 1> Spin 4. Then it takes 1 more.`,
        ` ___   ___   ___   ___`,
        `< 2 |-< 1 |-| 3 >-< 4 |`,
        `_o_o___o_o___o_o___o_o_`,
        `                  \===/`,
        ` (1)   (2)   (3)   (4)`,
        "",
        `Spin 1> Solved in 2 spins, the fewest possible!`,
        ` ___   ___   ___   ___`,
        `| 1 >-| 2 >-| 3 >-| 4 >`,
        `_o_o___o_o___o_o___o_o_`,
        ` (1)   (2)   (3)   (4)`,
      ])
  })
}

test "an undo that leaves the train unsorted just draws it" with scenarios {
  with_tool(() => {
    expect run_command("play 3 -1 2", "1-2 3 2-3 1 2\nundo\nquit\n") == played(
      "3 spins",
      [
        ` ___   ___   ___`,
        `| 3 >-< 1 |-| 2 >`,
        `_o_o___o_o___o_o_`,
        ` (1)   (2)   (3)`,
        "",
        `Spin 1>  ___   ___   ___`,
        `< 1 |-< 2 |-| 3 >`,
        `_o_o___o_o___o_o_`,
        ` (1)   (2)   (3)`,
        "",
        `Spin 6>  ___   ___   ___`,
        `< 1 |-| 2 >-| 3 >`,
        `_o_o___o_o___o_o_`,
        ` (1)   (2)   (3)`,
        "",
        `Spin 5> To pick up from here, play -1 2 3`,
      ],
      exit_code: 1,
    )
  })
}

test "a game that's won by undo gets its verdict" with scenarios {
  with_tool(() => {
    expect run_command("play 3 -1 2", "1-2 3 2-3 1\nundo\n") == played("3 spins", [
      ` ___   ___   ___`,
      `| 3 >-< 1 |-| 2 >`,
      `_o_o___o_o___o_o_`,
      ` (1)   (2)   (3)`,
      "",
      `Spin 1>  ___   ___   ___`,
      `< 1 |-| 2 >-| 3 >`,
      `_o_o___o_o___o_o_`,
      ` (1)   (2)   (3)`,
      "",
      `Spin 5> Solved in 3 spins, the fewest possible!`,
      ` ___   ___   ___`,
      `| 1 >-| 2 >-| 3 >`,
      `_o_o___o_o___o_o_`,
      ` (1)   (2)   (3)`,
    ])
    expect run_command("play 3 -1 2", "1 1\n1-2 3 2-3 1 2\nundo\nundo\nquit\n")
      == played("3 spins", [
        ` ___   ___   ___`,
        `| 3 >-< 1 |-| 2 >`,
        `_o_o___o_o___o_o_`,
        ` (1)   (2)   (3)`,
        "",
        `Spin 1>  ___   ___   ___`,
        `| 3 >-< 1 |-| 2 >`,
        `_o_o___o_o___o_o_`,
        ` (1)   (2)   (3)`,
        "",
        `Spin 3>  ___   ___   ___`,
        `< 1 |-< 2 |-| 3 >`,
        `_o_o___o_o___o_o_`,
        ` (1)   (2)   (3)`,
        "",
        `Spin 8>  ___   ___   ___`,
        `< 1 |-| 2 >-| 3 >`,
        `_o_o___o_o___o_o_`,
        ` (1)   (2)   (3)`,
        "",
        `Spin 7> Solved in 5 spins. It can be done in 3.`,
        ` ___   ___   ___`,
        `| 1 >-| 2 >-| 3 >`,
        `_o_o___o_o___o_o_`,
        ` (1)   (2)   (3)`,
      ])
    expect run_command("play -1", "1 1\nundo\n") == played("1 spin", [
      ` ___`,
      `< 1 |`,
      `_o_o_`,
      ` (1)`,
      "",
      `Spin 1>  ___`,
      `< 1 |`,
      `_o_o_`,
      ` (1)`,
      "",
      `Spin 3> Solved in 1 spin, the fewest possible!`,
      ` ___`,
      `| 1 >`,
      `_o_o_`,
      ` (1)`,
    ])
  })
}

type SpinOfTwo = Int where 0 <= it < 3
type Turn = spins(List<SpinOfTwo>) | undo | hint | check | mistyped

// With two carriages, a line often passes through the sorted train, so an undo can win.
test "a game has one verdict of solved if it ends in order, and otherwise none" (turns: List<Turn>)
    with scenarios {
  names = search.spin_names(2)
  with_tool(
    () => for start, fewest in search.fewest_spins(2) {
      var history = History(start), typed = ""
      for turn in turns {
        if history.is_in_order() { break }
        typed.add(match turn {
          :spins(made) => made.map(choice => names[choice]).join(" ") + "\n"
          :undo => "undo\n"
          :hint => "hint\n"
          :check => "check\n"
          :mistyped => "1 3\n"
        })

        if turn is :undo { history.undo() }
        if turn is :spins(made) {
          for choice in made { history.spin(choice) }
        }
      }

      // A game that has been won mustn't answer the `check`.
      game = run_command("play {start[0]} {start[1]}", typed + "check\n")
      if history.is_in_order() {
        count = history.spin_count()
        rest = if count == fewest {
          ", the fewest possible!"
        } else {
          ". It can be done in {fewest}."
        }

        picture = " ___   ___\n| 1 >-| 2 >\n_o_o___o_o_\n (1)   (2)\n"
        expect game.exit_code == 0 and game.stdout.count("Solved") == 1
        expect game.stdout.ends_with("Solved in {count.with_noun("spin")}{rest}\n{picture}")
      } else {
        expect game.exit_code == 1 and game.stdout.count("Solved") == 0
      }
    }
  )
}
