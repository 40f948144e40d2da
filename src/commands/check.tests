// The `check` command. attempts.tests has how its spins are given.
import server/scenarios { run_command }
import ../dealer { Level }
import ../main { headline, printed, with_tool }

test "check says how an attempt went, and exits with 1 unless it sorts the train" with scenarios {
  with_tool(() => {
    expect headline("check -2 1 --spins '2 1-2'") == (0, "Solved in 2 spins, the fewest possible!")
    expect headline("check -2 1 --spins 1,1,2,1-2")
      == (0, "Solved in 4 spins. It can be done in 2.")
    expect headline("check -2 1 --spins 2")
      == (1, "Not in order after 1 spin. It takes 1 more, on course for the minimum of 2.")
    expect headline("check -2 1 --spins 1")
      == (1, "Not in order after 1 spin. It takes 3 more, 2 over the minimum of 2.")
    expect run_command("check -2 1 --spins 2").stdout.contains("\n< 2 |-< 1 |\n")
  })
}

test "check draws the train that an attempt leaves" with scenarios {
  with_tool(() => {
    expect run_command("check 4 -2 5 1 -3 --spins '2-4, 1'") == printed(
      [
        `Not in order after 2 spins. It takes 5 more, 2 over the minimum of 5.`,
        ` ___   ___   ___   ___   ___`,
        `< 4 |-< 1 |-< 5 |-| 2 >-< 3 |`,
        `_o_o___o_o___o_o___o_o___o_o_`,
        ` (1)   (2)   (3)   (4)   (5)`,
      ],
      exit_code: 1,
    )
  })
}

test "check accepts what solve prints for what deal deals" with scenarios {
  level = each(Level.all)
  with_tool(() => {
    train = run_command("deal -n 40 --seed 5 --level {level.name}").stdout
    minimum = run_command("minimum", train).stdout.trim()
    solution = run_command("solve", train).stdout.lines()
    expect solution[0] == "Fewest spins: {minimum}"
    expect run_command("check --spins '{solution[1]}'", train)
      == printed(["Solved in {minimum} spins, the fewest possible!"])
  })
}
