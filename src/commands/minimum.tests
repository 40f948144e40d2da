// The `minimum` command.
import server/scenarios { run_command }
import ../main { printed, with_tool }

test "minimum prints a number, or the sum behind it" with scenarios {
  with_tool(() => {
    expect run_command("minimum 1 2 3") == printed(["0"])
    expect run_command("minimum 2 1") == printed(["3"])
    fortress = "2 4 3 5 1 6 8 10 9 11 7 12 14 16 15 17 13"
    expect run_command("minimum --explain {fortress}") == printed([
      "  18  gaps, counting both ends",
      "-  6  cycles",
      "+  3  hurdles",
      "+  1  fortress",
      "= 16  fewest spins",
    ])
  })
}

test "a fortress whose carriages all face backward still costs its extra spin" with scenarios {
  with_tool(() => {
    fortress = "-20 -15 -19 -17 -18 -16 -14 -12 -10 -11 -9 -13 -8 -2 -7 -4 -6 -5 -3 -1\n"
    expect run_command("minimum --explain", fortress) == printed([
      `  21  gaps, counting both ends`,
      `-  8  cycles`,
      `+  3  hurdles`,
      `+  1  fortress`,
      `= 17  fewest spins`,
    ])
  })
}
