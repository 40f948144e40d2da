// The `minimum` command.
import server/scenarios { run_command }
import ../main { printed, with_tool }

test "minimum prints a number, or the sum behind it" with scenarios {
  with_tool(() => {
    expect run_command("minimum 1 2 3") == printed(["0"])
    expect run_command("minimum 2 1") == printed(["3"])
    fortress = "2 4 3 5 1 6 8 10 9 11 7 12 14 16 15 17 13"
    expect run_command("minimum --explain {fortress}") == printed([
      "  18  gaps, counting both ends",
      "-  6  cycles",
      "+  3  hurdles",
      "+  1  fortress",
      "= 16  fewest spins",
    ])
  })
}
