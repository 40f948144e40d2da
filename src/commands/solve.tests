// The `solve` command.
import server/scenarios { run_command }
import ../main { printed, with_tool }

test "solve announces the minimum, lists the spins and draws each" with scenarios {
  with_tool(() => {
    expect run_command("solve -2 1") == printed([
      `Fewest spins: 2`,
      `2 1-2`,
      "",
      `Spin 1 of 2: 2`,
      ` ___   ___`,
      `< 2 |-| 1 >`,
      `_o_o___o_o_`,
      `      \===/`,
      ` (1)   (2)`,
      "",
      `Spin 2 of 2: 1-2`,
      ` ___   ___`,
      `< 2 |-< 1 |`,
      `_o_o___o_o_`,
      `\=========/`,
      ` (1)   (2)`,
      "",
      `In order:`,
      ` ___   ___`,
      `| 1 >-| 2 >`,
      `_o_o___o_o_`,
      ` (1)   (2)`,
    ])
    expect run_command("solve 1").stdout.starts_with("Fewest spins: 0\n\n\nIn order:\n")
  })
}

test "solve draws the spins that clear a hurdle" with scenarios {
  with_tool(() => {
    expect run_command("solve 3,2,1") == printed([
      `Fewest spins: 3`,
      `1-2 2-3 1-2`,
      "",
      `Spin 1 of 3: 1-2`,
      ` ___   ___   ___`,
      `| 3 >-| 2 >-| 1 >`,
      `_o_o___o_o___o_o_`,
      `\=========/`,
      ` (1)   (2)   (3)`,
      "",
      `Spin 2 of 3: 2-3`,
      ` ___   ___   ___`,
      `< 2 |-< 3 |-| 1 >`,
      `_o_o___o_o___o_o_`,
      `      \=========/`,
      ` (1)   (2)   (3)`,
      "",
      `Spin 3 of 3: 1-2`,
      ` ___   ___   ___`,
      `< 2 |-< 1 |-| 3 >`,
      `_o_o___o_o___o_o_`,
      `\=========/`,
      ` (1)   (2)   (3)`,
      "",
      `In order:`,
      ` ___   ___   ___`,
      `| 1 >-| 2 >-| 3 >`,
      `_o_o___o_o___o_o_`,
      ` (1)   (2)   (3)`,
    ])
  })
}

test "solve doesn't put the easy turn first" with scenarios {
  with_tool(() => {
    expect run_command("solve -2 -1 3 -4") == printed([
      `Fewest spins: 2`,
      `1-2 4`,
      "",
      `Spin 1 of 2: 1-2`,
      ` ___   ___   ___   ___`,
      `< 2 |-< 1 |-| 3 >-< 4 |`,
      `_o_o___o_o___o_o___o_o_`,
      `\=========/`,
      ` (1)   (2)   (3)   (4)`,
      "",
      `Spin 2 of 2: 4`,
      ` ___   ___   ___   ___`,
      `| 1 >-| 2 >-| 3 >-< 4 |`,
      `_o_o___o_o___o_o___o_o_`,
      `                  \===/`,
      ` (1)   (2)   (3)   (4)`,
      "",
      `In order:`,
      ` ___   ___   ___   ___`,
      `| 1 >-| 2 >-| 3 >-| 4 >`,
      `_o_o___o_o___o_o___o_o_`,
      ` (1)   (2)   (3)   (4)`,
    ])
  })
}

test "a long train's hint and solution aren't drawn" with scenarios {
  input = List.filled_by(23, at => "{at - 23}").join(" ")
  with_tool(() => {
    expect run_command("hint", input) == printed(["Spin 1-23. That's the last one."])
    expect run_command("solve", input) == printed(["Fewest spins: 1", "1-23"])
  })
}
