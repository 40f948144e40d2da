// These tests run the real main on a simulated machine.
import server/scenarios { CommandResult, run_command, start_command }

fn with_tool(scene: fn()) { scenarios.run(main, autostart: false, scene) }

fn refused(message: Str) -> CommandResult {
  CommandResult { exit_code: 2, stderr: "turntable: {message}\n" }
}

test "show draws a train from its arguments or from standard input" with scenarios {
  picture = " ___   ___\n< 2 |-| 1 >\n_o_o___o_o_\n (1)   (2)\n"
  with_tool(() => {
    expect run_command("show -2 1") == CommandResult { stdout: picture }
    expect run_command("show '-2, +1'") == CommandResult { stdout: picture }
    expect run_command("show", input: "-2\n1\n") == CommandResult { stdout: picture }
  })
}

test "minimum prints a number, or the sum behind it" with scenarios {
  with_tool(() => {
    expect run_command("minimum 1 2 3") == CommandResult { stdout: "0\n" }
    expect run_command("minimum 2 1") == CommandResult { stdout: "3\n" }
    fortress = "2 4 3 5 1 6 8 10 9 11 7 12 14 16 15 17 13"
    expect run_command("minimum --explain {fortress}").stdout.lines() == [
      "  18  gaps, counting both ends",
      "-  6  cycles",
      "+  3  hurdles",
      "+  1  fortress",
      "= 16  fewest spins",
    ]
  })
}

test "every command refuses a train that's incomplete or misspelled" with scenarios {
  command = each("show", "minimum")
  with_tool(() => {
    expect run_command("{command} 1 -3 3") == refused("carriage 3 is repeated")
    expect run_command("{command} 1 4 -2") == refused("carriage 3 is missing")
    expect run_command(command) == refused("the train has no carriages")
    expect run_command("{command} 1 two")
      == refused("'two' isn't a carriage: write 3, or -3 if it faces backward")
  })
}

test "a reader that goes away ends the tool with 141" with scenarios {
  with_tool(() => {
    process = start_command("show 2 1")
    process.close_output()
    expect process.wait_for_exit(1m) == 141
  })
}
