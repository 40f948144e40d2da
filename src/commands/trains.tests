// How every command reads a train, and which it refuses.
import server/scenarios { run_command }
import ../main { headline, not_a_carriage, printed, refused, with_tool }

test "every command refuses a train that's incomplete or misspelled" with scenarios {
  command = each("show", "minimum", "check", "hint", "solve")
  with_tool(() => {
    expect run_command("{command} 1 -3 3") == refused("carriage 3 is repeated")
    expect run_command("{command} 1 4 -2") == refused("carriage 3 is missing")
    expect run_command(command, "4 -1 7 -1 2\n") == refused("carriage 3 is missing")
    expect run_command(command, "1 2 3 4 5 6 7 8 9 10 11 12 -12 99\n")
      == refused("carriage 12 is repeated")
    expect run_command(command) == refused("the train has no carriages")
    expect run_command("{command} 1 two") == not_a_carriage("two")
  })
}

test "a carriage's number can span chunks of the input" with scenarios {
  input = " ".repeat(65_535) + "-" + "0".repeat(each(0, 1, 150_000)) + "2 1"
  with_tool(() => { expect run_command("minimum", input) == printed(["2"]) })
}

test "a number with thousands of zeros in front is read whole" with scenarios {
  one = "0".repeat(5000) + "1"
  with_tool(() => {
    expect headline("check -{one} --spins {one}-{one}")
      == (0, "Solved in 1 spin, the fewest possible!")
    expect run_command("play -1", "{one}\n").exit_code == 0
  })
}
