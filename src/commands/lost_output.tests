// What happens to output that nobody reads. test/run.sh tries a full disk.
import server/scenarios { start_command }
import ../main { with_tool }

test "a reader that goes away ends the tool with 141" with scenarios {
  with_tool(() => {
    process = start_command("show 2 1")
    process.close_output()
    expect process.wait_for_exit(1m) == 141
  })
}
