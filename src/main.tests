// Helpers for the tests in commands/, which run the real main on a simulated machine. That folder
// has a file for each command, and one for each subject that several commands share.
import server/scenarios { CommandResult, HostProcess, run_command }

pub fn with_tool(scene: fn()) { scenarios.run(main, autostart: false, scene) }

// A command printed just these lines, and nothing on standard error.
pub fn printed(lines: [Str], exit_code: Int = 0) -> CommandResult {
  CommandResult { exit_code, stdout: lines.join("\n") + "\n" }
}

pub fn refused(message: Str) -> CommandResult {
  CommandResult { exit_code: 2, stderr: "turntable: {message}\n" }
}

pub fn not_a_carriage(word: Str) -> CommandResult {
  refused("'{word}' isn't a carriage: write 3, or -3 if it faces backward")
}

// This is just the message, since a game says it too.
pub fn not_a_spin(word: Str) -> Text {
  "'{word}' isn't a spin: write its first and last place, as in 2-4"
}

// Returns the exit code and the first line of output.
pub fn headline(arguments: Str) -> (Int, Text) {
  ran = run_command(arguments)
  (ran.exit_code, ran.stdout.cut('\n').0)
}

// Waits for a command to end, without closing its input.
pub fn result_of(process: HostProcess) -> CommandResult? {
  exit_code = try process.wait_for_exit(1m)
  CommandResult { exit_code, stdout: process.stdout(), stderr: process.stderr() }
}
