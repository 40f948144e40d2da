// The command line: reads a train, runs a command on it, and chooses the exit code.
import cli
import io
import system
import ./breakpoint_graph { Graph }
import ./drawing
import ./messages
import ./notation { Mistake }
import ./solver
import ./train { Refusal, Train }

// Put a train in order by spinning stretches of it on a turntable.
//
// Write a train as 3 -1 2, with a minus on each carriage that faces backward.
// If you give no carriages, they're read from standard input.
type Command =
  | show(carriages: List<Text>)                     // draw a train
  | minimum(carriages: List<Text>, MinimumOptions)  // print the fewest spins that sort it
  | hint(carriages: List<Text>)                     // suggest the next spin
  | solve(carriages: List<Text>)                    // print a shortest solution

data MinimumOptions {
  explain: Bool,  // show the cycles, hurdles and fortress behind the number
}

Command is cli.Cli

const exit_refused: u8 = 2
const exit_output_lost: u8 = 3

type OutputLost { cause: io.Error }

fn print(text: Str) {
  io.with_stdout(add => add(text)) catch cause { fail OutputLost { cause } }
}

fn read_train(carriages: [Text]) -> Train {
  text = if carriages.is_empty() { io.read_stdin().utf8_lossy() } else { carriages.join(" ") }
  notation.parse_train(text)
}

fn run(command: Command) -> u8 {
  match command {
    :show(carriages) => print(drawing.draw(read_train(carriages)))
    :minimum(carriages, options) => {
      graph = Graph(read_train(carriages))
      print(if options.explain { messages.explanation(graph) } else { "{graph.minimum()}\n" })
    }
    :hint(carriages) => {
      train = read_train(carriages)
      print(messages.hint(train, solver.hint(train), solver.minimum(train)))
    }
    :solve(carriages) => {
      train = read_train(carriages)
      print(messages.solution(train, solver.solve(train)))
    }
  }

  0
}

fn report(exit_code: u8, message: Str) -> u8 {
  io.report(exit_code, "turntable: {system.unquoted_line(message)}")
}

fn main() -> u8 {
  command = cli.read<Command>("turntable") catch e { return cli.report(e) }
  run(command) catch failure {
    match failure {
      Refusal(reason) => report(exit_refused, messages.refusal(reason))
      Mistake(reason) => report(exit_refused, messages.mistake(reason))
      io.Error(cause) => report(exit_refused, "{cause}")
      OutputLost(lost) => report(exit_output_lost, "the output is incomplete: {lost.cause}")
    }
  }
}
