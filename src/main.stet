// The command line: reads a train, runs a command on it, and chooses the exit code.
import cli
import io
import system
import ./breakpoint_graph { Graph }
import ./dealer { Level, PuzzleSize, default_size }
import ./game { Game }
import ./input
import ./messages { Reply }
import ./notation { Mistake }
import ./referee
import ./request { Fewest, Impossible, Obstacle, Request }
import ./solver
import ./to_order
import ./train { Refusal, Spin, Train }
import ./words { byte_order_mark }

// Put a train in order by spinning stretches of it on a turntable.
//
// Write a train as 3 -1 2, with a minus on each carriage that faces backward.
// If you give no carriages, they're read from standard input, except by play.
// Write a spin as the first and last place of its stretch, as in 2-3, or as one place.
type Command =
  | play(carriages: List<Text>, DealOptions)  // play at a prompt, with this train or a new one
  | deal(DealOptions)  // print a new puzzle
  | show(carriages: List<Text>)  // draw a train
  | minimum(carriages: List<Text>, MinimumOptions)  // print the fewest spins that sort it
  | check(carriages: List<Text>, Attempt)  // judge your spins, and exit with 1 unless they sort it
  | hint(carriages: List<Text>, Attempt)  // suggest the next spin, after any of yours
  | solve(carriages: List<Text>)  // print a shortest solution

// Each is none unless it's given, so that `play` can tell whether any was.
data DealOptions {
  size: PuzzleSize? = none,    // how many carriages, 7 by default, or more if the puzzle needs them
  level: Level? = none,        // how it's scrambled, medium by default
  fewest: Fewest? = none,      // the puzzle's exact minimum of spins, in place of a level
  obstacle: Obstacle? = none,  // what stands in the way, in place of a level
  seed: Int? = none,           // deal the same puzzle again
}
  where level is none or (fewest is none and obstacle is none),
    "--level can't be given with --fewest or --obstacle"

data MinimumOptions {
  explain: Bool,  // show the cycles, hurdles and fortress behind the number
}

data Attempt {
  // your spins, in quotes if there are several, as in "2-4 1 3-4".
  // Put the train before --spins, or after a lone --
  spins: Text?,
  spins_file: cli.File?,  // a file that has your spins
} where spins is none or spins_file is none, "give --spins or --spins-file, but not both"

Command is cli.Cli

DealOptions is cli.Cli {
  size as "-n --size", level as "--level", fewest as "--fewest K", obstacle as "--obstacle"
}

Attempt is cli.Cli { spins as "--spins SPINS" }

const exit_unsolved: u8 = 1
const exit_refused: u8 = 2
const exit_output_lost: u8 = 3

const default_level: Level = :medium
const fresh_seeds = 1_000_000_000

type OutputLost { cause: io.Error }

// Only `print` writes to standard output. By default, `cli` would print the help itself.
claim never uses Stdout except [print, cli.read, cli.report]
claim before cli.read<Command>(_, _, _, _, prints_help) { not prints_help }
claim before cli.report(stop) { stop.reason is not :help }

fn print(reply: Reply) {
  io.with_stdout(add => reply.write(piece => add(piece))) catch cause { fail OutputLost { cause } }
}

fn read_train(carriages: [Text]) -> Train {
  if carriages.is_empty() { input.read_train() } else { notation.parse_train(carriages.join(" ")) }
}

// Spins without quotes would be read as carriages, so none may follow --spins before a lone `--`.
// `cli` doesn't say where the carriages stood, so this looks at arguments that it has accepted. In
// those, no other option stands beside --spins, and whatever follows its value is a carriage.
fn has_carriage_after_spins(attempt: Attempt) -> Bool {
  if attempt.spins is none { return false }

  arguments = Env.args()
  end = arguments.find_where(word => word == "--") else arguments.size
  for at, word in arguments[..end] {
    if word == "--spins" { return at + 2 < end }
    if word.starts_with("--spins=") { return at + 1 < end }
  }

  false
}

fn read_spins(attempt: Attempt, train: Train) -> List<Spin> {
  text = if attempt.spins_file is some(file) {
    io.read_text(file.path()).trim_prefix(byte_order_mark)
  } else {
    attempt.spins else ""
  }

  notation.parse_spins(text, train.size())
}

fn deal(options: DealOptions) -> Train {
  DealOptions { size, level, fewest, obstacle, .. } = options
  if fewest is none and obstacle is none {
    return dealer.deal(size else default_size, level else default_level, choose_seed(options))
  }

  // An impossible request has to be refused before a seed is named.
  request = Request(size, fewest, obstacle)
  to_order.deal(request, choose_seed(options))
}

// The seed goes to standard error, so that the train alone can be piped to another command.
fn choose_seed(options: DealOptions) -> Int {
  seed = options.seed else Random.below(fresh_seeds)
  if options.seed is none { Log.line(messages.chosen_seed(seed)) }
  seed
}

// Returns true if the player sorted the train.
fn play(train: Train) -> Bool {
  var game = Game(train)
  print(game.opening())
  while not game.is_over() {
    print(game.prompt())
    if io.read_stdin_line(system.no_limit) is some(line) {
      print(game.answer(line.utf8_lossy()))
    } else {
      print(messages.end_of_prompt())
      print(game.answer("quit"))
    }
  }

  game.is_solved()
}

fn run(command: Command) -> u8 {
  match command {
    :play(carriages, options) => {
      if not carriages.is_empty() and options != (DealOptions {}) {
        return report(exit_refused, messages.train_and_options)
      }

      train = if carriages.is_empty() { deal(options) } else { read_train(carriages) }
      if not play(train) { return exit_unsolved }
    }
    :deal(options) => print(messages.puzzle(notation.train_text(deal(options))))
    :show(carriages) => print(messages.picture(read_train(carriages)))
    :minimum(carriages, options) => {
      graph = Graph(read_train(carriages))
      print(if options.explain { messages.explanation(graph) } else { messages.minimum(graph) })
    }
    :check(_, attempt) | :hint(_, attempt) if has_carriage_after_spins(attempt) =>
      return report(exit_refused, messages.unquoted_spins)
    :check(carriages, attempt) => {
      train = read_train(carriages)
      verdict = referee.judge(train, read_spins(attempt, train))
      print(messages.outcome(verdict))
      if not verdict.is_solved { return exit_unsolved }
    }
    :hint(carriages, attempt) => {
      train = read_train(carriages)
      spins = read_spins(attempt, train)
      reached = train.after(spins)
      print(messages.hint(messages.illustration(reached), solver.hint(reached)))
    }
    :solve(carriages) => {
      train = read_train(carriages)
      print(messages.solution(train, solver.solve(train)))
    }
  }

  0
}

fn run_command_line() -> u8 {
  command = cli.read<Command>("turntable", reject_repeats: true, prints_help: false) catch stop {
    if stop.reason is not :help { return cli.report(stop) }
    print(messages.help(stop.help))
    return 0
  }

  run(command)
}

fn report(exit_code: u8, message: Str) -> u8 {
  io.report(exit_code, "turntable: {system.unquoted_line(message)}")
}

fn main() -> u8 {
  claim if io.with_stdout failed _ { result == 3 }

  run_command_line() catch failure {
    match failure {
      Refusal(reason) => report(exit_refused, messages.refusal(reason))
      Mistake(reason) => report(exit_refused, messages.mistake(reason))
      Impossible(reason) => report(exit_refused, messages.impossible(reason))
      io.Error(cause) => report(exit_refused, "{cause}")
      OutputLost(lost) => report(exit_output_lost, messages.lost_output(lost.cause))
    }
  }
}
