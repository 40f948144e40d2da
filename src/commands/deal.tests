// The `deal` command, and the options for dealing that `play` shares with it.
import server/scenarios { CommandResult, run_command, start_command }
import ../main { printed, refused, result_of, with_tool }

test "deal names a seed that deals the same puzzle again" with scenarios {
  with_tool(() => {
    first = run_command("deal -n 20 --level hard")
    seed = first.stderr.trim().trim_prefix("Dealt with --seed ")
    expect first.stdout.words().count() == 20
    expect run_command("deal -n 20 --level hard --seed {seed}")
      == CommandResult { stdout: first.stdout }
    expect run_command("deal -n 20 --level hard").stdout != first.stdout
    expect run_command("deal -n 1").exit_code == 2
  })
}

test "a seed that a player wrote down keeps its puzzle" with scenarios {
  with_tool(() => {
    expect run_command("deal -n 10 --level hard --seed 7") == printed(["2 9 4 1 5 6 10 7 3 8"])
    expect run_command("deal -n 20 --fewest 17 --obstacle fortress --seed 3")
      == printed(["-20 -15 -19 -17 -18 -16 -14 -12 -10 -11 -9 -13 -8 -2 -7 -4 -6 -5 -3 -1"])
  })
}

test "a puzzle has 7 carriages at the medium level by default" with scenarios {
  command = each("deal", "play")
  with_tool(() => {
    expect run_command("{command} --seed 1")
      == run_command("{command} --seed 1 -n 7 --level medium")
  })
}

test "an option for dealing can't be given twice either" with scenarios {
  command = each("deal", "play")
  (option, value) = each(
    ("--size", "5"),
    ("--level", "easy"),
    ("--seed", "1"),
    ("--fewest", "3"),
    ("--obstacle", "none"),
  )
  with_tool(() => {
    expect run_command("{command} {option} {value} {option} {value}")
      == refused("{option} was given twice (see --help)")
  })
}

// Deals a puzzle, and returns its size, its minimum and its obstacle, as `minimum --explain` has
// them.
fn measured(options: Str) -> (Int, Int, Text) {
  explanation = run_command("minimum --explain", run_command("deal {options}").stdout).stdout
  counts = explanation.words().filter_map(word => word.to_int())
  [gaps, _, hurdles, fortress, fewest] = counts else panic("nothing was dealt for {options}")
  (
    gaps - 1,
    fewest,
    if fortress == 1 { "fortress" } else if hurdles > 0 { "hurdle" } else { "none" },
  )
}

test "a puzzle has the size, the minimum and the obstacle that were asked for" with scenarios {
  with_tool(() => {
    expect measured("--fewest 4") is (7, 4, _)
    expect measured("--fewest 10") == (9, 10, "hurdle")
    expect measured("--obstacle none") is (7, _, "none")
    expect measured("--obstacle fortress") == (17, 16, "fortress")
    expect measured("--obstacle fortress --fewest 17") == (19, 17, "fortress")
    for obstacle in ["none", "hurdle", "fortress"] {
      expect measured("-n 30 --fewest 21 --obstacle {obstacle}") == (30, 21, obstacle)
    }
  })
}

test "a request's seed deals the same puzzle again, in deal and play alike" with scenarios {
  options = each("--fewest 12", "-n 30 --obstacle none", "-n 30 --fewest 20 --obstacle fortress")
  with_tool(() => {
    game = run_command("play {options}")
    seed = game.stderr.trim().trim_prefix("Dealt with --seed ")
    expect run_command("play {options} --seed {seed}").stdout == game.stdout

    train = run_command("deal {options} --seed {seed}").stdout.trim()
    expect run_command("play {train}").stdout == game.stdout
  })
}

test "an impossible request is told what's allowed, and gets no seed" with scenarios {
  command = each("deal", "play")
  (options, message) = each(
    ("-n 3 --fewest 4", "with 3 carriages, --fewest must be 1 to 3"),
    ("-n 3 --fewest 2 --obstacle hurdle", "with 3 carriages, --fewest must be 3"),
    ("-n 7 --fewest 8 --obstacle none", "with 7 carriages, --fewest must be 1 to 7"),
    ("-n 1000 --fewest 1000000001", "with 1000 carriages, --fewest must be 1 to 1001"),
    ("-n 20 --fewest 19 --obstacle fortress", "with 20 carriages, --fewest must be 16 to 18"),
    ("-n 18 --fewest 17 --obstacle fortress", "with 18 carriages, --fewest must be 16"),
    ("-n 16 --obstacle fortress", "a fortress needs at least 17 carriages"),
    ("-n 16 --fewest 99 --obstacle fortress", "a fortress needs at least 17 carriages"),
    ("--fewest 2 --obstacle hurdle", "with that --obstacle, --fewest must be 3 to 1000000001"),
    ("--fewest 15 --obstacle fortress", "with that --obstacle, --fewest must be 16 to 999999998"),
  )

  with_tool(() => {
    expect result_of(start_command("{command} {options}")) == refused(message)
  })
}

test "a request is refused if it's misspelled, or stands beside a level" with scenarios {
  command = each("deal", "play")
  (options, message) = each(
    ("--fewest 0", "--fewest must be 1 to 1000000001"),
    ("--fewest -1", "--fewest must be 1 to 1000000001"),
    ("--fewest 1000000002", "--fewest must be 1 to 1000000001"),
    ("--fewest 1.5", "--fewest has to be an integer"),
    ("--obstacle clear", "--obstacle has to be one of none, hurdle, fortress"),
    ("--level medium --fewest 3", "--level can't be given with --fewest or --obstacle"),
    ("--obstacle none --level easy", "--level can't be given with --fewest or --obstacle"),
  )

  with_tool(() => {
    expect run_command("{command} {options}") == refused("{message} (see --help)")
  })
}

test "the help has the options for dealing to order" with scenarios {
  with_tool(() => {
    help = run_command("{each("deal", "play")} --help").stdout
    expect help.contains("--fewest K") and help.contains("--obstacle NAME")
    expect help.contains("none, hurdle, fortress")
  })
}
