import ./notation { parse_spins, parse_train }

fn outcome(train: Str, spins: Str) -> (Bool, Int, Int) {
  start = parse_train(train)
  verdict = judge(start, parse_spins(spins, start.size()))
  (verdict.is_solved, verdict.spins_left, verdict.spins_wasted())
}

test outcome {
  "-2 1", "2 1-2"     => (true, 0, 0)
  "-2 1", "2 1 1 1-2" => (true, 0, 2)
  "-2 1", ""          => (false, 2, 0)
  "-2 1", "2"         => (false, 1, 0)
  "-2 1", "1"         => (false, 3, 2)
  "-2 1", "2 1-2 1"   => (false, 1, 2)  // Being sorted along the way doesn't count.
  "2 1", "1-2"        => (false, 2, 0)  // Nor does being in order, but facing backward.
  "1 2", ""           => (true, 0, 0)
}
