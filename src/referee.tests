import ./notation { parse_spins, parse_train }
import ./samples { train_of }
import ./search

fn outcome(train: Str, spins: Str) -> (Bool, Int, Int) {
  start = parse_train(train)
  verdict = judge(start, parse_spins(spins, start.size()))
  (verdict.is_solved, verdict.spins_left, verdict.spins_wasted())
}

test outcome {
  "-2 1", "2 1-2"     => (true, 0, 0)
  "-2 1", "2 1 1 1-2" => (true, 0, 2)
  "-2 1", ""          => (false, 2, 0)
  "-2 1", "2"         => (false, 1, 0)
  "-2 1", "1"         => (false, 3, 2)
  "-2 1", "2 1-2 1"   => (false, 1, 2)  // Being sorted along the way doesn't count.
  "2 1", "1-2"        => (false, 2, 0)  // Nor does being in order, but facing backward.
  "1 2", ""           => (true, 0, 0)
}

test "the counts agree with exhaustive search, for any two spins of any train of 3" {
  fewest = search.fewest_spins(3)
  all_spins = parse_spins(search.spin_names(3).join(" "), 3)
  for row, at_first in fewest {
    for one, between in search.neighbors(row) {
      for other, reached in search.neighbors(between) {
        verdict = judge(train_of(row), [all_spins[one], all_spins[other]])
        expect verdict.reached.carriages == reached
        expect (verdict.fewest, verdict.spins_left) == (at_first, fewest[reached])
        expect verdict.is_solved == (verdict.spins_left == 0)
        expect 0 <= verdict.spins_wasted() <= 4
      }
    }
  }
}
