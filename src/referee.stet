// Judges a player's attempt.
import ./solver { minimum }
import ./train { Spin, Train, is_in_order, replayed }

pub data Verdict {
  reached: Train,  // This is the train that the attempt leaves.
  is_solved: Bool,
  spins_made: Int,
  spins_left: Int,  // This is the minimum for `reached`.
  fewest: Int,      // This is the minimum for the train that the attempt began with.
}

pub fn judge(train: Train, spins: [Spin]) -> Verdict {
  require spins.all(spin => spin.end <= train.size())
  claim result.reached.row() == replayed(train.row(), spins)
  claim result.is_solved == is_in_order(replayed(train.row(), spins))
  claim result.spins_made == spins.size
  claim result.spins_left == minimum(result.reached)
  claim result.fewest == minimum(train)

  reached = train.after(spins)
  Verdict {
    reached,
    is_solved: reached.is_sorted(),
    spins_made: spins.size,
    spins_left: minimum(reached),
    fewest: minimum(train),
  }
}

// How far over the minimum the attempt ends up, if the rest of it is perfect.
pub fn Verdict.spins_wasted(self) -> Int { @spins_made + @spins_left - @fewest }
