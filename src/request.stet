// Which puzzles exist, and so which requests for a minimum or an obstacle can be met.
import cli
import random
import ./dealer { PuzzleSize, default_size }
import ./train { max_carriages }

pub type Fewest = Int where 1 <= it <= max_carriages + 1

pub type Obstacle =
  | clear   // No hurdle.
  | hurdle  // At least one hurdle, but not a fortress.
  | fortress

pub Obstacle is cli.Cli { clear as "none" }

pub const min_fortress_size = 17

// This includes both ends, and is empty if `high` is below `low`.
pub data SpinRange { low: Int, high: Int }

pub type Impossible =
  | too_short_for_fortress
  | at_size(size: Int, allowed: SpinRange)
  | at_any_size(allowed: SpinRange)

// A request that can be met. Whatever is none is left to the dealer.
pub type Request {
  pub readonly size: PuzzleSize,
  pub readonly fewest: Fewest?,
  pub readonly obstacle: Obstacle?,
}
  claim is_in_table(@size, @fewest, @obstacle)

// The table in README.md, of the puzzles that exist.
pub spec fn is_in_row(size: Int, fewest: Int, obstacle: Obstacle?) -> Bool {
  match obstacle {
    none => 1 <= fewest <= size + 1 and (size != 3 or fewest <= 3)
    some(:clear) => 1 <= fewest <= size
    some(:hurdle) => 3 <= fewest <= size + 1 and (size != 3 or fewest == 3)
    some(:fortress) => fewest >= 16 and fewest + fewest % 2 < size
  }
}

pub spec fn is_in_table(size: Int, fewest: Fewest?, obstacle: Obstacle?) -> Bool {
  match fewest {
    some(spins) => is_in_row(size, spins, obstacle)
    none => obstacle != :fortress or size >= 17
  }
}

pub fn Request.new(size: PuzzleSize?, fewest: Fewest?, obstacle: Obstacle?) -> Request {
  // A request is refused only if the table has nothing that would meet it.
  claim if fails {
    every other in 2..=max_carriages {
      if size is none or size == other { not is_in_table(other, fewest, obstacle) }
    }
  }

  claim if succeeds { result.fewest == fewest and result.obstacle == obstacle }
  claim if succeeds and size is some(given) { result.size == given }
  claim if succeeds and size is none {
    result.size >= 7
      and every smaller in 7..result.size { not is_in_table(smaller, fewest, obstacle) }
  }

  if size is some(given) {
    if obstacle == :fortress and given < min_fortress_size {
      fail Impossible.too_short_for_fortress
    }

    if not can_meet(given, fewest, obstacle) {
      fail Impossible.at_size(given, spin_range(given, obstacle))
    }

    return Request { size: given, fewest, obstacle }
  }

  // The longest train can meet any request that a shorter one can.
  if not can_meet(max_carriages, fewest, obstacle) {
    fail Impossible.at_any_size(spin_range(max_carriages, obstacle))
  }

  var smallest = if fewest is some(spins) { max(spins - 1, default_size) } else { default_size }
  while not can_meet(smallest, fewest, obstacle) { smallest += 1 }
  Request { size: smallest, fewest, obstacle }
}

// Returns a minimum and an obstacle that go together, choosing whichever the request leaves open.
pub fn Request.settle(self, edit rng: random.Rng) -> (Fewest, Obstacle) {
  claim is_in_row(@size, result.0, result.1)
  claim @fewest is none or @fewest == result.0
  claim @obstacle is none or @obstacle == result.1

  possible = Obstacle.all.filter(obstacle => can_meet(@size, @fewest, obstacle))
  obstacle = @obstacle else possible[rng.below(possible.size)]
  allowed = spin_range(@size, obstacle)
  (@fewest else rng.between(allowed.low, allowed.high), obstacle)
}

fn can_meet(size: PuzzleSize, fewest: Fewest?, obstacle: Obstacle?) -> Bool {
  claim result == is_in_table(size, fewest, obstacle)

  SpinRange { low, high } = spin_range(size, obstacle)
  if fewest is some(spins) { low <= spins <= high } else { low <= high }
}

// The minimums that puzzles of this size can have.
fn spin_range(size: PuzzleSize, obstacle: Obstacle?) -> SpinRange {
  claim every spins: Int {
    (result.low <= spins <= result.high) == is_in_row(size, spins, obstacle)
  }

  // Only hurdles take a spin for every gap, and they can't fill just 4 gaps.
  most = if size == 3 { 3 } else { size + 1 }
  match obstacle {
    none => SpinRange { low: 1, high: most }
    some(:clear) => SpinRange { low: 1, high: size }
    some(:hurdle) => SpinRange { low: 3, high: most }
    some(:fortress) => SpinRange { low: 16, high: (size - 1) / 2 * 2 }
  }
}
