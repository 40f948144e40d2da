// Scrambles trains into puzzles.
import random
import ./train { Carriage, Spin, Train, is_in_order, max_carriages }

pub type PuzzleSize = Int where 2 <= it <= max_carriages

pub const default_size = 7

pub type Level =
  | easy    // A sorted train after three random spins.
  | medium  // Any order and any facing.
  | hard    // Any order, but all facing forward, so that there's always a hurdle.

const easy_spins = 3

pub fn deal(size: PuzzleSize, level: Level, seed: Int) -> Train {
  claim result.carriages.size == size and not is_in_order(result.row())

  var rng = random.new(seed)
  loop {
    train = scramble(size, level, edit rng)
    if not train.is_sorted() { return train }
  }
}

fn scramble(size: PuzzleSize, level: Level, edit rng: random.Rng) -> Train {
  var carriages = List.filled_by(size, at => Carriage(at + 1))
  var spins = List<Spin>()
  match level {
    :easy => for _ in 0..easy_spins { spins.push(random_spin(size, edit rng)) }
    :medium => {
      rng.shuffle(edit carriages)
      for edit carriage in carriages {
        if rng.below(2) == 1 { carriage = -carriage }
      }
    }
    :hard => rng.shuffle(edit carriages)
  }

  train = Train(carriages) catch _ { panic("shuffling keeps every carriage") }
  train.after(spins)
}

fn random_spin(size: PuzzleSize, edit rng: random.Rng) -> Spin {
  one = rng.below(size)
  other = rng.below(size)
  Spin { start: min(one, other), end: max(one, other) + 1 }
}
