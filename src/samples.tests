// Trains for the other modules' tests.
import random
import ./train { Carriage, Train }

pub fn train_of(carriages: [Carriage]) -> Train {
  Train(carriages) catch e { panic("a sample was refused: {e}") }
}

// Each carriage faces backward with this probability. Hurdles are commonest when it's low.
pub fn random_train(seed: Int, size: Size, backward: F64) -> Train {
  var rng = random.new(seed), carriages = List.filled_by(size, at => Carriage(at + 1))
  rng.shuffle(edit carriages)
  train_of(carriages.map(carriage => if rng.chance(backward) { -carriage } else { carriage }))
}

// Each of these is one component. The first three are stuck.
const blocks: List<List<Int>> = [[2, 1], [3, 2, 1], [2, 4, 1, 3], [-1], [-2, 1], [2, -1]]

// Shuffling almost never makes several hurdles, so this sets components inside and beside each
// other. It splits a carriage in two, puts a block between the halves, and does so again.
pub fn nested_train(seed: Int, block_count: Size) -> Train {
  var rng = random.new(seed), row: List<Int> = [1]
  for _ in 0..block_count {
    block = blocks[rng.below(if rng.chance(0.7) { 3 } else { blocks.size })]
    host = 1 + rng.below(row.size)
    added = block.size + 1
    inserted = [host] + block.map(x => x + x.sign() * host) + [host + added]
    row = row.flat_map(x => {
      if x == host { return inserted }
      if x == -host { return inserted.reversed().map(y => -y) }
      [if x.abs() > host { x + x.sign() * added } else { x }]
    })
  }

  train_of(row.map(x => Carriage(x)))
}
