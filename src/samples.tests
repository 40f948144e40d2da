// Trains for the other modules' tests.
import random
import ./request { Obstacle }
import ./textbook
import ./train { Carriage, Train }

pub fn train_of(carriages: [Carriage]) -> Train {
  Train(carriages) catch e { panic("a sample was refused: {e}") }
}

// What stands in a row's way, by the slow model.
pub fn textbook_obstacle(row: [i32]) -> Obstacle {
  (hurdles, supers) = textbook.hurdle_counts(row)
  if hurdles == 0 { return :clear }
  if hurdles % 2 == 1 and supers == hurdles { :fortress } else { :hurdle }
}

// Each carriage faces backward with this probability. Hurdles are commonest when it's low.
pub fn random_train(seed: Int, size: Size, backward: F64) -> Train {
  var rng = random.new(seed), carriages = List.filled_by(size, at => Carriage(at + 1))
  rng.shuffle(edit carriages)
  train_of(carriages.map(carriage => if rng.chance(backward) { -carriage } else { carriage }))
}

// Each of these is one component. The first three are stuck.
const blocks: List<List<Int>> = [[2, 1], [3, 2, 1], [2, 4, 1, 3], [-1], [-2, 1], [2, -1]]

// Shuffling almost never makes several hurdles, so this sets components inside and beside each
// other. It splits a carriage in two, puts a block between the halves, and does so again.
pub fn nested_train(seed: Int, block_count: Size) -> Train {
  var rng = random.new(seed), row: List<Int> = [1]
  for _ in 0..block_count {
    block = blocks[rng.below(if rng.chance(0.7) { 3 } else { blocks.size })]
    row = with_block_inside(row, 1 + rng.below(row.size), block)
  }

  train_of(row.map(x => Carriage(x)))
}

fn with_block_inside(row: [Int], host: Int, block: [Int]) -> List<Int> {
  added = block.size + 1
  inserted = [host] + block.map(x => x + x.sign() * host) + [host + added]
  row.flat_map(x => {
    if x == host { return inserted }
    if x == -host { return inserted.reversed().map(y => -y) }
    [if x.abs() > host { x + x.sign() * added } else { x }]
  })
}

// The fortresses and near misses below are made by hand from this tower. Its 4 3 is a hurdle, and
// the rest is a stuck component that protects it. With the gaps at its ends, it has 6 gaps in 2
// cycles.
pub const tower: List<i32> = [2, 4, 3, 5, 1]

// A hurdle that nothing protects, with 3 gaps in 1 cycle.
pub const plain_hurdle: List<i32> = [2, 1]

// A hurdle inside two components, with 9 gaps in 3 cycles.
pub const tall_tower: List<i32> = [2, 4, 6, 5, 7, 3, 8, 1]

// Three towers side by side, which is as short as a fortress can be.
pub const smallest_fortress: List<i32> = [2, 4, 3, 5, 1, 6, 8, 10, 9, 11, 7, 12, 14, 16, 15, 17, 13]

// Renumbers the parts to follow each other, and puts a carriage that's already in place between
// each two, so that their components stay apart.
pub fn side_by_side(parts: [List<i32>]) -> Train {
  var row = List<i32>()
  for part in parts {
    if not row.is_empty() { row.push(i32(row.size + 1)) }
    offset = i32(row.size)
    row.extend(part.map(x => if x < 0 { x - offset } else { x + offset }))
  }

  train_of(row)
}

// Each minimum is worked out by hand, as gaps - cycles + hurdles + 1 for a fortress.
pub data Handmade { train: Train, minimum: Int, is_fortress: Bool }

pub fn handmade() -> List<Handmade> {
  // Here the third tower is inside out: its hurdle surrounds the other two.
  inside_out = train_of([2, 4, 6, 8, 7, 9, 5, 10, 12, 14, 13, 15, 11, 16, 3, 17, 1])

  // Here one component protects two hurdles, so neither is a superhurdle.
  shared_wall: List<i32> = [2, 4, 3, 5, 7, 6, 8, 1]

  // Here a tower has been spun whole, inside an oriented component.
  spun_tower: List<i32> = [-7, -2, -6, -4, -5, -3, -1]

  [
    Handmade { train: train_of(smallest_fortress), minimum: 18 - 6 + 3 + 1, is_fortress: true },
    Handmade { train: inside_out, minimum: 18 - 6 + 3 + 1, is_fortress: true },
    fortress([tower, tall_tower, tower], 21 - 7 + 3 + 1),
    fortress([tower, [-1], tower, tower], 20 - 7 + 3 + 1),
    fortress([tower, tower, spun_tower], 20 - 7 + 3 + 1),
    fortress([tower, tower, tower, tower, tower], 30 - 10 + 5 + 1),
    fortress([tower, tower, tower, tower, tower, tower, tower], 42 - 14 + 7 + 1),
    near_miss([tower, tower], 12 - 4 + 2),
    near_miss([tower, tower, tower, tower], 24 - 8 + 4),
    near_miss([tower, plain_hurdle, tower], 15 - 5 + 3),
    near_miss([tower, tower, plain_hurdle, tower], 21 - 7 + 4),
    near_miss([tower, shared_wall], 15 - 5 + 3),
  ]
}

fn fortress(parts: [List<i32>], minimum: Int) -> Handmade {
  Handmade { train: side_by_side(parts), minimum, is_fortress: true }
}

fn near_miss(parts: [List<i32>], minimum: Int) -> Handmade {
  Handmade { train: side_by_side(parts), minimum, is_fortress: false }
}

// Sets shuffled stretches, sorted ones and handmade parts beside and inside each other, so that
// long cycles and several hurdles come together.
pub fn patchwork_train(seed: Int, longest_patch: Size) -> Train {
  var rng = random.new(seed), row: List<Int> = [1]
  for _ in 0..=rng.below(6) {
    size = 1 + rng.below(if rng.chance(0.4) { longest_patch } else { 8 })
    patch = match rng.below(6) {
      0 => List.filled_by(size, at => i32(at + 1))
      1 => tower
      2 => random_train(rng.below(1 << 30), size, 0.5).carriages
      else => random_train(rng.below(1 << 30), size, 0.0).carriages
    }

    host = if rng.chance(0.3) { 1 } else { 1 + rng.below(row.size) }
    row = with_block_inside(row, host, patch.map(x => Int(x)))
  }

  train_of(row.map(x => Carriage(x)))
}
