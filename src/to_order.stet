// Deals a puzzle that has a given minimum or obstacle. Shuffling would almost never hit on most of
// those, so it's built from knots, and then stretched to its size.
//
// The theory behind that isn't proved here, so each puzzle is measured before it's given out.
import random
import ./breakpoint_graph { Graph }
import ./dealer { PuzzleSize }
import ./knots
import ./request { Fewest, Obstacle, Request, is_in_row }
import ./train { Carriage, Train, is_in_order }

pub fn deal(request: Request, seed: Int) -> Train {
  claim result.size() == request.size and not is_in_order(result.row())
  claim if request.fewest is some(asked) { Graph(result).minimum() == asked }
  claim if request.obstacle == :clear { Graph(result).hurdles.count == 0 }
  claim if request.obstacle == :hurdle {
    Graph(result).hurdles.count >= 1 and not Graph(result).is_fortress()
  }

  claim if request.obstacle == :fortress { Graph(result).is_fortress() }

  var rng = random.new(seed)
  (fewest, obstacle) = request.settle(edit rng)
  train = Train(scramble(request.size, fewest, obstacle, edit rng)) catch _ {
    panic("knots keep every carriage")
  }

  if not is_exactly(train, request.size, fewest, obstacle) { panic("the puzzle is a near miss") }
  train
}

fn is_exactly(train: Train, size: PuzzleSize, fewest: Fewest, obstacle: Obstacle) -> Bool {
  graph = Graph(train)
  has_obstacle = match obstacle {
    :clear => graph.hurdles.count == 0
    :hurdle => graph.hurdles.count >= 1 and not graph.is_fortress()
    :fortress => graph.is_fortress()
  }

  train.size() == size and not train.is_sorted() and graph.minimum() == fewest and has_obstacle
}

fn scramble(
  size: PuzzleSize,
  fewest: Fewest,
  obstacle: Obstacle,
  edit rng: random.Rng,
) -> List<Carriage> {
  proved require is_in_row(size, fewest, obstacle)

  // An obstacle takes a random share of the spins, unless it leaves no room for a loose knot.
  pattern = match obstacle {
    :clear => knots.loose(fewest, edit rng)
    :hurdle => {
      var share = if fewest == size + 1 { fewest } else { rng.between(3, fewest) }

      // Hurdles alone can't take 4 spins: one stuck knot takes an odd number, and two take at
      // least 6. So the loose knot gets that spin.
      if share == 4 { share = 3 }
      with_loose_knot(hurdles(share, edit rng), fewest - share, edit rng)
    }
    :fortress => {
      share = if fewest == size - 1 { fewest } else { 2 * rng.between(8, fewest / 2) }
      with_loose_knot(fortress(share, edit rng), fewest - share, edit rng)
    }
  }

  knots.stretched(pattern, size, edit rng)
}

// Returns `spins - 1` carriages. A stuck knot takes an odd number of spins, so an even one needs
// two.
fn hurdles(spins: Int, edit rng: random.Rng) -> List<Carriage> {
  require spins == 3 or spins >= 5

  if spins % 2 == 1 { return knots.stuck(spins - 1, edit rng) }
  pair = stuck_knots(2, spins - 2, edit rng)
  joined(pair[0], pair[1], edit rng)
}

// Returns `spins + 1` carriages: three hurdles, each inside a stuck knot that protects it.
fn fortress(spins: Int, edit rng: random.Rng) -> List<Carriage> {
  require spins >= 16 and spins % 2 == 0

  six = stuck_knots(6, spins - 4, edit rng)
  var row = knots.nested(six[0], six[1], edit rng)
  for at in [2, 4] {
    row = knots.side_by_side(row, knots.nested(six[at], six[at + 1], edit rng))
  }

  row
}

// Shares an even number of carriages at random among stuck knots. Each gets at least one pair.
fn stuck_knots(count: Size, carriages: Size, edit rng: random.Rng) -> List<List<Carriage>> {
  spare_pairs = carriages / 2 - count
  var cuts: List<Int> = [0, spare_pairs]
  for _ in 1..count { cuts.push(rng.between(0, spare_pairs)) }
  cuts.sort()
  List.filled_by(count, at => knots.stuck(2 * (1 + cuts[at + 1] - cuts[at]), edit rng))
}

// Adds this many spins to the row's minimum, and leaves its hurdles as they are.
fn with_loose_knot(take row: List<Carriage>, spins: Size, edit rng: random.Rng) -> List<Carriage> {
  if spins == 0 { return row }
  knot = knots.loose(spins, edit rng)
  joined(row, knot, edit rng)
}

// Puts a row before, after or inside a knot.
fn joined(row: [Carriage], knot: [Carriage], edit rng: random.Rng) -> List<Carriage> {
  match rng.below(3) {
    0 => knots.side_by_side(row, knot)
    1 => knots.side_by_side(knot, row)
    else => knots.nested(knot, row, edit rng)
  }
}
