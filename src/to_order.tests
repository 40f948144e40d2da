import ./samples { smallest_fortress, textbook_obstacle, train_of }
import ./search
import ./solver
import ./textbook

// Returns every request of this size that can be met, with either option or both.
fn requests(size: PuzzleSize) -> List<Request> {
  obstacles: List<Obstacle?> = [none, :clear, :hurdle, :fortress]
  var found = List<Request>()
  for obstacle in obstacles {
    for spins in 0..=size + 1 {
      request = Request(size, Fewest.of(spins), obstacle) catch _ { continue }
      found.push(request)
    }
  }

  found
}

test "a short puzzle takes the spins that were asked for, by exhaustive search" {
  size = each(2..=5)
  fewest = search.fewest_spins(size)
  for request in requests(size).filter(request => request.fewest is not none) {
    for seed in 0..50 {
      expect fewest.get(deal(request, seed).carriages) == request.fewest
    }
  }
}

test "every request is met, by the textbook's definitions" {
  size = each(2..=36)
  for request in requests(size) {
    for seed in 0..5 {
      row = deal(request, 5 * size + seed).carriages
      obstacle = textbook_obstacle(row)
      extra = textbook.hurdle_counts(row).0 + Int(obstacle == :fortress)
      expect row.size == size
      if request.obstacle is some(asked) { expect obstacle == asked }
      if request.fewest is some(asked) {
        expect size + 1 - textbook.cycle_count(row) + extra == asked
      }
    }
  }
}

type PuzzleSizeUpTo400 = Int where 2 <= it <= 400

test "any seed deals a puzzle that's solved in the spins that were asked for" (
  size: PuzzleSizeUpTo400,
  choice: u16,
  seed: Int,
) {
  choices = requests(size).filter(request => request.fewest is not none)
  request = choices[choice % choices.size]
  expect request.fewest == solver.solve(deal(request, seed)).size
}

test "100 seeds deal at least 75 puzzles of 30 carriages, with disorder anywhere" {
  for request in requests(30) {
    rows = List.filled_by(100, at => deal(request, at + 1).carriages)
    expect Set.of(rows).size >= 75
    for at in 0..30 { expect rows.any(row => row[at] != at + 1) }
  }
}

test "a seed that a player wrote down keeps its puzzle" {
  expect deal(Request(none, 4, none), 1).carriages == [1, -6, -4, -3, -5, -2, 7]
  expect deal(Request(none, none, :hurdle), 1).carriages == [3, 1, 4, 2, 5, -7, 6]
  expect deal(Request(none, 17, :fortress), 1).carriages
    == [-1, 2, 4, 6, 5, 7, 3, 8, 13, 9, 11, 10, 12, 14, 16, 18, 17, 19, 15]
}

test "the last check lets no near miss through" {
  (hurdle, walled) = (train_of([2, 1]), train_of(smallest_fortress))
  expect not is_exactly(hurdle, 3, 3, :hurdle)
  expect not is_exactly(hurdle, 2, each(2, 4), :hurdle)
  for obstacle in Obstacle.all {
    expect is_exactly(train_of([-2, 1]), 2, 2, obstacle) == (obstacle == :clear)
    expect is_exactly(hurdle, 2, 3, obstacle) == (obstacle == :hurdle)
    expect is_exactly(walled, 17, 16, obstacle) == (obstacle == :fortress)
  }
}
