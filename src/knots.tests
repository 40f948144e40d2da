import ./samples { nested_train, random_train, train_of }
import ./solver { minimum }
import ./textbook { cycle_count, hurdle_counts }

type CountUpTo12 = Int where 1 <= it <= 12

test "a loose knot is one cycle with no hurdle" (size: CountUpTo12, seed: Int) {
  var rng = random.new(seed)
  row = loose(size, edit rng)
  expect row.size == size and cycle_count(row) == 1 and hurdle_counts(row) == (0, 0)
}

test "a stuck knot is one cycle that's a hurdle" (pairs: CountUpTo12, seed: Int) {
  var rng = random.new(seed)
  row = stuck(2 * pairs, edit rng)
  expect row.size == 2 * pairs and cycle_count(row) == 1 and hurdle_counts(row) == (1, 0)
}

test "rows that are put together keep their cycles" (
  size: CountUpTo12,
  blocks: CountUpTo12,
  seed: Int,
) {
  var rng = random.new(seed)
  (one, other) = (random_train(seed, size, 0.5).carriages, nested_train(seed, blocks).carriages)
  for row in [side_by_side(one, other), nested(one, other, edit rng)] {
    expect train_of(row).size() == one.size + other.size + 1
    expect cycle_count(row) == cycle_count(one) + cycle_count(other)
  }
}

test "a row is turned around inside a carriage that faces backward" {
  var rng = random.new(1)
  expect nested([1], [2, -1], edit rng) == [1, 3, -2, 4]
  expect nested([-1], [2, -1], edit rng) == [-4, 2, -3, -1]
}

test "stretching keeps the minimum and the hurdles" (blocks: CountUpTo12, extra: u8, seed: Int) {
  var rng = random.new(seed)
  train = nested_train(seed, blocks)
  row = stretched(train.carriages, train.size() + extra, edit rng)
  expect row.size == train.size() + extra
  expect minimum(train_of(row)) == minimum(train)
  expect hurdle_counts(row) == hurdle_counts(train.carriages)
}

test "one backward carriage can be stretched into any spin" {
  var rng = random.new(1)
  expect Set.of(List.filled_by(1000, _ => stretched([-1], 7, edit rng))).size == 28
}
