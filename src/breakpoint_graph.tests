import ./samples { nested_train, random_train, train_of }
import ./textbook

type ShortSize = Int where 1 <= it <= 30

test "each gap of a sorted train is a cycle of its own" {
  expect Graph(train_of([1, 2, 3])).cycle_count == 4
  expect Graph(train_of([1, -2, 3])).cycle_count == 3
  expect Graph(train_of([2, 1])).cycle_count == 1
}

test "the cycles are the textbook's" (seed: Int, size: ShortSize) {
  train = random_train(seed, size, 0.5)
  expect Graph(train).cycle_count == textbook.cycle_count(train.carriages)
}

fn hurdle_counts(train: Train) -> (Int, Int) {
  found = Graph(train).hurdles
  (found.size, found.count(hurdle => hurdle.is_super))
}

test "hurdles side by side, one inside another, and behind a component that protects them" {
  expect hurdle_counts(train_of([1, 2, 3])) == (0, 0)
  expect hurdle_counts(train_of([2, -1])) == (0, 0)
  expect hurdle_counts(train_of([2, 1])) == (1, 0)
  expect hurdle_counts(train_of([2, 1, 3, 5, 4])) == (2, 0)
  expect hurdle_counts(train_of([2, 4, 3, 5, 1])) == (2, 0)
  expect hurdle_counts(train_of([-4, -2, -3, -1])) == (1, 0)
  expect hurdle_counts(train_of([2, 4, 3, 5, 1, 6, 8, 7])) == (2, 2)
  expect hurdle_counts(train_of([2, 4, 3, 5, 1, 6, 8, 7, 9, 11, 10])) == (3, 1)
}

type BlockCount = Int where 0 <= it <= 12

test "the hurdles of a shuffled train are the textbook's" (seed: Int, size: ShortSize) {
  train = random_train(seed, size, 0.05)
  expect hurdle_counts(train) == textbook.hurdle_counts(train.carriages)
}

test "the hurdles of a nested train are the textbook's" (seed: Int, block_count: BlockCount) {
  train = nested_train(seed, block_count)
  expect hurdle_counts(train) == textbook.hurdle_counts(train.carriages)
}

test "Hannenhalli and Pevzner's cabbage becomes a turnip in three spins" {
  expect Graph(train_of([1, -5, 4, -3, 2])).minimum() == 3
}
