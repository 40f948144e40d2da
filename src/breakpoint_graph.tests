import ./samples { random_train, train_of }
import ./textbook

type ShortSize = Int where 1 <= it <= 30

test "each gap of a sorted train is a cycle of its own" {
  expect Graph(train_of([1, 2, 3])).cycle_count == 4
  expect Graph(train_of([1, -2, 3])).cycle_count == 3
  expect Graph(train_of([2, 1])).cycle_count == 1
}

test "the cycles are the textbook's" (seed: Int, size: ShortSize) {
  train = random_train(seed, size, 0.5)
  expect Graph(train).cycle_count == textbook.cycle_count(train.carriages)
}
