import ./samples { random_train }

test "nearly all of a shuffled train's arcs are in its tangle" {
  train = random_train(each(1..=3), 30_000, each(0.0, 0.5))
  tangle = LongCycles(train, Landmarks(train, each(1, 4))).tangle else panic("there's no tangle")
  expect tangle.words.sum(word => word.count_ones()) > 28_000
}
