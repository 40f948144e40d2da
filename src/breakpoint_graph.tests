import ./plain_graph
import ./samples { handmade, nested_train, patchwork_train, random_train, train_of }
import ./search
import ./textbook

type SizeUpTo30 = Int where 1 <= it <= 30

test "each gap of a sorted train is a cycle of its own" {
  expect Graph(train_of([1, 2, 3])).cycle_count == 4
  expect Graph(train_of([1, -2, 3])).cycle_count == 3
  expect Graph(train_of([2, 1])).cycle_count == 1
}

test "the cycles are the textbook's" (seed: Int, size: SizeUpTo30) {
  train = random_train(seed, size, 0.5)
  expect Graph(train).cycle_count == textbook.cycle_count(train.carriages)
}

fn hurdle_counts(train: Train) -> (Int, Int) {
  found = Graph(train).hurdles
  (found.count, found.supers.words.sum(word => word.count_ones()))
}

test "hurdles side by side, one inside another, and behind a component that protects them" {
  expect hurdle_counts(train_of([1, 2, 3])) == (0, 0)
  expect hurdle_counts(train_of([2, -1])) == (0, 0)
  expect hurdle_counts(train_of([2, 1])) == (1, 0)
  expect hurdle_counts(train_of([2, 1, 3, 5, 4])) == (2, 0)
  expect hurdle_counts(train_of([2, 4, 3, 5, 1])) == (2, 0)
  expect hurdle_counts(train_of([-4, -2, -3, -1])) == (1, 0)
  expect hurdle_counts(train_of([2, 4, 3, 5, 1, 6, 8, 7])) == (2, 2)
  expect hurdle_counts(train_of([2, 4, 3, 5, 1, 6, 8, 7, 9, 11, 10])) == (3, 1)
}

type BlocksUpTo12 = Int where 0 <= it <= 12

test "the hurdles of a shuffled train are the textbook's" (seed: Int, size: SizeUpTo30) {
  train = random_train(seed, size, 0.05)
  expect hurdle_counts(train) == textbook.hurdle_counts(train.carriages)
}

test "the hurdles of a nested train are the textbook's" (seed: Int, block_count: BlocksUpTo12) {
  train = nested_train(seed, block_count)
  expect hurdle_counts(train) == textbook.hurdle_counts(train.carriages)
}

test "Hannenhalli and Pevzner's cabbage becomes a turnip in three spins" {
  expect Graph(train_of([1, -5, 4, -3, 2])).minimum() == 3
}

test "the minimum agrees with exhaustive search on every train of up to 6 carriages" {
  (size, train_count) = each((1, 2), (2, 8), (3, 48), (4, 384), (5, 3840), (6, 46_080))
  fewest = search.fewest_spins(size)
  expect fewest.size == train_count
  for row, spins in fewest { expect Graph(train_of(row)).minimum() == spins }
}

test "handmade fortresses cost one more spin, and near misses don't" {
  for example in handmade() {
    graph = Graph(example.train)
    expect graph.is_fortress() == example.is_fortress
    expect graph.minimum() == example.minimum
  }
}

// A count that's 0 only for the sorted train, and has this property on every train, is the true
// minimum. That can be tried on trains that are too long to search.
fn is_one_more_than_best_neighbor(train: Train) -> Bool {
  minimum = Graph(train).minimum()
  if train.is_sorted() { return minimum == 0 }
  search.neighbors(train.carriages).map(row => Graph(train_of(row)).minimum()).min() == minimum - 1
}

test "the best spin of a handmade train lowers its minimum by exactly one" {
  for example in handmade() { expect is_one_more_than_best_neighbor(example.train) }
}

test "the best spin of a nested train lowers its minimum by exactly one" (
  seed: Int,
  block_count: BlocksUpTo12,
) {
  expect is_one_more_than_best_neighbor(nested_train(seed, block_count))
}

fn Graph.is_plain_graph_of(self, train: Train) -> Bool {
  plain = plain_graph.Graph(train)
  @cycle_count == plain.cycle_count
    and plain.hurdles == List.filled_by(@hurdles.count, index => {
      gap = @hurdles.gap(index)
      plain_graph.Hurdle { gap, is_super: @hurdles.supers.has(gap) }
    })
}

test "each hurdle and superhurdle is where the plain graph has it" {
  for example in handmade() { expect Graph(example.train).is_plain_graph_of(example.train) }
  for seed in 0..3000 {
    for train in [nested_train(seed, seed % 12), random_train(seed, 1 + seed % 12, 0.05)] {
      expect Graph(train).is_plain_graph_of(train)
    }
  }
}

type PartsUpTo4 = Int where 1 <= it <= 4

test "a long train has the plain graph, in any number of parts" (
  seed: Int,
  part_count: PartsUpTo4,
) {
  set_time_limit(120s)
  train = patchwork_train(seed, 3000)
  expect Graph.in_parts(train, part_count).is_plain_graph_of(train)
}

test "a graph keeps up with any spins" (seed: Int, picks: [(u16, u16); 3]) {
  set_time_limit(120s)
  var train = patchwork_train(seed, 1500), graph = Graph(train)
  for (one, other) in picks {
    start = Int(one) % train.size()
    graph =
      graph.after(edit train, Spin { start, end: start + 1 + Int(other) % (train.size() - start) })
    expect graph.is_plain_graph_of(train)
  }
}
