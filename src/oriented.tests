import ./plain_graph { Graph }
import ./samples { random_train, train_of }

type ShortSize = Int where 1 <= it <= 40

fn oriented_points(graph: Graph) -> List<Int> {
  List
    .filled_by(2 * graph.gap_count(), point => point)
    .filter(point => is_oriented(point, graph.partner(point)))
}

fn oriented_after(train: Train, spin: Spin) -> Int {
  oriented_points(Graph(train.after([spin]))).size
}

test "the sweep finds a spin that's as good as trying each one does" (seed: Int, size: ShortSize) {
  train = random_train(seed, size, 0.3)
  graph = Graph(train)
  most = oriented_points(graph).map(point => oriented_after(train, graph.spin_of(point))).max()
  expect best_spin(train).map(spin => oriented_after(train, spin)) == most
}

test "a train that all faces forward has no oriented arc" {
  expect best_spin(train_of([3, 1, 2])) is none
}

test "prefix sums agree with a plain list" (additions: List<(u8, i8)>, index: u8) {
  var sums = PrefixSums(256), plain = List.filled(256, 0)
  for (at, amount) in additions {
    sums.add(at, amount)
    plain[at] += amount
  }

  expect sums.sum_below(index) == plain[..index].sum()
}
