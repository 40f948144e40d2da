import ./plain_graph { Graph, is_oriented }
import ./plain_solver
import ./samples { patchwork_train, random_train, train_of }

type SizeUpTo40 = Int where 1 <= it <= 40

fn oriented_points(graph: Graph) -> List<Int> {
  List
    .filled_by(2 * graph.gap_count(), point => point)
    .filter(point => is_oriented(point, graph.partner(point)))
}

fn oriented_after(train: Train, spin: Spin) -> Int {
  oriented_points(Graph(train.after([spin]))).size
}

test "the sweep finds a spin that's as good as trying each one does" (seed: Int, size: SizeUpTo40) {
  train = random_train(seed, size, 0.3)
  graph = Graph(train)
  most = oriented_points(graph).map(point => oriented_after(train, graph.spin_of(point))).max()
  expect best_spin(train, 1).map(spin => oriented_after(train, spin)) == most
}

test "a train that all faces forward has no oriented arc" {
  expect best_spin(train_of([3, 1, 2]), 1) is none
}

type PartsUpTo5 = Int where 1 <= it <= 5

test "a long train gets the plain sweep's spin, in any number of parts" (
  seed: Int,
  part_count: PartsUpTo5,
) {
  train = patchwork_train(seed, 2000)
  expect best_spin(train, part_count) == plain_solver.best_spin(Graph(train))
}
