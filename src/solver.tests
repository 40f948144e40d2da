import ./plain_solver
import ./samples { handmade, nested_train, patchwork_train, random_train, train_of }
import ./search

type SizeUpTo60 = Int where 1 <= it <= 60
type BlocksUpTo30 = Int where 0 <= it <= 30

// It has to be by the plain solver's spins, too.
fn sorts_in(train: Train, spin_count: Int) -> Bool {
  spins = solve(train)
  spins.size == spin_count and train.after(spins).is_sorted() and spins == plain_solver.solve(train)
}

test "every train of up to 5 carriages is solved as briefly as exhaustive search can" {
  for row, spins in search.fewest_spins(each(1..=5)) { expect sorts_in(train_of(row), spins) }
}

test "every hint for up to 5 carriages leads one spin closer, by exhaustive search" {
  fewest = search.fewest_spins(each(1..=5))
  for row, spins in fewest {
    train = train_of(row)
    match hint(train) {
      some(found) => expect fewest.get(train.after([found.spin]).carriages) == spins - 1
      none => expect spins == 0
    }
  }
}

test "up to 5 carriages, the hint is the first easy turn that exhaustive search allows" {
  fewest = search.fewest_spins(each(1..=5))
  for row, spins in fewest {
    train = train_of(row)
    var expected = solve(train).first()
    for at, carriage in reverse row {
      turned = row.map(other => if other == carriage { -other } else { other })
      if carriage == -(at + 1) and fewest[turned] < spins {
        expected = Spin { start: at, end: at + 1 }
      }
    }

    expect hint(train)?.spin == expected
  }
}

test "an easy turn that would waste a spin is passed over" {
  // Turning the 2 would join two cycles, and turning the 1 would make a hurdle.
  expect hint(train_of([-3, -2, -1])) == Hint { spin: Spin { start: 0, end: 3 }, spins_left: 0 }
  expect hint(train_of([-1, 3, 2])) == Hint { spin: Spin { start: 0, end: 2 }, spins_left: 2 }

  // The 3 would waste one, but the 4 doesn't.
  expect hint(train_of([2, 1, -3, -4])) == Hint { spin: Spin { start: 3, end: 4 }, spins_left: 3 }
}

test "a fortress or near miss with one carriage turned gets the plain solver's hint" {
  for example in handmade() {
    for at in 0..example.train.size() {
      train = example.train.after([Spin { start: at, end: at + 1 }])
      expect hint(train)?.spin == plain_solver.hint(train)
    }
  }
}

test "a nested train with some carriages turned gets the plain solver's hint" (
  seed: Int,
  turned: List<u8>,
) {
  for block_count in 0..10 {
    var train = nested_train(seed, block_count)
    for choice in turned {
      at = Int(choice) % train.size()
      train.spin(Spin { start: at, end: at + 1 })
    }

    expect hint(train)?.spin == plain_solver.hint(train)
  }
}

test "handmade fortresses and near misses are solved in the spins worked out by hand" {
  for example in handmade() { expect sorts_in(example.train, example.minimum) }
}

test "a shuffled train is solved" (seed: Int, size: SizeUpTo60, mostly_forward: Bool) {
  train = random_train(seed, size, if mostly_forward { 0.05 } else { 0.5 })
  expect sorts_in(train, minimum(train))
}

test "a nested train is solved" (seed: Int, block_count: BlocksUpTo30) {
  train = nested_train(seed, block_count)
  expect sorts_in(train, minimum(train))
}

test "nested trains include fortresses, which are solved too" {
  trains = List.filled_by(3000, seed => nested_train(seed, 6 + seed % 8))
  fortresses = trains.filter(train => Graph(train).is_fortress())
  expect fortresses.size >= 20
  for train in fortresses { expect sorts_in(train, minimum(train)) }
}

test "a long train gets the plain solver's hint" (seed: Int) {
  train = patchwork_train(seed, 2000)
  expect hint(train)?.spin == plain_solver.hint(train)
}

test "a longer train is solved" (seed: Int) {
  train = patchwork_train(seed, 200)
  expect sorts_in(train, minimum(train))
}

test "a long row of towers is solved" {
  train = samples.side_by_side(List.filled(each(9..=14), samples.tower))
  expect sorts_in(train, minimum(train))
}

// Nothing is carried over from one hint to the next, as it is within a solution.
fn hints_sort_in(take train: Train, spin_count: Int) -> Bool {
  for left in reverse 0..spin_count {
    found = hint(train) else return false
    if found.spins_left != left { return false }
    train = train.after([found.spin])
  }

  hint(train) is none
}

test "hints alone sort handmade fortresses and near misses in the spins worked out by hand" {
  for example in handmade() { expect hints_sort_in(example.train, example.minimum) }
}

test "hints alone sort a nested train in its minimum" (seed: Int, block_count: BlocksUpTo30) {
  train = nested_train(seed, block_count)
  expect hints_sort_in(train, minimum(train))
}
