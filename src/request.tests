import ./samples
import ./search
import ./solver

fn size_for(fewest: Fewest?, obstacle: Obstacle?) -> Int { Request(none, fewest, obstacle).size }

test "without a size, a request gets the smallest from 7 up that can meet it" {
  expect size_for(4, none) == 7
  expect size_for(10, none) == 9
  expect size_for(10, :clear) == 10
  expect size_for(none, :hurdle) == 7
  expect size_for(none, :fortress) == 17
  expect size_for(17, :fortress) == 19
  expect size_for(1_000_000_001, none) == 1_000_000_000
  expect size_for(999_999_998, :fortress) == 999_999_999
}

test "some requests fit no size" {
  expect size_for(2, :hurdle) fails :at_any_size(SpinRange { low: 3, high: 1_000_000_001 })
  expect size_for(1_000_000_001, :clear) fails :at_any_size(SpinRange {
    low: 1,
    high: 1_000_000_000,
  })

  expect size_for(each(15, 999_999_999), :fortress) fails :at_any_size(SpinRange {
    low: 16,
    high: 999_999_998,
  })
}

fn is_accepted(size: PuzzleSize, fewest: Fewest?, obstacle: Obstacle?) -> Bool {
  _ = Request(size, fewest, obstacle) catch _ { return false }
  true
}

test "a request is accepted exactly when exhaustive search finds such a train" {
  size = each(2..=5)
  found =
    Set.of(search.fewest_spins(size).map((row, spins) => (spins, samples.textbook_obstacle(row))))
  for fewest in 1..=size + 3 {
    expect is_accepted(size, fewest, none) == found.any(kind => kind.0 == fewest)
    for obstacle in Obstacle.all {
      expect is_accepted(size, fewest, obstacle) == found.has((fewest, obstacle))
    }
  }
}

test "every handmade fortress and near miss can be asked for" {
  for sample in samples.handmade() {
    obstacle: Obstacle = if sample.is_fortress { :fortress } else { :hurdle }
    expect is_accepted(sample.train.size(), sample.minimum, obstacle)
  }
}

test "however components are nested, a train like that can be asked for" {
  var fortresses = 0
  for seed in 0..10_000 {
    train = samples.nested_train(seed, 6 + seed % 3)
    obstacle = samples.textbook_obstacle(train.carriages)
    expect is_accepted(train.size(), solver.minimum(train), obstacle)
    fortresses += Int(obstacle == :fortress)
  }

  expect fortresses > 0
}
