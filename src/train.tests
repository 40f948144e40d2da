import ./samples { random_train }

test "a spin reverses the order and the facing of its stretch" {
  var train = Train([3, -1, 4, 2])
  train.spin(Spin { start: 1, end: 4 })
  expect train.carriages == [3, -2, -4, 1]
  train.spin(Spin { start: 0, end: 1 })
  expect train.carriages == [-3, -2, -4, 1]
}

test "spins are replayed in order" {
  spins = [Spin { start: 0, end: 2 }, Spin { start: 1, end: 3 }]
  expect Train([1, 2, 3]).after(spins).carriages == [-2, -3, 1]
}

test "a sorted train is in order and faces forward" {
  expect Train([1, 2, 3]).is_sorted()
  expect not Train([1, -2, 3]).is_sorted()
  expect not Train([1, 3, 2]).is_sorted()
  expect not Train([-3, -2, -1]).is_sorted()
}

test "a missing or repeated carriage is refused by its number" {
  expect Train([]) fails :empty
  expect Train([1, 2, 2]) fails :repeated(2)
  expect Train([-1, 2, 1]) fails :repeated(1)
  expect Train([1, 4, -2]) fails :missing(3)
  expect Train([0, 1]) fails :missing(2)
  expect Train([-2_147_483_648]) fails :missing(1)
}

test "of all short rows, just the complete ones are accepted" {
  size = each(1..=4)
  numbers = List.filled_by(size, at => at + 1)
  for code in 0..Int(11).pow(size) {
    row = List.filled_by(size, at => Carriage(code / Int(11).pow(at) % 11 - 5))
    is_accepted = (Train(row).carriages == row) catch _ { false }
    expect is_accepted == (row.map(carriage => Int(carriage).abs()).sorted() == numbers)
  }
}

// The first carriage that's out of range or seen again decides what the refusal says.
fn plain_fault(row: [Carriage]) -> Refusal? {
  numbers = row.map(carriage => Int(carriage).abs())
  for at, number in numbers {
    if not (1 <= number <= row.size) {
      return :missing(try List.filled_by(row.size, k => k + 1).first_where(k => not numbers.has(k)))
    }

    if numbers[..at].has(number) { return :repeated(number) }
  }

  none
}

test "a damaged train is refused for its first fault" (
  seed: Int,
  cut: u8,
  changes: List<(u8, i8)>,
) {
  var row = random_train(seed, 100, 0.5).carriages
  row.truncate(100 - cut % 4)
  for (at, carriage) in changes { row[at % row.size] = carriage }
  fault: Refusal? = {
    _ = Train(row)
    none
  } catch reason {
    reason
  }

  expect fault == plain_fault(row)
}

test "a spin keeps the places up to date" (seed: Int, one: u8, other: u8) {
  var train = random_train(seed, 256, 0.5)
  train.spin(Spin { start: min(one, other), end: Int(max(one, other)) + 1 })
  expect train == Train(train.carriages)
}
