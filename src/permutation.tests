import ./samples { random_train }

type SizeUpTo1000 = Int where 1 <= it <= 1000

test "the inverse undoes the row, in any number of parts" (
  seed: Int,
  size: SizeUpTo1000,
  part_count: PartCount,
) {
  row = random_train(seed, size, 0.5).carriages
  keys = List.filled_by((2 * size + 3).round_up(16), at => i32(at - size - 1))
  var values = keys.map(key => ~i32(look_up(row, key)))
  look_up_complements(inverse(row, part_count), edit values)
  expect values == keys
}

test "the inverse has 0 for just the missing numbers" (
  small: List<i8>,
  stray: i32,
  part_count: PartCount,
) {
  row = small.map(value => i32(value)) + [stray]
  for at, key in inverse(row, part_count) {
    expect (key == 0) == row.all(value => Int(value).abs() != at + 1)
  }
}
