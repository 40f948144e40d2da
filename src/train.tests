test "a spin reverses the order and the facing of its stretch" {
  var train = Train([3, -1, 4, 2])
  train.spin(Spin { start: 1, end: 4 })
  expect train.carriages == [3, -2, -4, 1]
  train.spin(Spin { start: 0, end: 1 })
  expect train.carriages == [-3, -2, -4, 1]
}

test "spins are replayed in order" {
  spins = [Spin { start: 0, end: 2 }, Spin { start: 1, end: 3 }]
  expect Train([1, 2, 3]).after(spins).carriages == [-2, -3, 1]
}

test "a sorted train is in order and faces forward" {
  expect Train([1, 2, 3]).is_sorted()
  expect not Train([1, -2, 3]).is_sorted()
  expect not Train([1, 3, 2]).is_sorted()
  expect not Train([-3, -2, -1]).is_sorted()
}

test "a missing or repeated carriage is refused by its number" {
  expect Train([]) fails :empty
  expect Train([1, 2, 2]) fails :repeated(2)
  expect Train([-1, 2, 1]) fails :repeated(1)
  expect Train([1, 4, -2]) fails :missing(3)
  expect Train([0, 1]) fails :missing(2)
  expect Train([-2_147_483_648]) fails :missing(1)
}
