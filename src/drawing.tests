import ./samples { random_train, train_of }

test "carriages point the way they face, and the turntable is under the spin" {
  expect draw(train_of([3, -1, 2]), Spin { start: 1, end: 3 }).lines() == [
    ` ___   ___   ___`,
    `| 3 >-< 1 |-| 2 >`,
    `_o_o___o_o___o_o_`,
    `      \=========/`,
    ` (1)   (2)   (3)`,
  ]
}

test "a long train wraps, and so does its turntable" {
  train = train_of([1, 2, 3, 4, 5, 6, 7, 8, 9, 10, -13, 12, -11])
  expect draw(train, Spin { start: 10, end: 12 }).lines()[3..] == [
    `                                                                      \======`,
    `  (1)    (2)    (3)    (4)    (5)    (6)    (7)    (8)    (9)   (10)   (11)`,
    "",
    ` ____   ____`,
    `| 12 >-< 11 |`,
    `_o__o___o__o_`,
    `=====/`,
    ` (12)   (13)`,
  ]
}

test "a drawing fits 80 columns and has every carriage" {
  size = each(1, 9, 10, 99, 100, 1000)
  picture = draw(random_train(1, size, 0.5), Spin { start: 0, end: size })
  expect picture.lines().all(line => line.size <= 80)
  expect picture.count("<") + picture.count(">") == size
}
