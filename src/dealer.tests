import ./breakpoint_graph { Graph }

type PuzzleSizeUpTo30 = Int where 2 <= it <= 30

test "an easy puzzle takes one to three spins" (size: PuzzleSizeUpTo30, seed: Int) {
  expect 1 <= Graph(deal(size, :easy, seed)).minimum() <= 3
}

test "a hard puzzle has a hurdle" (size: PuzzleSizeUpTo30, seed: Int) {
  expect Graph(deal(size, :hard, seed)).hurdles.count >= 1
}

test "a medium puzzle can be any train but the sorted one" {
  dealt = Set.of(List.filled_by(2000, seed => deal(3, :medium, seed).carriages))
  expect dealt.size == 47 and not dealt.has([1, 2, 3])
}

test "a seed that a player wrote down keeps its puzzle" {
  expect deal(6, :easy, 1).carriages == [4, 3, -5, -2, -1, 6]
  expect deal(6, :medium, 1).carriages == [1, 4, 2, -6, -3, -5]
  expect deal(6, :hard, 1).carriages == [1, 4, 2, 6, 3, 5]
}
