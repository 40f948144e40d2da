// Confirms by search that the smallest fortress really needs its extra spin.
//
// Its 17 carriages are too many to try every attempt. But a spin adds at most one cycle, and a
// sorted train has a cycle for each gap, so an attempt can be dropped once it has fewer spins left
// than cycles to add. That's all that this search knows: it has no idea of hurdles or fortresses.
import /src/solver
import /src/train { Train }

const size = 17
const gap_count = size + 1

type Row = [i8; size]

fn spun(row: Row, start: Int, end: Int) -> Row {
  var result = row
  for at in start..end { result[at] = -row[start + end - 1 - at] }
  result
}

// Carriage x has the ends 2x - 1 and 2x.
fn cycle_count(row: Row) -> Int {
  var across = [0; 2 * gap_count], previous = 0
  for carriage in row {
    x = Int(carriage)
    (left, right) = if x > 0 { (2 * x - 1, 2 * x) } else { (-2 * x, -2 * x - 1) }
    (across[previous], across[left]) = (left, previous)
    previous = right
  }

  (across[previous], across[2 * size + 1]) = (2 * size + 1, previous)

  var is_visited = [false; gap_count], count = 0
  for pair in 0..gap_count {
    count += Int(not is_visited[pair])
    var end = 2 * pair
    while not is_visited[end / 2] {
      is_visited[end / 2] = true
      end = across[end ^ 1]
    }
  }

  count
}

// `failed` has the most spins that each row has been tried with.
fn can_sort(row: Row, spins: Int, edit failed: Map<Row, Int>) -> Bool {
  cycles_to_add = gap_count - cycle_count(row)
  if cycles_to_add == 0 { return true }
  if cycles_to_add > spins { return false }
  if failed.get(row) is some(tried) and tried >= spins { return false }

  for start in 0..size {
    for end in start + 1..=size {
      if can_sort(spun(row, start, end), spins - 1, edit failed) { return true }
    }
  }

  failed[row] = spins
  false
}

fn main() {
  fortress: Row = [2, 4, 3, 5, 1, 6, 8, 10, 9, 11, 7, 12, 14, 16, 15, 17, 13]
  minimum = solver.minimum(Train(fortress.map(x => i32(x))))
  var failed = Map<Row, Int>()
  if can_sort(fortress, minimum - 1, edit failed) { panic("{minimum} spins isn't the fewest") }
  if not can_sort(fortress, minimum, edit failed) { panic("{minimum} spins aren't enough") }
}
