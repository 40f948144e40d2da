// Exhaustive search, which knows only the rule of the game and calls nothing of the program's.

// Returns the row after each possible spin.
pub fn neighbors(row: [i32]) -> List<List<i32>> {
  var rows = List<List<i32>>()
  for first in 0..row.size {
    for last in first..row.size {
      rows.push(List.filled_by(row.size, at => {
        if first <= at <= last { -row[first + last - at] } else { row[at] }
      }))
    }
  }

  rows
}

// Returns every train of this size, with the fewest spins that sort it. A spin undoes itself, so
// the search can go outward from the sorted train.
pub fn fewest_spins(size: Size) -> Map<List<i32>, Int> {
  sorted = List.filled_by(size, at => i32(at + 1))
  var found = Map.of_pairs([(sorted, 0)]), frontier: List<List<i32>> = [sorted], spins = 0
  while not frontier.is_empty() {
    spins += 1
    var next = List<List<i32>>()
    for row in frontier.flat_map(row => neighbors(row)) {
      if found.has(row) { continue }
      found[row] = spins
      next.push(row)
    }

    frontier = next
  }

  found
}
