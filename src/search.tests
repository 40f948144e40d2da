// Exhaustive search, which knows only the rule of the game and calls nothing of the program's.

// Returns the first and last index of each possible spin.
fn stretches(size: Size) -> List<(Int, Int)> {
  var all = List<(Int, Int)>()
  for first in 0..size {
    for last in first..size { all.push((first, last)) }
  }

  all
}

// Returns the row after each possible spin.
pub fn neighbors(row: [i32]) -> List<List<i32>> {
  stretches(row.size).map(((first, last)) => List.filled_by(row.size, at => {
    if first <= at <= last { -row[first + last - at] } else { row[at] }
  }))
}

// Returns what a player types to reach each of a row's neighbors.
pub fn spin_names(size: Size) -> List<Text> {
  stretches(size).map(((first, last)) => {
    if first == last { "{first + 1}" } else { "{first + 1}-{last + 1}" }
  })
}

// Returns every train of this size, with the fewest spins that sort it. A spin undoes itself, so
// the search can go outward from the sorted train.
pub fn fewest_spins(size: Size) -> Map<List<i32>, Int> {
  sorted = List.filled_by(size, at => i32(at + 1))
  var found = Map.of_pairs([(sorted, 0)]), frontier: List<List<i32>> = [sorted], spins = 0
  while not frontier.is_empty() {
    spins += 1
    var next = List<List<i32>>()
    for row in frontier.flat_map(row => neighbors(row)) {
      if found.has(row) { continue }
      found[row] = spins
      next.push(row)
    }

    frontier = next
  }

  found
}
