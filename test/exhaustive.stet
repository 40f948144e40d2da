// Compares minimums, solutions and hints with a breadth-first search of every train of 7 carriages.
import /src/solver
import /src/train { Train }

const size = 7
const train_count = 645_120  // This is 7! orders, times 2^7 facings.

type Row = [i32; size]

fn spun(row: Row, first: Int, last: Int) -> Row {
  var result = row
  for at in first..=last { result[at] = -row[first + last - at] }
  result
}

fn main() {
  sorted: Row = [1, 2, 3, 4, 5, 6, 7]
  var fewest = Map.of_pairs([(sorted, 0)]), frontier: List<Row> = [sorted], spins = 0
  while not frontier.is_empty() {
    var next = List<Row>()
    for row in frontier {
      train = Train(copy row[..])
      solution = solver.solve(train)
      if solver.minimum(train) != spins or solution.size != spins {
        panic("{train.carriages} takes {spins} spins")
      }

      var replayed = row
      for spin in solution { replayed = spun(replayed, spin.start, spin.end - 1) }
      if replayed != sorted { panic("the solution doesn't sort {train.carriages}") }

      // The search has already met every train that's closer to sorted.
      is_hint_right = match solver.hint(train) {
        some(hint) => hint.spins_left == spins - 1
          and fewest.get(spun(row, hint.spin.start, hint.spin.end - 1)) == spins - 1
        none => spins == 0
      }

      if not is_hint_right { panic("the hint for {train.carriages} is wrong") }

      for first in 0..size {
        for last in first..size {
          neighbor = spun(row, first, last)
          if fewest.has(neighbor) { continue }
          fewest[neighbor] = spins + 1
          next.push(neighbor)
        }
      }
    }

    frontier = next
    spins += 1
  }

  if fewest.size != train_count { panic("the search reached {fewest.size} trains") }
}
