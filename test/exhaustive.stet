// Compares the solver with a breadth-first search of every train of 7 carriages.
import /src/solver
import /src/train { Train }

const size = 7
const train_count = 645_120  // This is 7! orders, times 2^7 facings.

type Row = [i32; size]

fn spun(row: Row, first: Int, last: Int) -> Row {
  var result = row
  for at in first..=last { result[at] = -row[first + last - at] }
  result
}

fn main() {
  sorted: Row = [1, 2, 3, 4, 5, 6, 7]
  var seen = Set.of([sorted]), frontier: List<Row> = [sorted], spins = 0
  while not frontier.is_empty() {
    var next = List<Row>()
    for row in frontier {
      train = Train(copy row[..])
      solution = solver.solve(train)
      if solver.minimum(train) != spins or solution.size != spins {
        panic("{train.carriages} takes {spins} spins")
      }

      var replayed = row
      for spin in solution { replayed = spun(replayed, spin.start, spin.end - 1) }
      if replayed != sorted { panic("the solution doesn't sort {train.carriages}") }

      for first in 0..size {
        for last in first..size {
          neighbor = spun(row, first, last)
          if seen.add(neighbor) { next.push(neighbor) }
        }
      }
    }

    frontier = next
    spins += 1
  }

  if seen.size != train_count { panic("the search reached {seen.size} trains") }
}
