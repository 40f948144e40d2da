// Rows of carriages whose minimum is known from how they're made, and ways to put them together.
//
// A knot is a row whose gaps all lie in one cycle, so it's one component. A stuck knot has every
// carriage facing forward, and a loose one doesn't. Everything here takes linear time.
import random
import ./train { Carriage }

// It has no hurdle, and takes one spin for each carriage.
pub fn loose(size: Size, edit rng: random.Rng) -> List<Carriage> {
  require size >= 1

  loop {
    row = knot(size, can_face_backward: true, edit rng)
    if row.any(carriage => carriage < 0) { return row }
  }
}

// By itself it's a hurdle, and takes one spin for each gap.
pub fn stuck(size: Size, edit rng: random.Rng) -> List<Carriage> {
  require size >= 2 and size % 2 == 0

  knot(size, can_face_backward: false, edit rng)
}

// Shuffles from the front, but passes over the one choice at each gap that would close a cycle.
// The last carriage can avoid that by turning around. If it mustn't, the size has to be even: then
// the number of cycles is odd, so the last two gaps can't close one each.
fn knot(size: Size, can_face_backward: Bool, edit rng: random.Rng) -> List<Carriage> {
  var row = List.filled_by(size, at => Carriage(at + 1))

  // Carriage x has the ends 2x - 1 and 2x. Each end that isn't coupled yet is the start of an
  // unfinished cycle, and this says where that leads. At first it's just an arc, from 2x to 2x + 1.
  var leads_to = List.filled_by(2 * size + 2, end => i32(end ^ 1))
  var open_end = 0, placed = 0
  while placed < size {
    at = rng.between(placed, size - 1)
    carriage = if can_face_backward and rng.below(2) == 1 { -row[at] } else { row[at] }
    if left_end(carriage) == leads_to[open_end] { continue }

    (one, other) = (leads_to[open_end], leads_to[left_end(carriage)])
    (leads_to[one], leads_to[other]) = (other, one)
    open_end = left_end(-carriage)
    row[at] = row[placed]
    row[placed] = carriage
    placed += 1
  }

  row
}

fn left_end(carriage: Int) -> Int {
  if carriage > 0 { 2 * carriage - 1 } else { -2 * carriage }
}

// Adds one carriage between the two, which keeps their components apart.
pub fn side_by_side(take first: List<Carriage>, second: [Carriage]) -> List<Carriage> {
  between = Carriage(first.size + 1)
  first.push(between)
  for carriage in second { first.push(renumbered(carriage, between)) }
  first
}

// Splits a random carriage of `outer` in two, and puts `inner` between the halves. Both keep their
// cycles, and a component that was stuck still is.
pub fn nested(outer: [Carriage], inner: [Carriage], edit rng: random.Rng) -> List<Carriage> {
  host = Carriage(rng.between(1, outer.size))
  added = Carriage(inner.size + 1)
  var row = List<Carriage>()
  row.reserve(outer.size + added)
  for carriage in outer {
    if carriage == host {
      row.push(host)
      for guest in inner { row.push(renumbered(guest, host)) }
      row.push(host + added)
    } else if carriage == -host {
      row.push(-(host + added))
      for guest in reverse inner { row.push(-renumbered(guest, host)) }
      row.push(-host)
    } else {
      row.push(if carriage.abs() > host { renumbered(carriage, added) } else { carriage })
    }
  }

  row
}

fn renumbered(carriage: Carriage, added: Carriage) -> Carriage {
  if carriage > 0 { carriage + added } else { carriage - added }
}

// Lengthens a row without changing its minimum or its hurdles. It cuts a sorted train at random
// gaps, and moves each stretch between two cuts as if it were one carriage of `pattern`.
pub fn stretched(pattern: [Carriage], size: Size, edit rng: random.Rng) -> List<Carriage> {
  require pattern.size <= size

  var cuts = List<Carriage>()
  cuts.reserve(pattern.size + 1)
  for gap in 0..=size {
    if rng.below(size + 1 - gap) < pattern.size + 1 - cuts.size { cuts.push(Carriage(gap)) }
  }

  var row = List.filled_by(size, at => Carriage(at + 1)), place = Int(cuts[0])
  for carriage in pattern {
    (start, end) = (cuts[carriage.abs() - 1], cuts[carriage.abs()])
    first = if carriage > 0 { start + 1 } else { -end }
    for step in 0..end - start { row[place + step] = first + step }
    place += end - start
  }

  row
}
