// Draws a train from the side. Each carriage points the way it faces, and has its place below it.
//
//      ___   ___   ___
//     | 3 >-< 1 |-| 2 >
//     _o_o___o_o___o_o_
//           \=========/
//      (1)   (2)   (3)
import ./train { Spin, Train }

const page_width = 80

// A drawing takes many times the memory of its train, so a longer one is never held whole.
const max_held = 1000

// Draws the train in as many rows as it takes, with a turntable under the spin if there is one.
// Each row is passed on as soon as it's drawn.
pub fn draw_in_rows<E>(train: Train, spin: Spin?, add: fn(Str) fails E) {
  digits = "{train.size()}".size
  per_row = page_width / (digits + 5)
  for start in 0..train.size() by per_row {
    if start > 0 { add("\n") }
    add(draw_row(train, start, min(start + per_row, train.size()), digits, spin))
  }
}

pub fn draw(train: Train, spin: Spin? = none) -> Text {
  proved require train.size() <= max_held

  var picture = ""
  draw_in_rows(train, spin, row => picture.add(row))
  picture
}

fn draw_row(train: Train, start: Int, end: Int, digits: Int, spin: Spin?) -> Text {
  var roofs = "", bodies = "", rails = "", turntable = "", places = ""
  for at in start..end {
    carriage = train.carriages[at]
    number = "{carriage.abs()}".pad_start(digits)
    roofs.add(" {"_".repeat(digits + 2)}  ")
    bodies.add(if carriage > 0 { "| {number} >" } else { "< {number} |" })
    rails.add("_o{"_".repeat(digits)}o_")
    turntable.add(turntable_under(at, digits, spin))
    places.add("({at + 1})".pad_start(digits + 3) + "  ")

    if at + 1 < train.size() {
      bodies.push('-')
      rails.push('_')
    }
  }

  lines = [roofs, bodies, rails, turntable, places].filter(line => not line.is_blank())
  lines.map(line => "{line.trim_end()}\n").join("")
}

// Returns what's below one carriage and the coupling after it.
fn turntable_under(at: Int, digits: Int, spin: Spin?) -> Text {
  if spin is some(stretch) and stretch.start <= at < stretch.end {
    left = if at == stretch.start { "\\" } else { "=" }
    right = if at + 1 == stretch.end { "/ " } else { "==" }
    left + "=".repeat(digits + 2) + right
  } else {
    " ".repeat(digits + 5)
  }
}
