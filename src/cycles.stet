// Counts the cycles of a breakpoint graph by walking around each one.
import masks
import parallel
import ./arcs { arc_of }
import ./bits
import ./parts { PartCount }
import ./train { Train }

pub fn count(train: Train, part_count: PartCount) -> Int {
  word_count = arcs.count(train).ceil_div(64)
  counts = parallel.filled_by(part_count, part => {
    count_part(train, word_count * part / part_count, word_count * (part + 1) / part_count)
  })

  counts.sum()
}

// Counts the cycles whose lowest arc is in this range of 64-bit words.
simd fn count_part(train: Train, start: Size, end: Size) -> Int {
  var visited = List.filled(end - start, u64(0)), found = 0
  for at in 0..visited.size {
    base = 64 * (start + at)
    broken = arcs.kinds(train, start + at).broken

    // An arc that isn't broken is a cycle by itself.
    found += min(64, arcs.count(train) - base) - broken.count_ones()
    while broken & ~visited[at] != 0 {
      first = base + masks.first_set_bit(broken & ~visited[at])
      var heading = first, lowest = first
      loop {
        arc = arc_of(heading)
        lowest = min(lowest, arc)
        if edit visited.get((arc >> 6) - start) is some(word) { word |= bits.bit_of(arc) }
        heading = arcs.next(train, heading)
        if heading == first { break }
      }

      found += Int(lowest == first)
    }
  }

  found
}
