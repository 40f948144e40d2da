// Counts a breakpoint graph's short cycles, by walking around each one.
import parallel
import ./arcs { arc_of }
import ./bits { Bits }
import ./train { Train }

// Leaves out the cycles whose arcs are `counted` already.
pub fn count(train: Train, counted: Bits, part_count: Size) -> Int {
  word_count = arcs.count(train).ceil_div(64)
  counts = parallel.filled_by(part_count, part => {
    count_part(train, counted, word_count * part / part_count, word_count * (part + 1) / part_count)
  })

  counts.sum()
}

// Counts the cycles whose lowest arc is in this range of 64-bit words.
simd fn count_part(train: Train, counted: Bits, start: Size, end: Size) -> Int {
  var visited = List.filled(end - start, u64(0)), found = 0
  for index in start..end {
    uncounted = ~counted.words[index]
    if uncounted == 0 { continue }

    // An arc that isn't broken is a cycle by itself.
    broken = arcs.kinds(train, index).broken
    beyond_the_end = max(64 * (index + 1) - arcs.count(train), 0)
    found += (uncounted & ~broken).count_ones() - beyond_the_end
    bits.each_member(uncounted & broken, index, first => {
      if visited[index - start] & bits.bit_of(first) != 0 { return }

      var lowest = first
      arcs.each_in_cycle(train, first, arc => {
        lowest = min(lowest, arc)
        if edit visited.get((arc >> 6) - start) is some(word) { word |= bits.bit_of(arc) }
      })

      found += Int(lowest == first)
    })
  }

  found
}
