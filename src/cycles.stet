// Counts a breakpoint graph's short cycles, by walking around each one.
import masks
import parallel
import cpu/simd512
import ./arcs { arc_of }
import ./bits { Bits }
import ./train { Train }

// Leaves out the cycles whose arcs are `counted` already.
pub fn count(train: Train, counted: Bits, part_count: Size) -> Int {
  word_count = arcs.count(train).ceil_div(64)
  counts = parallel.filled_by(part_count, part => {
    count_part(train, counted, word_count * part / part_count, word_count * (part + 1) / part_count)
  })

  counts.sum()
}

// Counts the cycles whose lowest arc is in this range of 64-bit words.
simd fn count_part(train: Train, counted: Bits, start: Size, end: Size) -> Int {
  var visited = List.filled(end - start, u64(0)), found = 0
  for index in start..end {
    uncounted = ~counted.words[index]
    if uncounted == 0 { continue }

    // An arc that isn't broken is a cycle by itself.
    broken = arcs.kinds(train, index).broken
    beyond_the_end = max(64 * (index + 1) - arcs.count(train), 0)
    found += (uncounted & ~broken).count_ones() - beyond_the_end
    var firsts = uncounted & broken
    if firsts.count_ones() >= least_together { found += count_shortest(train, index, edit firsts) }
    bits.each_member(firsts, index, first => {
      if visited[index - start] & bits.bit_of(first) != 0 { return }

      var lowest = first
      arcs.each_in_cycle(train, first, arc => {
        lowest = min(lowest, arc)
        if edit visited.get((arc >> 6) - start) is some(word) { word |= bits.bit_of(arc) }
      })

      found += Int(lowest == first)
    })
  }

  found
}

// With fewer arcs of a word to start from, it's quicker to walk from each alone.
const least_together = 16

const steps_together = 4

// Walks a few steps from each of a word's arcs at once. Takes out of `firsts` those that come to a
// lower arc, and those that come back, and returns how many came back.
simd fn count_shortest(train: Train, index: Size, edit firsts: u64) -> Int {
  simd512.enable()
  base = i32(64 * index)
  var headings = [i32(0); 64], found = 0
  for k in 0..64 { headings[k] = base | i32(k) }
  for _ in 0..steps_together {
    arcs.advance_all(train, edit headings)
    found += (firsts & masks.bitmask_x64(k => headings[k] == base | i32(k))).count_ones()
    firsts &= masks.bitmask_x64(k => max(headings[k], ~headings[k]) > base | i32(k))
    if firsts == 0 { break }
  }

  found
}
