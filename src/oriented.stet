// Chooses a spin for a train that has no hurdles.
//
// Any oriented arc's spin adds a cycle, but it may also make a hurdle. Bergeron showed that it
// never does if it leaves as many oriented arcs as any other would ("A very elementary presentation
// of the Hannenhalli-Pevzner theory", 2001). A spin flips the orientation of just the arcs that
// cross its own, so one sweep can score every arc without trying any.
//
// An arc's gain is what flipping it adds to the number of oriented arcs, and its score is the total
// gain of the arcs that cross it. Its ends are points: gap g has the point 2g on its left side, and
// 2g + 1 on its right.
//
// Each point that the sweep has passed weighs its arc's gain. When an arc ends, its left point's
// weight is negated, so that the two cancel. The weights between an arc's ends then add up to its
// score. The sweep takes a block of points at a time, and a rough sum rules out most of the arcs.
import masks
import parallel
import cpu/simd512
import ./arcs
import ./bits
import ./breakpoint_graph { spin_between }
import ./parts { PartCount }
import ./permutation { look_up_complements, with_values }
import ./train { Spin, Train }
import ./weights { BlockBits, Weights }

type Arc { left: Int, right: Int, score: Int }

// Returns none if no arc is oriented. Of those with the best score, it takes the first to end.
pub fn best_spin(train: Train, part_count: PartCount) -> Spin? {
  block_bits = block_bits_for(train)

  // More arcs end near the train's end, so the later parts have fewer blocks.
  bounds = List.filled_by(part_count + 1, part => {
    block_count(train, block_bits) * part * (4 * part_count - part) / (3 * part_count * part_count)
  })

  openings = opening_weights(train, block_bits, bounds[1..part_count])
  bests = parallel.filled_by(part_count, part => {
    var weights = Weights(block_bits, bounds[part + 1])
    for index in 0..bounds[part] << (block_bits - 6) {
      weights.push(openings[index * (part_count - 1) + part - 1])
    }

    best_arc(train, block_bits, bounds[part], bounds[part + 1], edit weights)
  })

  best = try bests.filter_map(arc => arc).max_by(arc => (arc.score, -arc.right))
  spin_between(best.left / 2, best.right / 2)
}

// Adding up the blocks after each one takes linear time in all, if their size goes with the square
// root of the train's. So does the spread of the scores, which the rough sums have to be within.
fn block_bits_for(train: Train) -> BlockBits { ((train.size().bit_width() - 1) / 2).clamp(6, 14) }

fn block_count(train: Train, block_bits: BlockBits) -> Size {
  (2 * arcs.count(train)).ceil_div(1 << block_bits)
}

// Returns the weights as the sweep would have them at the start of each of these blocks. For every
// 64 points in turn, there's a word for each start.
fn opening_weights(train: Train, block_bits: BlockBits, starts: [Int]) -> List<u64> {
  blocks_before = starts.last() else return []
  per_block = starts.size << (block_bits - 6)
  var openings = List.filled(blocks_before * per_block, u64(0))
  openings.parallel_chunks(16 * per_block, (first, edit words) => {
    var block = Block(block_bits)
    for at in 0..words.size / per_block {
      block.load(train, first / per_block + at)
      block.write_weights(starts, edit words.chunk(at, per_block))
    }
  })

  openings
}

simd fn best_arc(
  train: Train,
  block_bits: BlockBits,
  first: Size,
  end: Size,
  edit weights: Weights,
) -> Arc? {
  simd512.enable()
  var block = Block(block_bits), best = Arc { left: 0, right: 0, score: -arcs.count(train) }
  for number in first..end {
    block.load(train, number)
    if block.groups.any(group => group.ending & group.oriented != 0) {
      most_before = weights.add_up()

      // To the score of an arc from before the block, a left end in it adds its gain, and a right
      // end at most 1. An arc that lies within the block scores less than the block's size.
      var most_within = 0
      for index, group in block.groups {
        if max(most_before + most_within + 64, block.size()) > best.score {
          block.try_group(index, most_within, weights, edit best)
        }

        most_within += 64 - 2 * (group.oriented & ~group.ending).count_ones()
      }
    }

    block.pass(edit weights)
  }

  if best.right > 0 { best } else { none }
}

inline fn Block.try_group(self, index: Size, most_within: Int, weights: Weights, edit best: Arc) {
  group = @groups[index]
  partners = @partners.chunk(index, 64)
  start = i32(@start)
  within = ~before(partners, start)
  promising = weights.may_exceed(partners, best.score - most_within)
  bits.each_member(group.ending & group.oriented & (within | promising), index, offset => {
    left = Int(@partners[offset])
    before_block = if left < start { weights.sum_after(left) } else { 0 }
    most = if left < start {
      before_block + most_within + (offset & 63)
    } else {
      start + offset - left - 1
    }

    if most <= best.score { return }

    score = before_block + @sum_between(left, offset)
    if score > best.score { best = Arc { left, right: @start + offset, score } }
  })
}

// Returns each arc's score. Nothing is ruled out here, so the smallest blocks are the quickest.
pub simd fn all_scores(train: Train) -> List<i16> {
  require train.size() <= i16.max_value()

  simd512.enable()
  var scores = List.filled(arcs.count(train), i16(0))
  block_bits = 6
  var weights = Weights(block_bits, block_count(train, block_bits)), block = Block(block_bits)
  for number in 0..block_count(train, block_bits) {
    block.load(train, number)
    _ = weights.add_up()
    bits.each_member(block.groups[0].ending & ~block.groups[0].unbroken, 0, offset => {
      left = Int(block.partners[offset])
      before_block = if left < block.start { weights.sum_after(left) } else { 0 }
      heading = train.carriage_at((left + 1) / 2) * (1 - 2 * (left & 1))
      scores[arcs.arc_of(heading)] = i16(before_block + block.sum_between(left, offset))
    })

    block.pass(edit weights)
  }

  scores
}

// `partners` has the other end of each point's arc, for the points from `start` on.
type Block { start: Size = 0, partners: List<i32>, groups: List<Group> }

// These have a bit for each of 64 points, and describe its arc.
type Group { oriented: u64 = 0, ending: u64 = 0, unbroken: u64 = 0 }

fn Block.new(block_bits: BlockBits) -> Block {
  size = 1 << block_bits
  Block { partners: List.filled(size, 0), groups: List.filled(size / 64, Group {}) }
}

fn Block.size(self) -> Size { @partners.size }

// An arc is oriented if its two points are both even or both odd. Every 64 points begin with an
// even one, so these bits are the odd points, for which a test for an even partner is turned over.
const odd_points: u64 = 0xaaaa_aaaa_aaaa_aaaa

// Beyond the train, the arcs are unbroken.
simd fn Block.load(edit self, train: Train, number: Size) {
  simd512.enable()
  @start = number * @size()
  find_partners(train, @start / 2, edit @partners)
  for index, edit group in @groups {
    (partners, first) = (@partners.chunk(index, 64), i32(@start + 64 * index))
    group = Group {
      oriented: masks.bitmask_x64(k => partners[k] & 1 == 0) ^ odd_points,
      ending: masks.bitmask_x64(k => partners[k] < first | i32(k)),
      unbroken: masks.bitmask_x64(k => partners[k] ^ 1 == first | i32(k)),
    }
  }
}

inline fn find_partners(train: Train, first_gap: Size, edit partners: [i32]) {
  // Start with the headings that leave each gap by its two sides.
  with_values(train.carriages, first_gap, partners.size / 2 + 1, all_carriages => {
    for group in 0..partners.size / 32 {
      carriages = all_carriages[16 * group..16 * group + 17]
      edit headings = partners.chunk(group, 32)
      var negatives = [i32(0); 16]
      for k in 0..16 { negatives[k] = -carriages[k + 1] }
      for k in 0..16 {
        (headings[2 * k], headings[2 * k + 1]) = (carriages[k], negatives[k])
      }
    }
  })

  // A signed place is one end of a carriage, and its zigzag code is that end's point.
  look_up_complements(train.places, edit partners)
  for edit place in partners { place = (place <<% 1) ^ (place >> 31) }
}

// Has a bit for each of 64 points that's before the limit.
inline fn before(points: [i32], limit: i32) -> u64 {
  require points.size == 64

  var found: u64 = 0
  for row in 0..4 {
    found |= u64(masks.bitmask_x16(k => points[16 * row + k] < limit)) << (16 * row)
  }

  found
}

// Moves the sweep from the block's start to its end.
simd fn Block.pass(self, edit weights: Weights) {
  for index, group in @groups {
    weights.push(group.oriented | (group.unbroken & ~group.ending))
    weights.negate(@partners.chunk(index, 64), group.ending & ~group.unbroken)
  }
}

// Returns what the block's points between an arc's ends will weigh when the arc ends, at `offset`.
inline fn Block.sum_between(self, left: Int, offset: Int) -> Int {
  var sum = 0
  first = max(left + 1 - @start, 0)
  after_left = i32(left + 1)
  for index in first / 64..=offset / 64 {
    (group, partners) = (@groups[index], @partners.chunk(index, 64))
    var between = u64.max_value()
    if index == first / 64 { between &= ~(bits.bit_of(first) - 1) }
    if index == offset / 64 { between &= bits.bit_of(offset) - 1 }

    // Of an arc that's inside this one, it's as good to negate the right point as the left.
    negative = group.oriented ^ (group.ending & ~before(partners, after_left))
    sum += between.count_ones() - 2 * (between & negative).count_ones()
  }

  sum
}

simd fn Block.write_weights(self, starts: [Int], edit words: [u64]) {
  simd512.enable()
  for at, start in starts {
    point = i32(start * @size())
    for index, group in @groups {
      negated = ~group.ending & before(@partners.chunk(index, 64), point)
      words[index * starts.size + at] = group.oriented ^ negated
    }
  }
}
