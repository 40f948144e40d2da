// A growing row of weights, each 1 or -1, with the sum of those after any position.
//
// Negating a weight only changes its bit and its block's sum. The sums from each block to the row's
// end are brought up to date on request, by vector code.
import masks
import cpu/simd
import cpu/simd512
import ./bits

// A block has 2^BlockBits weights. That's at least a word of them, and their sum fits 16 bits.
pub type BlockBits = Int where 6 <= it <= 14

pub type Weights {
  block_bits: BlockBits,
  negative: List<u64>,
  block_sums: List<i16>,
  sums_from: List<i32>,
}

pub fn Weights.new(block_bits: BlockBits, max_blocks: Size) -> Weights {
  var negative = List<u64>()
  negative.reserve(max_blocks << (block_bits - 6))
  size = (max_blocks + 1).round_up(16)
  Weights {
    block_bits,
    negative,
    block_sums: List.filled(size, 0),
    sums_from: List.filled(size, 0),
  }
}

// Adds 64 weights, with a bit for each that's negative.
pub inline fn Weights.push(edit self, negative: u64) {
  @block_sums[@negative.size >> (@block_bits - 6)] += i16(64 - 2 * negative.count_ones())
  @negative.push(negative)
}

// Negates the weight at each chosen one of 64 positions.
pub inline fn Weights.negate(edit self, positions: [i32], chosen: u64) {
  require positions.size == 64

  block_bits = @block_bits
  edit negative = @negative[..]
  edit block_sums = @block_sums[..]
  bits.each_member(chosen, 0, k => {
    position = Int(positions[k])
    word = negative[position >> 6]
    negative[position >> 6] = word ^ bits.bit_of(position)
    block_sums[position >> block_bits] += 4 * i16((word >> (position & 63)) & 1) - 2
  })
}

// This has to come between a change and the methods below. No sum is more than what it returns.
pub simd fn Weights.add_up(edit self) -> Int {
  simd512.enable()
  var later = i32(0), greatest = [i32(0); 16]
  for group in reverse 0..(@negative.size >> (@block_bits - 6)).ceil_div(16) {
    block_sums = @block_sums.chunk(group, 16)
    var sums = [i32(0); 16]
    for k in 0..16 { sums[k] = block_sums[k] }
    sums = plus_later(plus_later(plus_later(plus_later(sums, 1), 2), 4), 8)

    var totals = [i32(0); 16]
    for k in 0..16 { totals[k] = sums[k] + later }
    for k in 0..16 { greatest[k] = max(greatest[k], totals[k]) }
    @sums_from.chunk(group, 16).copy_from(totals)
    later += sums[0]
  }

  var result = i32(0)
  for k in 0..16 { result = max(result, greatest[k]) }
  result + (1 << (@block_bits - 1))
}

inline fn plus_later(lanes: [i32; 16], distance: Int) -> [i32; 16] {
  var sums = [i32(0); 16]
  for k in 0..16 {
    sums[k] = if k + distance < 16 { lanes[(k + distance) & 15] } else { 0 }
  }

  for k in 0..16 { sums[k] += lanes[k] }
  sums
}

// Has bit k if the sum after position k, plus k, may be more than `limit`. It goes by the nearest
// edge of a block. The bit means nothing for a position beyond the row.
pub inline fn Weights.may_exceed(self, positions: [i32], limit: Int) -> u64 {
  require positions.size == 64, 1 <= @sums_from.size < 1 << 30

  simd.enable_gathers()
  (sums_from, block_bits, narrow_limit) = (@sums_from[..], @block_bits, i32(limit))
  (half, last) = (u32(1) << (block_bits - 1), u32(sums_from.size - 1))
  var found: u64 = 0
  for row in 0..4 {
    var shifted = [u32(0); 16], sums = [i32(0); 16], from_edge = [i32(0); 16]
    for k in 0..16 { shifted[k] = u32(positions[16 * row + k]) + (half + 1) }
    for k in 0..16 {
      sums[k] = sums_from[Int(min(shifted[k] >> block_bits, last))]
    }

    for k in 0..16 { from_edge[k] = i32(shifted[k] & (2 * half - 1)) - i32(half) }
    for k in 0..16 {
      sums[k] += max(from_edge[k], -from_edge[k]) + i32(16 * row + k)
    }

    found |= u64(masks.bitmask_x16(k => sums[k] > narrow_limit)) << (16 * row)
  }

  found
}

pub inline fn Weights.sum_after(self, position: Size) -> Int {
  block = position >> @block_bits
  end = (block + 1) << @block_bits
  var negative_count = (@negative[position >> 6] >> (position & 63) >> 1).count_ones()
  for word in @negative[(position >> 6) + 1..end >> 6] { negative_count += word.count_ones() }
  @sums_from[block + 1] + (end - position - 1) - 2 * negative_count
}
