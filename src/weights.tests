test "the sums agree with a plain list" (word: u64, picks: [u16; 64], chosen: u64) {
  var weights = Weights(7, 40), plain = List<Int>()
  for index in 0..80 {
    negative = word.rotate_left(index % 64)
    weights.push(negative)
    for k in 0..64 {
      plain.push(if negative & bits.bit_of(k) == 0 { 1 } else { -1 })
    }
  }

  positions = picks.map(pick => i32(Int(pick) % plain.size))
  weights.negate(positions, chosen)
  for k, position in positions {
    if chosen & bits.bit_of(k) != 0 { plain[position] = -plain[position] }
  }

  most = weights.add_up()
  expect most - 64 == List.filled_by(41, block => plain[128 * block..].sum()).max()
  for k, position in positions {
    sum = plain[position + 1..].sum()
    expect weights.sum_after(position) == sum and sum <= most
    expect weights.may_exceed(positions, sum + k - 1) & bits.bit_of(k) != 0
    expect weights.may_exceed(positions, sum + k + 130) & bits.bit_of(k) == 0
  }
}
