// Fast loops over a signed permutation, which maps each of 1 to n to one of them or its negative.
// It maps -k to the negative of what it maps k to, and leaves 0 and n + 1 alone.
import masks
import cpu/simd
import cpu/simd512
import ./parts { PartCount }

// What the row maps this key to.
pub spec fn value_at(row: [i32], key: Int) -> Int {
  if 1 <= key <= row.size { return row[key - 1] }
  if 1 <= -key <= row.size { -row[-key - 1] } else { key }
}

pub inline fn look_up(row: [i32], key: Int) -> Int {
  claim result == value_at(row, key)

  // Signs are as good as random, so this doesn't branch on them.
  sign = key >> 63
  value = row.get((key ^ sign) - sign - 1) else return key
  (Int(value) ^ sign) - sign
}

// Passes on the values of `count` keys in a row.
pub inline fn with_values<T: Owned>(
  row: [i32],
  first_key: Size,
  count: Size,
  use: fn([i32]) -> T,
) -> T {
  if first_key > 0 and first_key - 1 + count <= row.size {
    return use(row[first_key - 1..][..count])
  }

  values = List.filled_by(count, k => i32(look_up(row, first_key + k)))
  use(values[..count])
}

// Replaces each key with the value of ~key, which is -(key + 1). The reads overlap, which matters
// once the row outgrows a cache.
pub simd fn look_up_complements(row: [i32], edit keys: [i32]) {
  require 1 <= row.size < 1 << 30, keys.size % 16 == 0
  claim every at in 0..keys.size { keys[at] == value_at(row, ~Int((old keys)[at])) }

  simd.enable_gathers()
  simd512.enable()
  last = u32(row.size - 1)
  for group in 0..keys.size / 16 {
    edit lanes = keys[16 * group..16 * group + 16]
    var at = [u32(0); 16], values = [i32(0); 16], negatives = [i32(0); 16]

    // This is |~key| - 1, which for 0 wraps around to beyond the row.
    for k in 0..16 {
      at[k] = u32.wrap(max(lanes[k], ~lanes[k]) + (lanes[k] >> 31))
    }

    for k in 0..16 { values[k] = row[Int(min(at[k], last))] }
    for k in 0..16 { negatives[k] = -values[k] }
    for k in 0..16 {
      lanes[k] = if at[k] > last {
        ~lanes[k]
      } else if lanes[k] < 0 {
        values[k]
      } else {
        negatives[k]
      }
    }
  }
}

// The part is for the numbers after `start`. Each of its items is 0, or the key of its number.
pub spec fn has_right_keys(part: [i32], start: Int, row: [i32]) -> Bool {
  every at, key in part {
    key == 0 or (-row.size <= key <= row.size and value_at(row, key) == start + at + 1)
  }
}

// None of the row's first `count` values is left with 0 for its key.
pub spec fn has_all_keys(part: [i32], start: Int, row: [i32], count: Int) -> Bool {
  every at in 0..min(count, row.size) { part.get(Int(row[at]).abs() - 1 - start) != 0 }
}

// If the row isn't a permutation, the result has 0 for each number that's missing from it.
pub fn inverse(row: [i32], part_count: PartCount) -> List<i32> {
  require row.size < 1 << 30
  claim result.size == row.size
  claim has_right_keys(result, 0, row) and has_all_keys(result, 0, row, row.size)

  var keys = List.filled(row.size, i32(0))
  keys.parallel_chunks(parts.size_of_each(row.size, part_count), (start, edit part) => {
    invariant has_all_keys(keys[..min(start, keys.size)], 0, row, row.size)

    if part_count == 1 { invert_whole(row, edit part) } else { invert_part(row, start, edit part) }
  })

  keys
}

fn invert_whole(row: [i32], edit keys: [i32]) {
  require row.size < 1 << 30
  claim if has_right_keys(old keys, 0, row) { has_right_keys(keys, 0, row) }
  claim has_all_keys(keys, 0, row, row.size)

  for at, value in row {
    sign = value >> 31
    if edit keys.get(Int(value).abs() - 1) is some(key) { key = (i32(at + 1) ^ sign) - sign }
  }
}

const batch_size = 256

// A core may only write its own part, so each one picks its values out of the whole row.
simd fn invert_part(row: [i32], start: Int, edit part: [i32]) {
  require row.size < 1 << 30, 0 <= start < 1 << 30, part.size < 1 << 30
  claim if has_right_keys(old part, start, row) { has_right_keys(part, start, row) }
  claim has_all_keys(part, start, row, row.size)

  simd512.enable()
  var offsets = [u32.max_value(); batch_size], keys = [i32(0); batch_size]
  var chosen = [u8(0); batch_size]
  for first in 0..row.size by batch_size {
    invariant every k in 0..batch_size { is_key_for(keys[k], offsets[k], start, row) }

    batch = row[first..].first_items(batch_size)
    for k, value in batch {
      // An offset before the part wraps around to beyond it.
      offsets[k] = u32.wrap(if value < 0 { ~value } else { value - 1 }) -% u32(start)
      key = i32(first + 1) + i32(k)
      keys[k] = if value < 0 { -key } else { key }
    }

    // After a short batch, the rest of the one before is written again, which does no harm.
    var count = 0
    for base in 0..batch_size by 64 {
      invariant every k in 0..min(base, batch_size) {
        offsets[k] >= part.size or chosen[..count].has(u8(k))
      }

      var mine = masks.bitmask_x64(k => offsets[base + k] < u32(part.size))
      while mine != 0 {
        invariant every k in 0..base + 64 {
          offsets[k] >= part.size or has_bit(mine, k - base) or chosen[..count].has(u8(k))
        }

        k = base + masks.first_set_bit(mine)
        part.prefetch(offsets[k])
        chosen[count] = u8(k)
        count += 1
        mine = masks.clear_first_set_bit(mine)
      }
    }

    for done, k in chosen[..count] {
      invariant if has_right_keys(old part, start, row) { has_right_keys(part, start, row) }
      invariant has_all_keys(part, start, row, first)
      invariant every j in 0..done { part.get(offsets[chosen[j]]) != 0 }

      part[offsets[k]] = keys[k]
    }
  }
}

// An offset of 2^30 or more is beyond any part.
spec fn is_key_for(key: i32, offset: u32, start: Int, row: [i32]) -> Bool {
  offset >= 1 << 30
    or (key != 0 and -row.size <= key <= row.size and value_at(row, key) == start + offset + 1)
}

pub simd fn has_zero(row: [i32]) -> Bool {
  claim result == row.has(0)

  var least = u32.max_value()
  for value in row { least = min(least, u32.wrap(value)) }
  least == 0
}
