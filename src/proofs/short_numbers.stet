// Why the scanner reads the numbers that were written.
part of short_numbers

// The text as the scanner pads it.
spec fn byte_at(text: [u8], at: Int) -> u8 {
  if at < 0 { 0 } else { text.get(at) else ' ' }
}

spec fn is_padded(padded: [u8], text: [u8]) -> Bool {
  padded.size >= margin + text.size + 64
    and every at in 0..margin + text.size + 64 { padded[at] == byte_at(text, at - margin) }
}

spec fn is_digit_at(text: [u8], at: Int) -> Bool { byte_at(text, at) is '0'..='9' }

spec fn is_sign_at(text: [u8], at: Int) -> Bool { byte_at(text, at) is '-' | '+' }

spec fn is_fine_at(text: [u8], at: Int) -> Bool {
  if is_digit_at(text, at) { return true }
  if is_sign_at(text, at - 1) { return false }
  if is_sign_at(text, at) {
    not is_digit_at(text, at - 1)
  } else {
    separators.has(byte_at(text, at))
  }
}

spec fn is_well_formed(text: [u8], limit: Int) -> Bool {
  every at in 0..limit { is_fine_at(text, at) }
}

// An end is the position just after a word.
spec fn is_end(text: [u8], at: Int) -> Bool {
  is_digit_at(text, at - 1) and not is_digit_at(text, at)
}

spec fn ends_before(text: [u8], limit: Int) -> Int {
  claim result >= 0

  if limit <= 0 { 0 } else { ends_before(text, limit - 1) + Int(is_end(text, limit - 1)) }
}

proof fn ends_only_grow(text: [u8], limit: Int) {
  claim every at in 0..limit {
    ends_before(text, at) + Int(is_end(text, at)) <= ends_before(text, limit)
  }

  if limit > 0 { ends_only_grow(text, limit - 1) }
}

proof fn no_end_between(text: [u8], from: Int, to: Int) {
  require 0 <= from <= to, every at in from..to { not is_end(text, at) }
  decreases to - from
  claim ends_before(text, to) == ends_before(text, from)

  if from < to { no_end_between(text, from, to - 1) }
}

// A word's bytes count from its lowest.
spec fn byte_of(word: u64, k: Int) -> u64 {
  require 0 <= k < 8

  (word >> (8 * k)) & 0xff
}

// The word has the 8 bytes before this end.
spec fn is_tail(word: u64, text: [u8], end: Int) -> Bool {
  opaque

  every k in 0..8 { byte_of(word, k) == byte_at(text, end - 1 - k) }
}

spec fn has_tails(words: [u64], text: [u8], limit: Int) -> Bool {
  every end in 0..limit {
    if is_end(text, end) {
      words.get(ends_before(text, end)) is some(word) and is_tail(word, text, end)
    }
  }
}

spec fn bits_below(mask: u64, limit: Int) -> Int {
  claim 0 <= result <= max(limit, 0)

  if limit <= 0 { 0 } else { bits_below(mask, limit - 1) + Int(has_bit(mask, limit - 1)) }
}

proof fn bits_between(mask: u64, from: Int, to: Int) {
  require 0 <= from <= to
  decreases to - from
  claim bits_below(mask, from) <= bits_below(mask, to)
  claim if every k in from..to { not has_bit(mask, k) } {
    bits_below(mask, from) == bits_below(mask, to)
  }

  if from < to { bits_between(mask, from, to - 1) }
}

proof fn all_bits(mask: u64) { claim mask.count_ones() == bits_below(mask, 64) }

proof fn bits_only_grow(mask: u64) {
  claim mask.count_ones() == bits_below(mask, 64)
  claim is_left_after(mask, mask, 0)
  claim every k in 0..64 {
    if has_bit(mask, k) { bits_below(mask, k) < mask.count_ones() }
  }

  all_bits(mask)
  bits_between(mask, 0, masks.first_set_bit(mask))
  prove every k in 0..64 {
    if has_bit(mask, k) { bits_below(mask, k) < bits_below(mask, 64) }
  } by {
    bits_between(mask, k + 1, 64)
  }
}

// What's left of a mask once its first bit has been cleared this many times.
spec fn is_left_after(left: u64, mask: u64, count: Int) -> Bool {
  first = masks.first_set_bit(left)
  bits_below(mask, first) == min(count, bits_below(mask, 64))
    and every k in first..64 { has_bit(left, k) == has_bit(mask, k) }
}

proof fn next_bit(left: u64, mask: u64, count: Int) {
  require is_left_after(left, mask, count)

  spec first = masks.first_set_bit(left)
  spec next = masks.first_set_bit(masks.clear_first_set_bit(left))
  claim is_left_after(masks.clear_first_set_bit(left), mask, count + 1)
  claim every k in 0..first {
    if has_bit(mask, k) { bits_below(mask, k) < count }
  }

  claim every k in first..next {
    if has_bit(mask, k) { k == first and bits_below(mask, k) == count }
  }

  prove every k in 0..first {
    if has_bit(mask, k) { bits_below(mask, k) < count }
  } by {
    bits_between(mask, k + 1, first)
  }

  if left != 0 {
    bits_between(mask, first + 1, next)
    bits_between(mask, next, 64)
  }
}

spec fn has_loads(words: [u64], padded: [u8], at: Int, ends: u64, limit: Int) -> Bool {
  every k in 0..limit {
    if has_bit(ends, k) {
      words.get(bits_below(ends, k)) is some(word) and is_load(word, padded, at + k)
    }
  }
}

spec fn is_load(word: u64, padded: [u8], at: Int) -> Bool {
  opaque

  0 <= at <= padded.size - 8 and every k in 0..8 { byte_of(word, k) == padded[at + 7 - k] }
}

proof fn loads_its_bytes(padded: [u8], at: Int) {
  require 0 <= at <= padded.size - 8
  claim is_load(padded.load_be64(at), padded, at)
}

proof fn ends_are_bits(text: [u8], at: Int, ends: u64, limit: Int) {
  require 0 <= at, 0 <= limit <= 64, every k in 0..64 { has_bit(ends, k) == is_end(text, at + k) }
  claim ends_before(text, at + limit) == ends_before(text, at) + bits_below(ends, limit)

  if limit > 0 { ends_are_bits(text, at, ends, limit - 1) }
}

proof fn block_adds_its_tails(
  text: [u8],
  padded: [u8],
  at: Int,
  ends: u64,
  before: [u64],
  words: [u64],
) {
  spec count = ends_before(text, at)

  require 0 <= at <= text.size, is_padded(padded, text)
  require every k in 0..64 { has_bit(ends, k) == is_end(text, at + k) }
  require count + max_loads <= words.size == before.size,
    every k in 0..count { words[k] == before[k] }
  require has_tails(before, text, at),
    has_loads(words[count..count + max_loads], padded, at, ends, 64)

  claim has_tails(words, text, at + 64)
  claim ends_before(text, at + 64) == count + ends.count_ones()

  ends_are_bits(text, at, ends, 64)
  ends_only_grow(text, at)
  prove every end in at..at + 64 {
    if is_end(text, end) {
      words.get(ends_before(text, end)) is some(word) and is_tail(word, text, end)
    }
  } by {
    ends_are_bits(text, at, ends, end - at)
    prove has_bit(ends, end - at)
    unfold is_tail(words[ends_before(text, end)], text, end)
  }
}

spec fn has_digits(word: u64, count: Int) -> Bool {
  every k in 0..8 { k >= count or '0' <= byte_of(word, k) <= '9' }
}

// These can come just before a word's digits.
spec fn can_precede(byte: u64) -> Bool { byte is 0 | 9 | 10 | 13 | 32 | 43 | 44 | 45 }

spec fn nibble_of(word: u64, k: Int) -> Int {
  require 0 <= k < 8

  (word >> (8 * k)) & 15
}

spec fn digit_in(word: u64, count: Int, k: Int) -> Int {
  require 0 <= k < 8

  if k < count { nibble_of(word, k) } else { 0 }
}

spec fn four_digits(digits: u64, first: Int) -> Int {
  require 0 <= first <= 4

  nibble_of(digits, first)
    + 10 * nibble_of(digits, first + 1)
    + 100 * nibble_of(digits, first + 2)
    + 1000 * nibble_of(digits, first + 3)
}

proof fn halves_add_up(digits: u64) {
  claim four_digits(u32.wrap(digits), 0) == four_digits(digits, 0)
  claim four_digits(digits >> 32, 0) == four_digits(digits, 4)
}

spec fn are_digits_of(digits: u64, is_negative: Bool, word: u64) -> Bool {
  (digits == 0 or not has_digits(word, 8)) and every count in 1..8 {
    if has_digits(word, count) and can_precede(byte_of(word, count)) {
      is_negative == (byte_of(word, count) == '-')
        and every k in 0..8 { nibble_of(digits, k) == digit_in(word, count, k) }
    }
  }
}

proof fn digits_give_value(word: u64, digits: u64, is_negative: Bool, value: Int) {
  require are_digits_of(digits, is_negative, word)
  require value == four_digits(digits, 0) + 10_000 * four_digits(digits, 4)
  claim is_value_of(if is_negative { -value } else { value }, word)
}

spec fn value_of_last(word: u64, count: Int) -> Int {
  digit_in(word, count, 0)
    + 10 * digit_in(word, count, 1)
    + 100 * digit_in(word, count, 2)
    + 1000 * digit_in(word, count, 3)
    + 10_000 * digit_in(word, count, 4)
    + 100_000 * digit_in(word, count, 5)
    + 1_000_000 * digit_in(word, count, 6)
}

spec fn is_value_of(value: Int, word: u64) -> Bool {
  opaque

  (value == 0 or not has_digits(word, 8)) and every count in 1..8 {
    if has_digits(word, count) and can_precede(byte_of(word, count)) {
      value
        == if byte_of(word, count) == '-' {
          -value_of_last(word, count)
        } else {
          value_of_last(word, count)
        }
    }
  }
}

// Where the digits before this end begin.
spec fn first_digit(text: [u8], end: Int) -> Int {
  require end >= 0
  claim 0 <= result <= end and not is_digit_at(text, result - 1)
  claim every at in result..end { is_digit_at(text, at) }

  if end > 0 and is_digit_at(text, end - 1) { first_digit(text, end - 1) } else { end }
}

spec fn word_start(text: [u8], end: Int) -> Int {
  require end >= 0

  first_digit(text, end) - Int(is_sign_at(text, first_digit(text, end) - 1))
}

proof fn digits_add_up(word: u64, digits: [u8]) {
  require 1 <= digits.size <= 7
  require every k in 0..digits.size { byte_of(word, k) == digits[digits.size - 1 - k] }
  require every digit in digits { '0' <= digit <= '9' }
  claim value_of_digits(digits, 10) == value_of_last(word, digits.size)
}

proof fn value_is_written(text: [u8], end: Int, word: u64, value: i32) {
  require 0 < end <= text.size, is_end(text, end), is_well_formed(text, text.size + 1)
  require is_tail(word, text, end), is_value_of(value, word), value != 0
  claim number_in(text[word_start(text, end)..end]) == value

  first = first_digit(text, end)
  count = end - first
  prove has_digits(word, count)
  digits_add_up(word, text[first..end])
}

proof fn values_are_written(text: [u8], tails: [u64], values: [i32], at: Int) {
  require is_well_formed(text, text.size + 1), has_tails(tails, text, text.size + 1)
  require values.size == tails.size, not values.has(0)
  require every k in 0..tails.size { is_value_of(values[k], tails[k]) }
  require is_break(text, at)
  decreases at
  claim ends_before(text, at + 1) <= values.size
  claim numbers_in(text[..at]) == values[..ends_before(text, at + 1)]

  if at == 0 { return }
  if separators.has(text[at - 1]) {
    values_are_written(text, tails, values, at - 1)
    words.past_separators(text, at - 1, at)
  } else {
    prove is_fine_at(text, at - 1) and is_fine_at(text, at)
    start = word_start(text, at)
    values_are_written(text, tails, values, start)
    words.past_word(text, start, at)
    no_end_between(text, start + 1, at)
    value_is_written(text, at, tails[ends_before(text, at)], values[ends_before(text, at)])
  }
}
