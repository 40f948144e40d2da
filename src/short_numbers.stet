// Reads many short numbers at a time, with vector instructions.
part proofs/short_numbers

import masks
import cpu/simd512
import ./words { is_break, number_in, numbers_in, separators }

// This much text can be read at once.
pub const max_bytes = 2048

const max_words = max_bytes / 2
const margin = 8

// Words are loaded a dozen at a time, which in a long train is usually all that a block of 64 bytes
// has. At most 32 end in a block, and this rounds that up to three dozen. The lists have that much
// room after their last word, since a dozen is always loaded whole.
const max_loads = 36

// Scratch space. A word is kept as the 8 bytes that end with it, with its last digit lowest.
pub type Scanner {
  padded: [u8; margin + max_bytes + 128],
  words: [u64; max_words + max_loads],
  numbers: [i32; max_words + max_loads],
}
  claim every at in 0..margin { @padded[at] == 0 }

pub fn Scanner.new() -> Scanner {
  Scanner {
    padded: [0; margin + max_bytes + 128],
    words: [0; max_words + max_loads],
    numbers: [0; max_words + max_loads],
  }
}

// Adds the text's numbers to the list, if each word is up to 7 digits after an optional sign, and
// none is 0. Otherwise it adds nothing, and returns false.
pub simd fn Scanner.scan(edit self, text: [u8], edit numbers: List<i32>) -> Bool {
  require text.size <= max_bytes
  claim numbers == if result { old numbers + numbers_in(text) } else { old numbers }
  claim if result { not numbers_in(text).has(0) }

  simd512.enable()
  count = @find_words(text) else return false
  for at in 0..count { @numbers[at] = value_of(@words[at]) }
  if @numbers[..count].count(number => number == 0) > 0 { return false }
  proof values_are_written(text, @words[..count], @numbers[..count], text.size)
  numbers.extend(@numbers[..count])
  true
}

// Returns the number of words, or none if one of them isn't a number.
inline fn Scanner.find_words(edit self, text: [u8]) -> Int? {
  claim if result is some(count) {
    0 <= count <= @words.size
      and count == ends_before(text, text.size + 1)
      and is_well_formed(text, text.size + 1)
      and has_tails(@words[..count], text, text.size + 1)
  }

  @padded[margin..margin + text.size].copy_from(text)
  @padded[margin + text.size..margin + text.size + 64].fill(' ')
  prove is_padded(@padded, text)

  var count = 0, wrong: u64 = 0, last_digits: u64 = 0, last_signs: u64 = 0
  for block in 0..text.size / 64 + 1 {
    invariant count == ends_before(text, 64 * block) and has_tails(@words, text, 64 * block)
    invariant if wrong == 0 { is_well_formed(text, 64 * block) }
    invariant has_bit(last_digits, 63) == is_digit_at(text, 64 * block - 1)
    invariant has_bit(last_signs, 63) == is_sign_at(text, 64 * block - 1)

    at = 64 * block
    bytes = @padded[margin + at..margin + at + 64]
    digits = masks.bitmask_x64(k => bytes[k] -% '0' < 10)
    signs = masks.bitmask_x64(k => (bytes[k] == '-') | (bytes[k] == '+'))
    blanks = masks.bitmask_x64(k => is_separator(bytes[k]))
    prove every k in 0..64 { has_bit(digits, k) == is_digit_at(text, at + k) }
    after_digit = shifted(digits, last_digits)
    after_sign = shifted(signs, last_signs)
    faults = ~(digits | signs | blanks) | (after_sign & ~digits) | (after_digit & signs)
    prove if faults == 0 {
      every i in at..at + 64 { is_fine_at(text, i) }
    }

    wrong |= faults
    ends = after_digit & ~digits
    prove ends.count_ones() <= 32
    prove every k in 0..64 { has_bit(ends, k) == is_end(text, at + k) }
    (last_digits, last_signs) = (digits, signs)

    spec before = @words
    load_tails(@padded, at, ends, edit @words[count..count + max_loads])
    proof block_adds_its_tails(text, @padded, at, ends, before, @words)
    count += ends.count_ones()
  }

  if wrong == 0 { count } else { none }
}

// Moves each bit to the next byte's place.
inline fn shifted(mask: u64, previous_mask: u64) -> u64 {
  claim every k in 0..64 {
    has_bit(result, k) == if k == 0 { has_bit(previous_mask, 63) } else { has_bit(mask, k - 1) }
  }

  (mask <<% 1) | (previous_mask >> 63)
}

// Loads a word for each of a block's ends.
inline fn load_tails(padded: [u8], at: Size, ends: u64, edit words: [u64]) {
  proved require ends.count_ones() <= max_loads, words.size == max_loads, at + 72 <= padded.size
  claim has_loads(words, padded, at, ends, 64)

  // A fixed number of passes is easier to predict. Any extra words are written over later.
  var left = ends
  proof bits_only_grow(ends)
  for dozen in 0..max_loads / 12 {
    invariant is_left_after(left, ends, 12 * dozen)
    invariant has_loads(words, padded, at, ends, masks.first_set_bit(left))

    for k in 0..12 {
      invariant is_left_after(left, ends, 12 * dozen + k)
      invariant has_loads(words, padded, at, ends, masks.first_set_bit(left))

      proof next_bit(left, ends, 12 * dozen + k)
      proof loads_its_bytes(padded, at + masks.first_set_bit(left))
      words[12 * dozen + k] = padded.load_be64(at + masks.first_set_bit(left))
      left = masks.clear_first_set_bit(left)
    }

    if left == 0 { break }
  }
}

inline fn is_separator(byte: u8) -> Bool {
  (byte == ' ') | (byte == ',') | (byte -% '\t' < 2) | (byte == '\r')
}

// Returns 0 if all 8 bytes are digits.
inline fn value_of(word: u64) -> i32 {
  claim is_value_of(result, word)

  // Of the bytes that can be here, only a digit has bit 4, and only a minus has bits 0, 2 and 5.
  others = ~word & 0x1010_1010_1010_1010
  stop = others & (0 -% others)
  is_negative = (word <<% 4) & (word <<% 2) & (word >> 1) & stop != 0
  digits = word & 0x0f0f_0f0f_0f0f_0f0f & (max(stop >> 4, 1) - 1)
  prove are_digits_of(digits, is_negative, word) by bits
  value = i32(value_of_four(u32.wrap(digits)) + 10_000 * value_of_four(u32(digits >> 32)))
  proof halves_add_up(digits)
  proof digits_give_value(word, digits, is_negative, value)
  if is_negative { -value } else { value }
}

inline fn value_of_four(digits: u32) -> u32 {
  claim result == four_digits(digits, 0)

  pairs = (digits & 0x000f_000f) + 10 * ((digits >> 8) & 0x000f_000f)
  (pairs & 0xff) + 100 * (pairs >> 16)
}
