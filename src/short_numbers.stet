// Reads many short numbers at a time, with vector instructions.
import masks
import cpu/simd512

pub const separators = ascii_set(" ,\t\r\n")

// This much text can be read at once.
pub const max_bytes = 2048

const max_words = max_bytes / 2
const margin = 8

// Scratch space. A word is kept as the 8 bytes that end with it, with its last digit lowest.
pub type Scanner {
  padded: [u8; margin + max_bytes + 128],
  words: [u64; max_words + 36],
  numbers: [i32; max_words + 36],
}

pub fn Scanner.new() -> Scanner {
  Scanner {
    padded: [0; margin + max_bytes + 128],
    words: [0; max_words + 36],
    numbers: [0; max_words + 36],
  }
}

// Adds the text's numbers to the list, if each word is up to 7 digits after an optional sign, and
// none is 0. Otherwise it adds nothing, and returns false.
pub simd fn Scanner.scan(edit self, text: [u8], edit numbers: List<i32>) -> Bool {
  require text.size <= max_bytes

  simd512.enable()
  count = @find_words(text) else return false
  for at in 0..count { @numbers[at] = value_of(@words[at]) }
  if @numbers[..count].count(number => number == 0) > 0 { return false }
  numbers.extend(@numbers[..count])
  true
}

// Returns the number of words, or none if one of them isn't a number.
inline fn Scanner.find_words(edit self, text: [u8]) -> Int? {
  @padded[margin..margin + text.size].copy_from(text)
  @padded[margin + text.size..margin + text.size + 64].fill(' ')

  var count = 0, wrong: u64 = 0, last_digits: u64 = 0, last_signs: u64 = 0
  for block in 0..=text.size / 64 {
    at = 64 * block
    bytes = @padded[margin + at..margin + at + 64]
    digits = masks.bitmask_x64(k => bytes[k] -% '0' < 10)
    signs = masks.bitmask_x64(k => (bytes[k] == '-') | (bytes[k] == '+'))
    blanks = masks.bitmask_x64(k => is_separator(bytes[k]))
    after_digit = (digits <<% 1) | (last_digits >> 63)
    after_sign = (signs <<% 1) | (last_signs >> 63)
    wrong |= ~(digits | signs | blanks) | (after_sign & ~digits) | (after_digit & signs)
    (last_digits, last_signs) = (digits, signs)

    // A fixed number of passes is easier to predict. Any extra words are written over later.
    var ends = after_digit & ~digits
    edit words = @words[count..count + 36]
    count += ends.count_ones()
    for dozen in 0..3 {
      for k in 0..12 {
        words[12 * dozen + k] = @padded.load_be64(at + masks.first_set_bit(ends))
        ends = masks.clear_first_set_bit(ends)
      }

      if ends == 0 { break }
    }
  }

  if wrong == 0 { count } else { none }
}

inline fn is_separator(byte: u8) -> Bool {
  (byte == ' ') | (byte == ',') | (byte -% '\t' < 2) | (byte == '\r')
}

// Returns 0 if all 8 bytes are digits.
inline fn value_of(word: u64) -> i32 {
  // Of the bytes that can be here, only a digit has bit 4, and only a minus has bits 0, 2 and 5.
  others = ~word & 0x1010_1010_1010_1010
  stop = others & (0 -% others)
  is_negative = (word <<% 4) & (word <<% 2) & (word >> 1) & stop != 0
  digits = word & 0x0f0f_0f0f_0f0f_0f0f & (max(stop >> 4, 1) - 1)
  value = i32(value_of_four(u32.wrap(digits)) + 10_000 * value_of_four(u32(digits >> 32)))
  if is_negative { -value } else { value }
}

inline fn value_of_four(digits: u32) -> u32 {
  pairs = (digits & 0x000f_000f) + 10 * ((digits >> 8) & 0x000f_000f)
  (pairs & 0xff) + 100 * (pairs >> 16)
}
