// A text's words, and the numbers that they spell. The readers' claims are in these terms.
part proofs/words

pub const separators = ascii_set(" ,\t\r\n")

// Some editors begin a UTF-8 file with this.
pub const byte_order_mark = "\u{feff}"

pub spec fn without_mark(text: [u8]) -> [u8] { text.strip_prefix(byte_order_mark) else text }

pub spec fn words_in(text: [u8]) -> List<List<u8>> {
  opaque

  text.split_where(byte => separators.has(byte)).filter(word => word.size > 0)
}

// The carriage that a word names, or 0 if it names none.
pub spec fn number_in(word: [u8]) -> i32 {
  if parsed_int(word) is some(number) and -(1 << 31) <= number < 1 << 31 { i32(number) } else { 0 }
}

pub spec fn numbers_in(text: [u8]) -> [i32] { words_in(text).map(word => number_in(word)) }

pub type Words { rest: [u8] }

pub fn Words.new(text: [u8]) -> Words {
  claim result.remaining() == words_in(text)

  Words { rest: text }
}

pub spec fn Words.remaining(self) -> List<List<u8>> { words_in(@rest) }

pub Words is Iterator {
  fn next(edit self) -> [u8]? {
    claim (old self).remaining() == if result is some(word) { [word] + @remaining() } else { [] }

    text = @rest
    start = text.skip(0, separators)
    proof no_words(text[..start])
    if start == text.size { return none }

    end = start + text[start..].find_in_or_end(separators)
    proof past_word(text, start, end)
    proof split_at_break(text, end)
    @rest = text[end..]
    text[start..end]
  }
}
