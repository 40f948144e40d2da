// How the words of a text relate to those of its pieces.
part of words

// Cutting the text here doesn't cut a word.
pub spec fn is_break(text: [u8], at: Int) -> Bool {
  at == 0
    or at == text.size
    or (0 < at < text.size and (separators.has(text[at - 1]) or separators.has(text[at])))
}

pub proof fn no_words(text: [u8]) {
  require every byte in text { separators.has(byte) }
  claim words_in(text) == []

  if text.size > 0 { no_words(text[1..]) }
}

pub spec fn is_word(text: [u8]) -> Bool {
  text.size > 0 and every byte in text { not separators.has(byte) }
}

pub proof fn one_word(text: [u8]) {
  require is_word(text)
  claim words_in(text) == [text]
}

proof fn parts_around(left: [u8], separator: u8, right: [u8]) {
  require separators.has(separator)
  decreases left.size
  claim (left + [separator] + right).split_where(byte => separators.has(byte))
    == left.split_where(byte => separators.has(byte))
      + right.split_where(byte => separators.has(byte))

  text = left + [separator] + right
  if left.find_where(byte => separators.has(byte)) is some(end) {
    prove text.find_where(byte => separators.has(byte)) == end
    prove text[end + 1..] == left[end + 1..] + [separator] + right
    parts_around(left[end + 1..], separator, right)
  } else {
    prove text.find_where(byte => separators.has(byte)) == left.size
    prove text[left.size + 1..] == right and text[..left.size] == left
  }
}

pub proof fn words_around(left: [u8], separator: u8, right: [u8]) {
  require separators.has(separator)
  claim words_in(left + [separator] + right) == words_in(left) + words_in(right)

  parts_around(left, separator, right)
}

pub proof fn split_at_break(text: [u8], at: Int) {
  require is_break(text, at)
  claim words_in(text) == words_in(text[..at]) + words_in(text[at..])
  claim numbers_in(text) == numbers_in(text[..at]) + numbers_in(text[at..])

  no_words([])
  if 0 < at < text.size {
    if separators.has(text[at]) {
      words_around(text[..at], text[at], text[at + 1..])
      words_around(text[..0], text[at], text[at + 1..])
    } else {
      words_around(text[..at - 1], text[at - 1], text[at..])
      words_around(text[..at - 1], text[at - 1], text[..0])
    }
  }
}

// A break can't be inside a byte-order mark.
pub proof fn split_without_mark(text: [u8], at: Int) {
  require is_break(text, at)
  claim if at > 0 {
    numbers_in(without_mark(text)) == numbers_in(without_mark(text[..at])) + numbers_in(text[at..])
  }

  if at > 0 {
    skipped = text.size - without_mark(text).size
    split_at_break(text[skipped..], at - skipped)
  }
}

// Going on from a break over some separators adds no word.
pub proof fn past_separators(text: [u8], from: Int, to: Int) {
  require 0 <= from <= to <= text.size, every at in from..to { separators.has(text[at]) }
  claim words_in(text[..to]) == words_in(text[..from])

  split_at_break(text[..to], from)
  no_words(text[from..to])
}

pub proof fn past_word(text: [u8], start: Int, end: Int) {
  require 0 <= start < end <= text.size, every at in start..end { not separators.has(text[at]) }
  require is_break(text, start)
  claim words_in(text[..end]) == words_in(text[..start]) + [text[start..end]]
  claim numbers_in(text[..end]) == numbers_in(text[..start]) + [number_in(text[start..end])]

  split_at_break(text[..end], start)
}

pub proof fn one_more_word(text: [u8], word: [u8]) {
  require is_word(word)
  claim words_in(word) == [word] and words_in(text + [' '] + word) == words_in(text) + [word]

  one_word(word)
  words_around(text, ' ', word)
}
