// How people write trains and spins.
//
// A train is its carriages' numbers, with a minus on each that faces backward: "3 -1 2". A spin is
// the first and last place of its stretch, counting from 1: "2-3", or "2" for one carriage.
import ./short_numbers { Scanner }
import ./train { Carriage, Refusal, Spin, Train, is_true_of }
import ./words { Words, number_in, numbers_in, separators, words_in }

pub type Mistake =
  | not_a_carriage(Text)
  | not_a_spin(Text)
  | off_the_train(word: Text, train_size: Int)

pub fn parse_train(text: Str) -> Train {
  claim if succeeds { result.carriages == numbers_in(text) }
  claim (fails Mistake) == numbers_in(text).has(0)
  claim if fails Refusal(reason) { is_true_of(reason, numbers_in(text)) }

  var carriages = List<Carriage>()
  parse_carriages(text, edit carriages)
  Train(carriages)
}

// A stretch of text is cut this far short of the scanner's limit, and then goes on to the end of
// its word. That leaves room for any carriage, unless it has many zeros in front.
const room_for_word = 16

// Adds the text's carriages to the list.
pub fn parse_carriages(text: [u8], edit carriages: List<Carriage>) {
  claim succeeds == not numbers_in(text).has(0)
  claim if succeeds { carriages == old carriages + numbers_in(text) }

  proof words.no_words([])
  var scanner = Scanner(), rest = text
  while not rest.is_empty() {
    invariant carriages + numbers_in(rest) == old carriages + numbers_in(text)
    invariant numbers_in(rest).has(0) == numbers_in(text).has(0)

    // A stretch ends with a whole word, so it only outgrows the scanner if that word is long.
    least = min(rest.size, short_numbers.max_bytes - room_for_word)
    stretch = rest[..least + rest[least..].find_in_or_end(separators)]
    proof words.split_at_break(rest, stretch.size)
    if stretch.size > short_numbers.max_bytes or not scanner.scan(stretch, edit carriages) {
      parse_word_by_word(stretch, edit carriages)
    }

    rest = rest[stretch.size..]
  }
}

fn parse_word_by_word(text: [u8], edit carriages: List<Carriage>) {
  claim succeeds == not numbers_in(text).has(0)
  claim if succeeds { carriages == old carriages + numbers_in(text) }

  for word in Words(text) {
    spec done = words_in(text).size - _rest.remaining().size

    invariant done >= 0 and _rest.remaining() == words_in(text)[done..]
    invariant carriages == old carriages + numbers_in(text)[..done]
      and not numbers_in(text)[..done].has(0)

    carriages.push(carriage_named(word) else fail Mistake.not_a_carriage(word.utf8_lossy()))
  }
}

fn carriage_named(word: [u8]) -> Carriage? {
  claim result == if number_in(word) == 0 { none } else { some(number_in(word)) }

  number = try word.to_int()
  if number == 0 { none } else { Carriage.of(number) }
}

// How a spin is written: its first and last place with a dash between, or else its only place.
pub spec fn spells(word: [u8], spin: Spin) -> Bool {
  (before, after) = word.cut('-')
  before.parse_digits(10) == spin.start + 1 and (after else before).parse_digits(10) == spin.end
}

pub spec fn spells_all(text: [u8], spins: [Spin]) -> Bool {
  words_in(text).size == spins.size and every at, spin in spins { spells(words_in(text)[at], spin) }
}

pub fn parse_spins(text: Str, train_size: Size) -> List<Spin> {
  claim if succeeds { result.all(spin => spin.end <= train_size) }
  claim if succeeds { spells_all(text, result) }
  claim if fails {
    any word in words_in(text) { is_no_spin(word, train_size) }
  }

  var spins = List<Spin>()
  for word in Words(text) {
    invariant spins.size <= words_in(text).size
      and _rest.remaining() == words_in(text)[spins.size..]

    spins.push(parse_spin(word, train_size))
  }

  spins
}

pub spec fn is_no_spin(word: [u8], train_size: Int) -> Bool {
  every spin: Spin { spin.end > train_size or not spells(word, spin) }
}

fn parse_spin(word: [u8], train_size: Size) -> Spin {
  claim if succeeds {
    spells(word, result) and result.end <= train_size
  } else {
    is_no_spin(word, train_size)
  }

  (before, after) = word.cut('-')
  first = before.parse_digits(10) else fail Mistake.not_a_spin(word.utf8_lossy())
  last = (after else before).parse_digits(10) else fail Mistake.not_a_spin(word.utf8_lossy())
  if first > last { fail Mistake.not_a_spin(word.utf8_lossy()) }
  if first < 1 or last > train_size { fail Mistake.off_the_train(word.utf8_lossy(), train_size) }
  Spin { start: Int(first) - 1, end: Int(last) }
}

pub fn train_text(train: Train) -> Text {
  claim numbers_in(result) == train.carriages

  var text = ""
  for at, carriage in train.carriages {
    invariant numbers_in(text) == train.carriages[..at] and (at > 0 or text.is_empty())

    proof int_reads_back(carriage, 0)
    proof words.one_more_word(text, signed_decimal(carriage))
    if at > 0 { text.push(' ') }
    text.add_int(carriage)
  }

  text
}

pub fn spin_text(spin: Spin) -> Text {
  claim spells_all(result, [spin])

  spins_text([spin])
}

pub fn spins_text(spins: [Spin]) -> Text {
  claim spells_all(result, spins)

  var text = ""
  for at, spin in spins {
    invariant spells_all(text, spins[..at]) and (at > 0 or text.is_empty())

    proof spin_reads_back(spin)
    proof words.one_more_word(text, spelling_of(spin))
    if at > 0 { text.push(' ') }
    if spin.end > spin.start + 1 { text.add("{spin.start + 1}-") }
    text.add_int(spin.end)
  }

  text
}

spec fn spelling_of(spin: Spin) -> [u8] {
  if spin.end == spin.start + 1 { return decimal(spin.end) }
  decimal(spin.start + 1) + ['-'] + decimal(spin.end)
}

proof fn spin_reads_back(spin: Spin) {
  claim spells(spelling_of(spin), spin) and words.is_word(spelling_of(spin))
}
