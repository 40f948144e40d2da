// How people write trains and spins.
//
// A train is its carriages' numbers, with a minus on each that faces backward: "3 -1 2". A spin is
// the first and last place of its stretch, counting from 1: "2-3", or "2" for one carriage.
import ./short_numbers { Scanner, separators }
import ./train { Carriage, Spin, Train }

pub type Mistake =
  | not_a_carriage(Text)
  | not_a_spin(Text)
  | off_the_train(word: Text, train_size: Int)

fn words_of(text: Str) -> List<Str> {
  text.split_in(separators).filter(word => not word.is_empty())
}

pub fn parse_train(text: Str) -> Train {
  var carriages = List<Carriage>()
  parse_carriages(text, edit carriages)
  Train(carriages)
}

// Adds the text's carriages to the list.
pub fn parse_carriages(text: [u8], edit carriages: List<Carriage>) {
  var scanner = Scanner(), rest = text
  while not rest.is_empty() {
    // A stretch ends with a whole word, so it only outgrows the scanner if that word is long.
    least = min(rest.size, short_numbers.max_bytes - 16)
    stretch = rest[..least + rest[least..].find_in_or_end(separators)]
    if stretch.size > short_numbers.max_bytes or not scanner.scan(stretch, edit carriages) {
      parse_word_by_word(stretch, edit carriages)
    }

    rest = rest[stretch.size..]
  }
}

fn parse_word_by_word(text: [u8], edit carriages: List<Carriage>) {
  var start = text.skip(0, separators)
  while start < text.size {
    end = start + text[start..].find_in_or_end(separators)
    word = text[start..end]
    carriages.push(carriage_named(word) else fail Mistake.not_a_carriage(word.utf8_lossy()))
    start = text.skip(end, separators)
  }
}

fn carriage_named(word: [u8]) -> Carriage? {
  number = try word.to_int()
  if number == 0 { none } else { Carriage.of(number) }
}

pub fn parse_spins(text: Str, train_size: Size) -> List<Spin> {
  claim if succeeds { result.all(spin => spin.end <= train_size) }

  words_of(text).map(word => parse_spin(word, train_size))
}

fn parse_spin(word: Str, train_size: Size) -> Spin {
  (before, after) = word.cut('-')
  first = before.parse_digits(10) else fail Mistake.not_a_spin(word)
  last = (after else before).parse_digits(10) else fail Mistake.not_a_spin(word)
  if first > last { fail Mistake.not_a_spin(word) }
  if first < 1 or last > train_size { fail Mistake.off_the_train(word, train_size) }
  Spin { start: Int(first) - 1, end: Int(last) }
}

pub fn train_text(train: Train) -> Text {
  var text = ""
  for at, carriage in train.carriages {
    if at > 0 { text.push(' ') }
    text.add_int(carriage)
  }

  text
}

pub fn spin_text(spin: Spin) -> Text {
  if spin.end == spin.start + 1 { "{spin.end}" } else { "{spin.start + 1}-{spin.end}" }
}

pub fn spins_text(spins: [Spin]) -> Text { spins.map(spin => spin_text(spin)).join(" ") }
