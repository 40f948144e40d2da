// How people write trains and spins.
//
// A train is its carriages' numbers, with a minus on each that faces backward: "3 -1 2". A spin is
// the first and last place of its stretch, counting from 1: "2-3", or "2" for one carriage.
import ./short_numbers { Scanner }
import ./train { Carriage, Spin, Train }
import ./words { numbers_in, separators, words_in }

pub type Mistake =
  | not_a_carriage(Text)
  | not_a_spin(Text)
  | off_the_train(word: Text, train_size: Int)

inline fn each_word<E>(text: [u8], visit: fn([u8]) fails E) {
  var start = text.skip(0, separators)
  while start < text.size {
    end = start + text[start..].find_in_or_end(separators)
    visit(text[start..end])
    start = text.skip(end, separators)
  }
}

pub fn parse_train(text: Str) -> Train {
  var carriages = List<Carriage>()
  parse_carriages(text, edit carriages)
  Train(carriages)
}

// Adds the text's carriages to the list.
pub fn parse_carriages(text: [u8], edit carriages: List<Carriage>) {
  var scanner = Scanner(), rest = text
  while not rest.is_empty() {
    // A stretch ends with a whole word, so it only outgrows the scanner if that word is long.
    least = min(rest.size, short_numbers.max_bytes - 16)
    stretch = rest[..least + rest[least..].find_in_or_end(separators)]
    if stretch.size > short_numbers.max_bytes or not scanner.scan(stretch, edit carriages) {
      parse_word_by_word(stretch, edit carriages)
    }

    rest = rest[stretch.size..]
  }
}

fn parse_word_by_word(text: [u8], edit carriages: List<Carriage>) {
  each_word(text, word => {
    carriages.push(carriage_named(word) else fail Mistake.not_a_carriage(word.utf8_lossy()))
  })
}

fn carriage_named(word: [u8]) -> Carriage? {
  number = try word.to_int()
  if number == 0 { none } else { Carriage.of(number) }
}

pub fn parse_spins(text: Str, train_size: Size) -> List<Spin> {
  claim if succeeds { result.all(spin => spin.end <= train_size) }

  var spins = List<Spin>()
  each_word(text, word => spins.push(parse_spin(word, train_size)))
  spins
}

fn parse_spin(word: [u8], train_size: Size) -> Spin {
  (before, after) = word.cut('-')
  first = before.parse_digits(10) else fail Mistake.not_a_spin(word.utf8_lossy())
  last = (after else before).parse_digits(10) else fail Mistake.not_a_spin(word.utf8_lossy())
  if first > last { fail Mistake.not_a_spin(word.utf8_lossy()) }
  if first < 1 or last > train_size { fail Mistake.off_the_train(word.utf8_lossy(), train_size) }
  Spin { start: Int(first) - 1, end: Int(last) }
}

pub fn train_text(train: Train) -> Text {
  var text = ""
  for at, carriage in train.carriages {
    if at > 0 { text.push(' ') }
    text.add_int(carriage)
  }

  text
}

pub fn spin_text(spin: Spin) -> Text { spins_text([spin]) }

pub fn spins_text(spins: [Spin]) -> Text {
  var text = ""
  for at, spin in spins {
    if at > 0 { text.push(' ') }
    if spin.end > spin.start + 1 { text.add("{spin.start + 1}-") }
    text.add_int(spin.end)
  }

  text
}
