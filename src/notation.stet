// How people write trains and spins.
//
// A train is its carriages' numbers, with a minus on each that faces backward: "3 -1 2". A spin is
// the first and last place of its stretch, counting from 1: "2-3", or "2" for one carriage.
import ./train { Carriage, Spin, Train }

const separators = ascii_set(" ,\t\r\n")

pub type Mistake =
  | not_a_carriage(Text)
  | not_a_spin(Text)
  | off_the_train(word: Text, train_size: Int)

fn words_of(text: Str) -> List<Str> {
  text.split_in(separators).filter(word => not word.is_empty())
}

pub fn parse_train(text: Str) -> Train { Train(words_of(text).map(word => parse_carriage(word))) }

fn parse_carriage(word: Str) -> Carriage {
  number = word.to_int() else fail Mistake.not_a_carriage(word)
  if number == 0 { fail Mistake.not_a_carriage(word) }
  Carriage.of(number) else fail Mistake.not_a_carriage(word)
}

pub fn parse_spins(text: Str, train_size: Size) -> List<Spin> {
  claim if succeeds { result.all(spin => spin.end <= train_size) }

  words_of(text).map(word => parse_spin(word, train_size))
}

fn parse_spin(word: Str, train_size: Size) -> Spin {
  (before, after) = word.cut('-')
  first = before.parse_digits(10) else fail Mistake.not_a_spin(word)
  last = (after else before).parse_digits(10) else fail Mistake.not_a_spin(word)
  if first > last { fail Mistake.not_a_spin(word) }
  if first < 1 or last > train_size { fail Mistake.off_the_train(word, train_size) }
  Spin { start: Int(first) - 1, end: Int(last) }
}

pub fn train_text(train: Train) -> Text {
  var text = ""
  for at, carriage in train.carriages {
    if at > 0 { text.push(' ') }
    text.add_int(carriage)
  }

  text
}

pub fn spin_text(spin: Spin) -> Text {
  if spin.end == spin.start + 1 { "{spin.end}" } else { "{spin.start + 1}-{spin.end}" }
}

pub fn spins_text(spins: [Spin]) -> Text { spins.map(spin => spin_text(spin)).join(" ") }
