// Reads a train from standard input a piece at a time, so that its text is never held whole.
import cores
import io
import ./notation
import ./parts
import ./train { Carriage, Train }
import ./words { separators }

pub fn read_train() -> Train {
  var input = Input {}, carriages = List<Carriage>()
  while parts.count_for(carriages.size) == 1 {
    piece = input.next() else return Train(carriages)
    piece.parse(edit carriages)
  }

  (all_carriages, _) = cores.fold_stream(
    input,
    Input.next,
    :in_order,
    carriages,
    piece => {
      var more = List<Carriage>()
      piece.parse(edit more)
      more
    },
    (edit so_far, take more) => so_far.extend(more),
  )

  Train(all_carriages)
}

// `unfinished` is the start of a word that may go on in the next chunk.
type Input { unfinished: List<u8> = [], has_ended: Bool = false }

// Whole words: one that may have begun in an earlier chunk, and then those in part of this one.
type Piece { first_word: List<u8>, chunk: List<u8> = [], start: Size = 0, end: Size = 0 }

fn Input.next(edit self) -> Piece? {
  if @has_ended { return none }
  while io.read_stdin_chunk() is some(chunk) {
    start = chunk.find_in_or_end(separators)
    @unfinished.extend(chunk[..start])
    if chunk.find_last_where(byte => separators.has(byte)) is some(end) {
      first_word = replace(edit @unfinished, copy chunk[end + 1..])
      return Piece { first_word, chunk, start, end }
    }
  }

  @has_ended = true
  Piece { first_word: @unfinished.take() }
}

fn Piece.parse(self, edit carriages: List<Carriage>) {
  notation.parse_carriages(@first_word, edit carriages)
  notation.parse_carriages(@chunk[@start..@end], edit carriages)
}
