// Reads a train from standard input a piece at a time, so that its text is never held whole.
import cores
import io
import ./notation
import ./parts
import ./train { Carriage, Refusal, Train, max_carriages }
import ./words { byte_order_mark, numbers_in, separators, without_mark }

pub fn read_train() -> Train {
  claim if succeeds {
    any read_carriages returned read { result.carriages == read.0 }
  }

  Train(read_carriages(max_carriages).0)
}

// The carriages are the numbers in all that one Input read, apart from a leading byte-order mark.
// This also returns that Input, so that the claim can name its text. No claim rules out a second
// Input, which would take chunks from it.
//
// More than `max_count` carriages are refused without waiting for the end of the input.
fn read_carriages(max_count: Size) -> (List<Carriage>, Input) {
  claim never uses Stdin except [Input.next]
  claim if succeeds {
    result.1.has_ended and result.0 == numbers_in(without_mark(result.1.handed_out))
  }

  claim if succeeds { result.0.size <= max_count }

  var input = Input {}, carriages = List<Carriage>()
  while parts.count_for(carriages.size) == 1 {
    piece = input.next() else return (carriages, input)
    piece.parse(edit carriages)
    if carriages.size > max_count { fail Refusal.too_long }
  }

  cores.fold_stream(
    input,
    Input.next,
    :in_order,
    carriages,
    piece => {
      var more = List<Carriage>()
      piece.parse(edit more)
      more
    },
    (edit so_far, take more) => {
      if so_far.size + more.size > max_count { fail Refusal.too_long }
      so_far.extend(more)
    },
  )
}

// `unfinished` is the start of a word that may go on in the next chunk. `handed_out` is all the
// text that came before it.
type Input {
  unfinished: List<u8> = [],
  has_begun: Bool = false,
  has_ended: Bool = false,
  handed_out: ProofOnly<List<u8>> = proof_only([]),
}
  claim @has_ended or @has_begun == (@handed_out.size > 0)
  claim if @has_ended {
    @unfinished.is_empty()
  } else {
    @handed_out.size == 0 or separators.has(@handed_out[@handed_out.size - 1])
  }

// Whole words: one that may have begun in an earlier chunk, and then those in part of this one.
type Piece {
  is_first: Bool,
  first_word: List<u8>,
  chunk: List<u8> = [],
  start: Size = 0,
  end: Size = 0,
}
  claim @start <= @end <= @chunk.size
  claim @start == @end or separators.has(@chunk[@start])

spec fn Piece.text(self) -> [u8] { @first_word + @chunk[@start..@end] }

spec fn Piece.numbers(self) -> [i32] {
  numbers_in(if @is_first { without_mark(@text()) } else { @text() })
}

// All that a function has read from standard input so far.
spec fn text_read() -> [u8] {
  io.read_stdin_chunk.calls.flat_map(call => if call.result is some(some(chunk)) {
    chunk
  } else {
    []
  })
}

fn Input.next(edit self) -> Piece? {
  // No byte is lost or doubled, and no word is cut in two.
  claim if succeeds {
    @handed_out + @unfinished == old @handed_out + old @unfinished + text_read()
  }

  claim if succeeds and result is some(piece) {
    numbers_in(without_mark(@handed_out))
      == numbers_in(without_mark(old @handed_out)) + piece.numbers()
  }

  claim if succeeds and result is none { @has_ended and @handed_out == old @handed_out }
  claim if succeeds and @has_ended { old @has_ended or last io.read_stdin_chunk returned none }

  if @has_ended { return none }
  while io.read_stdin_chunk() is some(chunk) {
    invariant @unfinished == old @unfinished + text_read()

    start = chunk.find_in_or_end(separators)
    @unfinished.extend(chunk[..start])
    if chunk.find_last_where(byte => separators.has(byte)) is some(last) {
      first_word = replace(edit @unfinished, copy chunk[last + 1..])
      piece = Piece { is_first: not @has_begun, first_word, chunk, start, end: last + 1 }
      @has_begun = true
      @handed_out = proof_only(@handed_out + piece.text())
      proof words.split_without_mark(@handed_out, (old @handed_out).size)
      return piece
    }
  }

  @has_ended = true
  piece = Piece { is_first: not @has_begun, first_word: @unfinished.take() }
  @handed_out = proof_only(@handed_out + piece.text())
  proof words.split_without_mark(@handed_out, (old @handed_out).size)
  piece
}

fn Piece.parse(self, edit carriages: List<Carriage>) {
  claim succeeds == not @numbers().has(0)
  claim if succeeds { carriages == old carriages + @numbers() }

  proof words.split_at_break(@text(), @first_word.size)
  proof words.split_without_mark(@text(), @first_word.size)

  // A mark has no separator in it, so it's all in the first word, however its bytes arrived.
  has_mark = @is_first and @first_word.starts_with(byte_order_mark)
  skipped = if has_mark { byte_order_mark.size } else { 0 }
  notation.parse_carriages(@first_word[skipped..], edit carriages)
  notation.parse_carriages(@chunk[@start..@end], edit carriages)
}
