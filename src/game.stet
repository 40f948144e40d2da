// A game at the prompt, which answers one line at a time. Its words are in messages.stet.
import ./messages { Reply }
import ./notation
import ./referee { Verdict }
import ./solver
import ./train { Spin, Train, is_in_order, replayed }

// `spins` are those that count, which leaves out any that were undone.
pub type Game { start: Train, spins: List<Spin> = [], has_quit: Bool = false }
  claim @spins.all(spin => spin.end <= @start.carriages.size)
  claim every method { @start == old @start }

pub fn Game.new(start: Train) -> Game {
  claim result.start == start and result.spins.is_empty() and not result.has_quit

  Game { start }
}

pub fn Game.opening(self) -> Reply {
  claim if @is_won() and @verdict() returns verdict {
    result.text.starts_with(messages.score_line(verdict))
  }

  if @is_solved() { return @outcome() }
  messages.opening(@start, solver.minimum(@start))
}

pub fn Game.prompt(self) -> Reply { messages.prompt(@spins.size) }

pub spec fn Game.is_won(self) -> Bool { is_in_order(replayed(@start.row(), @spins)) }

pub fn Game.is_solved(self) -> Bool {
  claim result == @is_won()

  @train().is_sorted()
}

pub fn Game.is_over(self) -> Bool { @has_quit or @is_solved() }

pub fn Game.answer(edit self, line: Str) -> Reply {
  spec word = line.trim()
  spec is_command = word is "" | "help" | "hint" | "check" | "undo" | "quit"
  claim @has_quit == (old @has_quit or word == "quit")
  claim if word == "undo" { @spins == (old @spins)[..max(old @spins.size - 1, 0)] }
  claim if is_command and word != "undo" { @spins == old @spins }
  claim if not is_command and notation.parse_spins(line, @start.size()) returns spins {
    @spins == old @spins + spins
  }

  // A line with a mistake in it changes nothing.
  claim if not is_command and notation.parse_spins(line, @start.size()) fails _ {
    identical(self, old self) and result.text.starts_with("Sorry, ")
  }

  // Whatever line wins the game is answered with the verdict.
  claim if @is_won() and not (old self).is_won() and @verdict() returns verdict {
    result.text.starts_with(messages.score_line(verdict))
  }

  match line.trim() {
    "" | "help" => messages.how_to_play()
    "hint" => {
      train = @train()
      messages.hint(messages.illustration(train), solver.hint(train))
    }
    "check" => @outcome()
    "undo" => if @spins.pop() is none { messages.nothing_to_undo() } else { @after_move() }
    "quit" => {
      @has_quit = true
      messages.farewell(notation.train_text(@train()))
    }
    else => @make_spins(line)
  }
}

// If any of the line's spins is mistyped, none is made.
fn Game.make_spins(edit self, line: Str) -> Reply {
  spins = notation.parse_spins(line, @start.size()) catch mistake {
    return messages.apology(mistake)
  }

  @spins.extend(spins)
  @after_move()
}

// The reply to a spin or an undo, since either can win the game.
fn Game.after_move(self) -> Reply {
  train = @train()
  if train.is_sorted() { @outcome() } else { messages.picture(train) }
}

fn Game.outcome(self) -> Reply { messages.outcome(@verdict()) }

fn Game.train(self) -> Train { @start.after(@spins) }

fn Game.verdict(self) -> Verdict {
  claim result.spins_made == @spins.size and result.fewest == solver.minimum(@start)
  claim result.reached.row() == replayed(@start.row(), @spins)
  claim result.is_solved == @is_won()

  referee.judge(@start, @spins)
}
