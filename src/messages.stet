// All that the program says and draws, apart from what `cli` makes of the options in main.stet.
// Each function is handed its answer, and only puts it into words.
import io
import printf
import ./breakpoint_graph { Graph }
import ./drawing
import ./notation { Mistake, spin_text, spins_text }
import ./referee { Verdict }
import ./request { Impossible, SpinRange, min_fortress_size }
import ./solver { Hint }
import ./train { Refusal, Spin, Train }

// What goes to standard output: some text, and below it any train, with a turntable under any spin.
// The train isn't drawn into the text, since a long one's drawing mustn't be held whole.
pub data Reply { text: Text = "", drawn: Train? = none, spin: Spin? = none }

pub fn Reply.write<E>(self, add: fn(Str) fails E) {
  add(@text)
  if @drawn is some(train) { drawing.draw_in_rows(train, @spin, add) }
}

// Returns the train to draw with an answer. A long train's drawing would bury the answer, so it's
// left out unless it's asked for.
pub fn illustration(train: Train) -> Train? {
  if train.size() > solver.max_by_hand { none } else { train }
}

// Refusals and other messages for standard error.

const max_quoted_chars = 40

pub const unquoted_spins =
  `put the train before --spins, and several spins in quotes, as in 3 -1 2 --spins "1-2 3"`

pub const train_and_options = "give a train or the options to deal one, but not both"

// This leaves room for a message's own words, and for 40 quoted characters of up to 4 bytes each.
spec fn is_short(message: [u8]) -> Bool { message.size <= 240 }

pub fn refusal(reason: Refusal) -> Text {
  claim is_short(result)

  match reason {
    :empty => "the train has no carriages"
    :too_long => "a train can have at most {train.max_carriages.with_commas()} carriages"
    :repeated(number) => "carriage {number} is repeated"
    :missing(number) => "carriage {number} is missing"
  }
}

pub fn mistake(reason: Mistake) -> Text {
  claim is_short(result)

  match reason {
    :not_a_carriage(word) =>
      "'{excerpt(word)}' isn't a carriage: write 3, or -3 if it faces backward"
    :not_a_spin(word) => "'{excerpt(word)}' isn't a spin: write its first and last place, as in 2-4"
    :off_the_train(word, size) =>
      "the spin {excerpt(word)} is off the train, whose places are 1 to {size}"
  }
}

fn excerpt(word: Str) -> Text {
  start = word.first_chars(max_quoted_chars)
  if start.size < word.size { "{start}..." } else { word }
}

pub fn impossible(reason: Impossible) -> Text {
  match reason {
    :too_short_for_fortress => "a fortress needs at least {min_fortress_size} carriages"
    :at_size(size, allowed) => "with {size} carriages, --fewest must be {range_text(allowed)}"
    :at_any_size(allowed) => "with that --obstacle, --fewest must be {range_text(allowed)}"
  }
}

fn range_text(range: SpinRange) -> Text {
  if range.low == range.high { "{range.low}" } else { "{range.low} to {range.high}" }
}

pub fn lost_output(cause: io.Error) -> Text { "the output is incomplete: {cause}" }

pub fn chosen_seed(seed: Int) -> LogLine { "Dealt with --seed {seed}" }

// The commands' answers.

pub fn help(lines: [LogLine]) -> Reply { Reply { text: lines.map(line => "{line}\n").join("") } }

// This is handed the train's text, so that a long train can be freed before the text is copied.
pub fn puzzle(train_text: Str) -> Reply { Reply { text: "{train_text}\n" } }

pub fn picture(take train: Train) -> Reply { Reply { drawn: train } }

pub fn minimum(graph: Graph) -> Reply { Reply { text: "{graph.minimum()}\n" } }

// Shows the sum that gives the minimum.
pub fn explanation(graph: Graph) -> Reply {
  terms = [
    (" ", graph.gap_count, "gaps, counting both ends"),
    ("-", graph.cycle_count, "cycles"),
    ("+", graph.hurdles.count, "hurdles"),
    ("+", Int(graph.is_fortress()), "fortress"),
    ("=", graph.minimum(), "fewest spins"),
  ]

  width = "{graph.gap_count}".size
  lines = terms.map(((sign, count, name)) => "{sign} {"{count}".pad_start(width)}  {name}\n")
  Reply { text: lines.join("") }
}

// The second line has just the spins, for a script to pick out.
pub fn solution(train: Train, spins: [Spin]) -> Reply {
  var text = "Fewest spins: {spins.size}\n{spins_text(spins)}\n"
  var current = illustration(train) else return Reply { text }
  for done, spin in spins {
    text.add("\nSpin {done + 1} of {spins.size}: {spin_text(spin)}\n{drawing.draw(current, spin)}")
    current.spin(spin)
  }

  Reply { text: text + "\nIn order:\n", drawn: current }
}

// Finding a hint uses its train up, so the caller has to take the `illustration` first.
pub fn hint(take drawn: Train?, found: Hint?) -> Reply {
  Hint { spin, spins_left } = found else return Reply { text: "The train is already in order.\n" }
  rest = if spins_left == 0 { "That's the last one" } else { "Then it takes {spins_left} more" }
  Reply { text: "Spin {spin_text(spin)}. {rest}.\n", drawn, spin }
}

pub fn outcome(verdict: Verdict) -> Reply {
  claim result.text.starts_with(score_line(verdict))

  Reply { text: "{score(verdict)}\n", drawn: illustration(verdict.reached) }
}

// Each number is the one that its words say it is. referee.judge has the claims on those numbers.
pub spec fn score_line(verdict: Verdict) -> [u8] {
  (made, left, fewest) = (verdict.spins_made, verdict.spins_left, verdict.fewest)
  spins = made.with_noun("spin")
  over = made + left - fewest
  match (verdict.is_solved, over == 0) {
    (true, true) => "Solved in {spins}, the fewest possible!\n"
    (true, false) => "Solved in {spins}. It can be done in {fewest}.\n"
    (false, true) =>
      "Not in order after {spins}. It takes {left} more, on course for the minimum of {fewest}.\n"
    (false, false) =>
      "Not in order after {spins}. It takes {left} more, {over} over the minimum of {fewest}.\n"
  }
}

fn score(verdict: Verdict) -> Text {
  made = verdict.spins_made.with_noun("spin")
  wasted = verdict.spins_wasted()
  if verdict.is_solved and wasted == 0 { return "Solved in {made}, the fewest possible!" }
  if verdict.is_solved {
    return "Solved in {made}. It can be done in {verdict.fewest}."
  }

  pace = if wasted == 0 { "on course for" } else { "{wasted} over" }
  "Not in order after {made}. It takes {verdict.spins_left} more, {pace} the minimum of {verdict.fewest}."
}

// The game's replies.

const instructions = "Type the places to spin, as in 2-4 or 3, or else hint, check, undo or quit.\n"

pub fn opening(take train: Train, fewest: Int) -> Reply {
  goal = "Put the train in order, all facing right. It can be done in {fewest.with_noun("spin")}."
  Reply { text: "{goal}\n{instructions}", drawn: train }
}

pub fn prompt(spins_made: Int) -> Reply { Reply { text: "\nSpin {spins_made + 1}> " } }

// If the input ends at the prompt, nobody has typed the end of its line.
pub fn end_of_prompt() -> Reply { Reply { text: "\n" } }

pub fn how_to_play() -> Reply { Reply { text: instructions } }

pub fn nothing_to_undo() -> Reply { Reply { text: "There's nothing to undo.\n" } }

pub fn apology(reason: Mistake) -> Reply {
  Reply { text: "Sorry, {printf.replace_control_chars(mistake(reason))}.\n" }
}

// This is handed the train's text, for the same reason as `puzzle` is.
pub fn farewell(train_text: Str) -> Reply {
  Reply { text: "To pick up from here, play {train_text}\n" }
}
