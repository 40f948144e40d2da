// What the program says to the player.
import ./breakpoint_graph { Graph }
import ./drawing
import ./notation { Mistake, spin_text, spins_text }
import ./referee { Verdict }
import ./request { Impossible, SpinRange, min_fortress_size }
import ./solver { Hint }
import ./train { Refusal, Spin, Train }

// A longer train's drawings would bury the answer, so they're left out unless they're asked for.
const max_illustrated = solver.max_by_hand

const max_quoted_chars = 40

pub const unquoted_spins =
  `put the train before --spins, and several spins in quotes, as in 3 -1 2 --spins "1-2 3"`

// This leaves room for a message's own words, and for 40 quoted characters of up to 4 bytes each.
spec fn is_short(message: [u8]) -> Bool { message.size <= 240 }

pub fn refusal(reason: Refusal) -> Text {
  claim is_short(result)

  match reason {
    :empty => "the train has no carriages"
    :too_long => "a train can have at most {train.max_carriages.with_commas()} carriages"
    :repeated(number) => "carriage {number} is repeated"
    :missing(number) => "carriage {number} is missing"
  }
}

pub fn mistake(reason: Mistake) -> Text {
  claim is_short(result)

  match reason {
    :not_a_carriage(word) =>
      "'{excerpt(word)}' isn't a carriage: write 3, or -3 if it faces backward"
    :not_a_spin(word) => "'{excerpt(word)}' isn't a spin: write its first and last place, as in 2-4"
    :off_the_train(word, size) =>
      "the spin {excerpt(word)} is off the train, whose places are 1 to {size}"
  }
}

fn excerpt(word: Str) -> Text {
  start = word.first_chars(max_quoted_chars)
  if start.size < word.size { "{start}..." } else { word }
}

pub fn impossible(reason: Impossible) -> Text {
  match reason {
    :too_short_for_fortress => "a fortress needs at least {min_fortress_size} carriages"
    :at_size(size, allowed) => "with {size} carriages, --fewest must be {range_text(allowed)}"
    :at_any_size(allowed) => "with that --obstacle, --fewest must be {range_text(allowed)}"
  }
}

fn range_text(range: SpinRange) -> Text {
  if range.low == range.high { "{range.low}" } else { "{range.low} to {range.high}" }
}

// Shows the sum that gives the minimum.
pub fn explanation(graph: Graph) -> Text {
  terms = [
    (" ", graph.gap_count, "gaps, counting both ends"),
    ("-", graph.cycle_count, "cycles"),
    ("+", graph.hurdles.count, "hurdles"),
    ("+", Int(graph.is_fortress()), "fortress"),
    ("=", graph.minimum(), "fewest spins"),
  ]

  width = "{graph.gap_count}".size
  terms.map(((sign, count, name)) => "{sign} {"{count}".pad_start(width)}  {name}\n").join("")
}

// The second line has just the spins, for a script to pick out.
pub fn solution(train: Train, spins: [Spin]) -> Text {
  var text = "Fewest spins: {spins.size}\n{spins_text(spins)}\n"
  if train.size() > max_illustrated { return text }

  var current = train
  for done, spin in spins {
    text.add("\nSpin {done + 1} of {spins.size}: {spin_text(spin)}\n{drawing.draw(current, spin)}")
    current.spin(spin)
  }

  text + "\nIn order:\n{drawing.draw(current)}"
}

pub fn hint(take train: Train) -> Text {
  // Finding the hint uses the train up, so only one that's short enough to draw is copied.
  drawn: Train? = if train.size() > max_illustrated { none } else { train }
  Hint { spin, spins_left } = solver.hint(train) else return "The train is already in order.\n"
  rest = if spins_left == 0 { "That's the last one" } else { "Then it takes {spins_left} more" }
  picture = drawn.map(short => drawing.draw(short, spin)) else ""
  "Spin {spin_text(spin)}. {rest}.\n{picture}"
}

pub fn outcome(verdict: Verdict) -> Text {
  claim result.starts_with(score_line(verdict))

  "{score(verdict)}\n{illustration(verdict.reached)}"
}

// Each number is the one that its words say it is. referee.judge has the claims on those numbers.
pub spec fn score_line(verdict: Verdict) -> [u8] {
  (made, left, fewest) = (verdict.spins_made, verdict.spins_left, verdict.fewest)
  spins = made.with_noun("spin")
  over = made + left - fewest
  match (verdict.is_solved, over == 0) {
    (true, true) => "Solved in {spins}, the fewest possible!\n"
    (true, false) => "Solved in {spins}. It can be done in {fewest}.\n"
    (false, true) =>
      "Not in order after {spins}. It takes {left} more, on course for the minimum of {fewest}.\n"
    (false, false) =>
      "Not in order after {spins}. It takes {left} more, {over} over the minimum of {fewest}.\n"
  }
}

fn score(verdict: Verdict) -> Text {
  made = verdict.spins_made.with_noun("spin")
  wasted = verdict.spins_wasted()
  if verdict.is_solved and wasted == 0 { return "Solved in {made}, the fewest possible!" }
  if verdict.is_solved {
    return "Solved in {made}. It can be done in {verdict.fewest}."
  }

  pace = if wasted == 0 { "on course for" } else { "{wasted} over" }
  "Not in order after {made}. It takes {verdict.spins_left} more, {pace} the minimum of {verdict.fewest}."
}

fn illustration(train: Train) -> Text {
  if train.size() > max_illustrated { "" } else { drawing.draw(train) }
}
