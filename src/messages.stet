// What the program says to the player.
import ./breakpoint_graph { Graph }
import ./notation { Mistake }
import ./train { Refusal }

pub fn refusal(reason: Refusal) -> Text {
  match reason {
    :empty => "the train has no carriages"
    :too_long => "a train can have at most {train.max_carriages.with_commas()} carriages"
    :repeated(number) => "carriage {number} is repeated"
    :missing(number) => "carriage {number} is missing"
  }
}

pub fn mistake(reason: Mistake) -> Text {
  match reason {
    :not_a_carriage(word) => "'{word}' isn't a carriage: write 3, or -3 if it faces backward"
    :not_a_spin(word) => "'{word}' isn't a spin: write its first and last place, as in 2-4"
    :off_the_train(word, size) => "the spin {word} is off the train, whose places are 1 to {size}"
  }
}

// Shows the sum that gives the minimum.
pub fn explanation(graph: Graph) -> Text {
  terms = [
    (" ", graph.gap_count(), "gaps, counting both ends"),
    ("-", graph.cycle_count, "cycles"),
    ("+", graph.hurdles.size, "hurdles"),
    ("+", Int(graph.is_fortress()), "fortress"),
    ("=", graph.minimum(), "fewest spins"),
  ]

  width = "{graph.gap_count()}".size
  terms.map(((sign, count, name)) => "{sign} {"{count}".pad_start(width)}  {name}\n").join("")
}
