// Sorts a train by picking, again and again, a spin that lowers its minimum by one.
//
// The theory behind the choice isn't proved here, so each answer is checked before it's given out.
import ./arcs
import ./breakpoint_graph { Graph, spin_between, train_decides_graph }
import ./hurdles { Hurdles }
import ./oriented
import ./parts
import ./arc_scores
import ./train { Spin, Train, is_in_order, replayed, row_decides_train }

// The longest train that people work by hand.
pub const max_by_hand = 22

pub fn minimum(train: Train) -> Int {
  // It doesn't matter whether the graph is new, or has been updated for a spin.
  claim every graph: Graph {
    if graph.is_of(train) { graph.minimum() == result }
  }

  new_graph = Graph(train)
  prove every graph: Graph {
    if graph.is_of(train) { identical(graph, new_graph) }
  } by {
    train_decides_graph(train, graph, new_graph)
  }

  new_graph.minimum()
}

// The first spin of a shortest solution, and the minimum after it.
pub data Hint { spin: Spin, spins_left: Int }

// Returns none if the train is sorted. The hint is tried on the train itself, to save a copy.
pub fn hint(take train: Train) -> Hint? {
  claim (result is none) == is_in_order((old train).row())
  claim if result is some(found) { found.spins_left == minimum(old train) - 1 }
  claim if result is some(found) { found.spin.end <= (old train).size() }

  // The hint lowers the minimum by one, as worked out afresh for the train that it leaves.
  claim if result is some(found)
      and (old train).after([found.spin]) returns spun
      and minimum(spun) returns left {
    left == minimum(old train) - 1
  }

  // If a short train has an easy turn that wastes no spin, the hint is that or an earlier one.
  claim every turn: Spin {
    if (old train).size() <= 22
        and is_easy_turn(old train, turn)
        and (old train).after([turn]) returns turned
        and minimum(turned) returns left
        and left == minimum(old train) - 1 {
      result is some(found) and is_easy_turn(old train, found.spin) and found.spin.end <= turn.end
    }
  }

  if train.is_sorted() { return none }
  graph = Graph(train)
  spins_left = graph.minimum() - 1
  spin = easy_turn(train, spins_left) else choose_spin(train, graph)
  spun_graph = graph.after(edit train, spin)
  if spun_graph.minimum() != spins_left { panic("the hint would waste a spin") }
  prove train.row() == replayed((old train).row(), [spin])
  prove every other: Train {
    if other.row() == train.row() { identical(other, train) }
  } by {
    row_decides_train(train, other)
  }

  Hint { spin, spins_left }
}

// An easy turn spins one carriage that stands backward at its own place.
spec fn is_easy_turn(train: Train, spin: Spin) -> Bool {
  spin.start + 1 == spin.end <= train.carriages.size and train.carriages[spin.start] == -spin.end
}

// Returns the first easy turn that leaves a minimum of `spins_left`, or none for a long train.
// Each has to be tried, since it may waste a spin, as turning the 2 in -3 -2 -1 does.
fn easy_turn(train: Train, spins_left: Int) -> Spin? {
  if train.size() > max_by_hand { return none }
  for at, carriage in train.carriages {
    turn = Spin { start: at, end: at + 1 }
    if carriage == -(at + 1) and minimum((copy train).after([turn])) == spins_left { return turn }
  }

  none
}

pub fn solve(train: Train) -> List<Spin> {
  claim is_in_order(replayed(train.row(), result))
  claim result.size == minimum(train)

  graph = Graph(train)
  total = graph.minimum()
  spins = choose_spins(train, graph)
  if spins.size != total { panic("the solution would waste a spin") }
  if not train.after(spins).is_sorted() { panic("the solution doesn't sort the train") }
  spins
}

fn choose_spins(take train: Train, take graph: Graph) -> List<Spin> {
  proved require graph.is_of(train)

  var spins = List<Spin>()
  total = graph.minimum()
  while spins.size < total {
    if graph.hurdles.count == 0 and train.size() <= arc_scores.max_scored_size {
      arc_scores.solve(train, edit spins)
      break
    }

    if graph.hurdles.count > few_hurdles and gap_to_cut(graph.hurdles) is none {
      merges = merges_of(graph.hurdles)
      train = train.after(merges)
      graph = Graph(train)
      spins.extend(merges)
    } else {
      spin = choose_spin(train, graph)
      graph = graph.after(edit train, spin)
      spins.push(spin)
    }
  }

  spins
}

// The hurdles go first. A spin inside one cuts it, and a spin between two merges both away at the
// cost of a cycle. Cutting only from an odd number leaves an even one, which can't be a fortress.
fn choose_spin(train: Train, graph: Graph) -> Spin {
  hurdles = graph.hurdles
  if hurdles.count == 0 {
    return oriented.best_spin(train, parts.count_for(train.size()))
      else panic("an unsorted train has a hurdle or an oriented arc")
  }

  if gap_to_cut(hurdles) is some(gap) {
    return spin_between(gap, arcs.gap_ahead(train, arcs.leaving(train, gap)))
  }

  // Merging two neighbors could turn what's around them into a new hurdle, so take opposite ones.
  // In a fortress of three that can't be avoided, which is why it costs one more spin.
  spin_between(hurdles.gap(0), hurdles.gap(hurdles.count / 2))
}

fn gap_to_cut(hurdles: Hurdles) -> Int? {
  if hurdles.count % 2 == 1 { hurdles.first_simple() } else { none }
}

// With more hurdles than this, a merge only moves the others, and leaves none to cut.
const few_hurdles = 3

// Returns what choose_spin would choose, until only a few hurdles are left. Up to then, there's no
// need for a new graph.
simd fn merges_of(hurdles: Hurdles) -> List<Spin> {
  // From `first` on, the list has two gaps for each hurdle that's left.
  var gaps = hurdles.end_gaps(), spins = List<Spin>(), first = 0
  while gaps.size - first > 2 * few_hurdles {
    // This is the first gap of the hurdle that's halfway along, as in choose_spin.
    hurdles_left = (gaps.size - first) / 2
    opposite = first + 2 * (hurdles_left / 2)
    spins.push(spin_between(gaps[first], gaps[opposite]))

    // Those between the two are turned around, and take the opposite one's room in the list.
    mirror = gaps[first] + gaps[opposite]
    edit between = gaps[first + 2..opposite + 2]
    between.reverse()
    for edit gap in between { gap = mirror - gap }
    first += 4  // Two hurdles are gone, with two gaps each.
  }

  spins
}
