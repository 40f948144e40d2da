// The solver without any tuning. The fast one has to choose the very same spins.
import ./plain_graph { Graph, is_oriented, spin_between }
import ./train { Spin, Train }

pub fn hint(train: Train) -> Spin? {
  if train.size() > 22 { return next_spin(train) }
  List
      .filled_by(train.size(), at => Spin { start: at, end: at + 1 })
      .filter(turn => train.carriages[turn.start] == -turn.end)
      .filter(turn => solve(train.after([turn])).size < solve(train).size)
      .first()
    else next_spin(train)
}

fn next_spin(train: Train) -> Spin? {
  if train.is_sorted() { none } else { choose_spin(Graph(train)) }
}

pub fn solve(train: Train) -> List<Spin> {
  var current = copy train, spins = List<Spin>()
  while next_spin(current) is some(spin) {
    current.spin(spin)
    spins.push(spin)
  }

  spins
}

// The hurdles go first. A spin inside one cuts it, and a spin between two merges both away at the
// cost of a cycle. Cutting only from an odd number leaves an even one, which can't be a fortress.
fn choose_spin(graph: Graph) -> Spin {
  hurdles = graph.hurdles
  if hurdles.is_empty() {
    return best_spin(graph) else panic("an unsorted train has a hurdle or an oriented arc")
  }

  if hurdles.size % 2 == 1 and hurdles.first_where(hurdle => not hurdle.is_super) is some(simple) {
    return graph.spin_of(2 * simple.gap)
  }

  // Merging two neighbors could turn what's around them into a new hurdle, so take opposite ones.
  // In a fortress of three that can't be avoided, which is why it costs one more spin.
  spin_between(hurdles[0].gap, hurdles[hurdles.size / 2].gap)
}

// Returns none if no arc is oriented.
pub fn best_spin(graph: Graph) -> Spin? {
  point_count = 2 * graph.gap_count()

  // An arc's gain is what flipping it adds to the number of oriented arcs, and its score is the
  // total gain of the arcs that cross it. Those have exactly one end between its own ends.
  var gain_before = List.filled(point_count, i32(0)), gain_so_far = 0
  var closed = PrefixSums(point_count), closed_gain = 0
  var best: Spin? = none, best_score = Int.min_value()
  for point in 0..point_count {
    partner = graph.partner(point)
    gain = if is_oriented(point, partner) { -1 } else { 1 }
    gain_before[point] = i32(gain_so_far)

    if partner < point {
      if is_oriented(point, partner) {
        ends_inside = gain_so_far - gain_before[partner + 1]
        arcs_inside = closed_gain - closed.sum_below(partner)
        score = ends_inside - 2 * arcs_inside
        if score > best_score { (best, best_score) = (graph.spin_of(point), score) }
      }

      closed.add(partner, i32(gain))
      closed_gain += gain
    }

    gain_so_far += gain
  }

  best
}

// A Fenwick tree. Node i has the sum of the items from i & (i + 1) to i.
type PrefixSums { nodes: List<i32> }

fn PrefixSums.new(size: Size) -> PrefixSums { PrefixSums { nodes: List.filled(size, i32(0)) } }

fn PrefixSums.add(edit self, index: Size, amount: i32) {
  var node: Int = index
  while node < @nodes.size {
    @nodes[node] += amount
    node |= node + 1
  }
}

fn PrefixSums.sum_below(self, index: Size) -> Int {
  var sum = 0, end: Int = index
  while end > 0 {
    sum += @nodes[end - 1]
    end &= end - 1
  }

  sum
}

test "prefix sums agree with a plain list" (additions: List<(u8, i8)>, index: u8) {
  var sums = PrefixSums(256), plain = List.filled(256, 0)
  for (at, amount) in additions {
    sums.add(at, amount)
    plain[at] += amount
  }

  expect sums.sum_below(index) == plain[..index].sum()
}
