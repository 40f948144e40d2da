// Chooses a spin for a train that has no hurdles.
//
// Any oriented arc's spin adds a cycle, but it may also make a hurdle. Bergeron showed that it
// never does if it leaves as many oriented arcs as any other would ("A very elementary presentation
// of the Hannenhalli-Pevzner theory", 2001). A spin flips the orientation of just the arcs that
// cross its own, so one sweep can score every arc without trying any, in O(n log n) time.
import ./breakpoint_graph { spin_between }
import ./train { Spin, Train }

// Gap g has the point 2g on its left side and 2g + 1 on its right.
fn partner_of(train: Train, point: Int) -> Int {
  carriage = train.carriage_at((point + 1) / 2)
  place = train.place_of(if point % 2 == 0 { carriage + 1 } else { 1 - carriage })
  if place > 0 { 2 * place - 1 } else { -2 * place }
}

fn is_oriented(point: Int, partner: Int) -> Bool { (point ^ partner) & 1 == 0 }

// Returns none if no arc is oriented.
pub fn best_spin(train: Train) -> Spin? {
  point_count = 2 * (train.size() + 1)

  // An arc's gain is what flipping it adds to the number of oriented arcs, and its score is the
  // total gain of the arcs that cross it. Those have exactly one end between its own ends.
  var gain_before = List.filled(point_count, i32(0)), gain_so_far = 0
  var closed = PrefixSums(point_count), closed_gain = 0
  var best: Spin? = none, best_score = Int.min_value()
  for point in 0..point_count {
    partner = partner_of(train, point)
    gain = if is_oriented(point, partner) { -1 } else { 1 }
    gain_before[point] = i32(gain_so_far)

    if partner < point {
      if is_oriented(point, partner) {
        ends_inside = gain_so_far - gain_before[partner + 1]
        arcs_inside = closed_gain - closed.sum_below(partner)
        score = ends_inside - 2 * arcs_inside
        if score > best_score {
          (best, best_score) = (spin_between(point / 2, partner / 2), score)
        }
      }

      closed.add(partner, i32(gain))
      closed_gain += gain
    }

    gain_so_far += gain
  }

  best
}

// A Fenwick tree. Node i has the sum of the items from i & (i + 1) to i.
type PrefixSums { nodes: List<i32> }

fn PrefixSums.new(size: Size) -> PrefixSums { PrefixSums { nodes: List.filled(size, i32(0)) } }

fn PrefixSums.add(edit self, index: Size, amount: i32) {
  var node: Int = index
  while node < @nodes.size {
    @nodes[node] += amount
    node |= node + 1
  }
}

fn PrefixSums.sum_below(self, index: Size) -> Int {
  var sum = 0, end: Int = index
  while end > 0 {
    sum += @nodes[end - 1]
    end &= end - 1
  }

  sum
}
