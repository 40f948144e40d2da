// The breakpoint graph of Hannenhalli and Pevzner, built in linear time.
//
// Picture a fixed carriage 0 before a train of n carriages, and a fixed n + 1 after it. That makes
// n + 1 gaps, numbered from 0, and a spin can break any two of them. Gap g has the point 2g on its
// left side and 2g + 1 on its right, so each point is one end of a carriage. An arc joins two
// points that will touch once the train is sorted. Following arcs and gaps in turn leads around a
// cycle.
//
// An arc is oriented if its points are on the same side of their gaps. Spinning what's between
// those gaps then brings the points together, and splits their cycle in two.
import ./hurdles { Cycle, Hurdle }
import ./train { Spin, Train }

pub type Graph {
  partners: List<u32>,  // For each point, this has the other end of its arc.
  pub readonly cycle_count: Int,
  pub readonly hurdles: List<Hurdle>,
}

pub fn Graph.new(train: Train) -> Graph {
  partners = join_arcs(train)
  (cycles, cycle_of) = find_cycles(partners)
  Graph { partners, cycle_count: cycles.size, hurdles: hurdles.find(cycles, cycle_of) }
}

// The fewest spins that sort the train, by Hannenhalli and Pevzner's theorem.
pub fn Graph.minimum(self) -> Int {
  @gap_count() - @cycle_count + @hurdles.size + Int(@is_fortress())
}

pub fn Graph.is_fortress(self) -> Bool {
  @hurdles.size % 2 == 1 and @hurdles.all(hurdle => hurdle.is_super)
}

pub fn Graph.gap_count(self) -> Int { @partners.size / 2 }

pub fn Graph.partner(self, point: Int) -> Int { @partners[point] }

// The spin that breaks the gaps at both ends of this point's arc, which can't be the same gap.
pub fn Graph.spin_of(self, point: Int) -> Spin {
  spin_between(gap_of(point), gap_of(@partner(point)))
}

pub fn spin_between(gap: Int, other_gap: Int) -> Spin {
  Spin { start: min(gap, other_gap), end: max(gap, other_gap) }
}

fn gap_of(point: Int) -> Int { point >> 1 }

pub fn is_oriented(point: Int, partner: Int) -> Bool { (point ^ partner) & 1 == 0 }

fn join_arcs(train: Train) -> List<u32> {
  // homes[p] is the point that becomes point p once the train is sorted.
  point_count = 2 * train.size() + 2
  var homes = List.filled(point_count, u32(0))
  homes[point_count - 1] = u32(point_count - 1)
  for at, carriage in train.carriages {
    number = Int(carriage).abs()
    backward = Int(carriage < 0)
    homes[2 * number - 1] = u32(2 * at + 1 + backward)
    homes[2 * number] = u32(2 * at + 2 - backward)
  }

  var partners = List.filled(point_count, u32(0))
  for point in 0..point_count { partners[homes[point]] = homes[point ^ 1] }
  partners
}

// Returns the cycles in order of their first gaps, and the index of each gap's cycle.
fn find_cycles(partners: [u32]) -> (List<Cycle>, List<u32>) {
  unvisited = u32.max_value()
  var cycles = List<Cycle>(), cycle_of = List.filled(partners.size / 2, unvisited)
  for first_gap in 0..cycle_of.size {
    if cycle_of[first_gap] != unvisited { continue }

    var point = 2 * first_gap, last_gap = first_gap, has_oriented_arc = false
    loop {
      partner = Int(partners[point])
      cycle_of[gap_of(partner)] = u32(cycles.size)
      last_gap = max(last_gap, gap_of(partner))
      has_oriented_arc |= is_oriented(point, partner)
      point = partner ^ 1  // This crosses the gap.
      if gap_of(point) == first_gap { break }
    }

    cycles.push(Cycle {
      first_gap: u32(first_gap),
      last_gap: u32(last_gap),
      is_oriented: has_oriented_arc,
    })
  }

  (cycles, cycle_of)
}
