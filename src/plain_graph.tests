// The breakpoint graph as it was before tuning, which the tests compare the fast one with.
//
// Gap g has the point 2g on its left side and 2g + 1 on its right, and an arc joins two points.
import ./train { Spin, Train }

pub type Graph {
  partners: List<u32>,  // For each point, this has the other end of its arc.
  pub readonly cycle_count: Int,
  pub readonly hurdles: List<Hurdle>,
}

pub fn Graph.new(train: Train) -> Graph {
  partners = join_arcs(train)
  (cycles, cycle_of) = find_cycles(partners)
  Graph { partners, cycle_count: cycles.size, hurdles: find_hurdles(cycles, cycle_of) }
}

// The fewest spins that sort the train, by Hannenhalli and Pevzner's theorem.
pub fn Graph.minimum(self) -> Int {
  @gap_count() - @cycle_count + @hurdles.size + Int(@is_fortress())
}

pub fn Graph.is_fortress(self) -> Bool {
  @hurdles.size % 2 == 1 and @hurdles.all(hurdle => hurdle.is_super)
}

pub fn Graph.gap_count(self) -> Int { @partners.size / 2 }

pub fn Graph.partner(self, point: Int) -> Int { @partners[point] }

// The spin that breaks the gaps at both ends of this point's arc, which can't be the same gap.
pub fn Graph.spin_of(self, point: Int) -> Spin {
  spin_between(gap_of(point), gap_of(@partner(point)))
}

pub fn spin_between(gap: Int, other_gap: Int) -> Spin {
  Spin { start: min(gap, other_gap), end: max(gap, other_gap) }
}

fn gap_of(point: Int) -> Int { point >> 1 }

pub fn is_oriented(point: Int, partner: Int) -> Bool { (point ^ partner) & 1 == 0 }

fn join_arcs(train: Train) -> List<u32> {
  // homes[p] is the point that becomes point p once the train is sorted.
  point_count = 2 * train.size() + 2
  var homes = List.filled(point_count, u32(0))
  homes[point_count - 1] = u32(point_count - 1)
  for at, carriage in train.carriages {
    number = Int(carriage).abs()
    backward = Int(carriage < 0)
    homes[2 * number - 1] = u32(2 * at + 1 + backward)
    homes[2 * number] = u32(2 * at + 2 - backward)
  }

  var partners = List.filled(point_count, u32(0))
  for point in 0..point_count { partners[homes[point]] = homes[point ^ 1] }
  partners
}

// Returns the cycles in order of their first gaps, and the index of each gap's cycle.
fn find_cycles(partners: [u32]) -> (List<Cycle>, List<u32>) {
  unvisited = u32.max_value()
  var cycles = List<Cycle>(), cycle_of = List.filled(partners.size / 2, unvisited)
  for first_gap in 0..cycle_of.size {
    if cycle_of[first_gap] != unvisited { continue }

    var point = 2 * first_gap, last_gap = first_gap, has_oriented_arc = false
    loop {
      partner = Int(partners[point])
      cycle_of[gap_of(partner)] = u32(cycles.size)
      last_gap = max(last_gap, gap_of(partner))
      has_oriented_arc |= is_oriented(point, partner)
      point = partner ^ 1  // This crosses the gap.
      if gap_of(point) == first_gap { break }
    }

    cycles.push(Cycle {
      first_gap: u32(first_gap),
      last_gap: u32(last_gap),
      is_oriented: has_oriented_arc,
    })
  }

  (cycles, cycle_of)
}

data Cycle { first_gap: u32, last_gap: u32, is_oriented: Bool }

// `gap` is any one of its gaps. Removing a superhurdle would make another component a hurdle.
pub data Hurdle { gap: Int, is_super: Bool }

// A component goes by the index of its first cycle, which is its root.
type Component { root: u32, last_gap: u32, is_oriented: Bool }

type Run { root: u32, gap: u32 }

// Returns the hurdles in their order around the circle. `cycles` is in order of first gaps, and
// `cycle_of` has the index of each gap's cycle.
fn find_hurdles(cycles: [Cycle], cycle_of: [u32]) -> List<Hurdle> {
  runs = stuck_runs(stuck_roots(cycles, cycle_of), cycle_of)
  var run_counts = List.filled(cycles.size, u32(0))
  for run in runs { run_counts[run.root] += 1 }

  var hurdles = List<Hurdle>()
  for at, run in runs {
    if run_counts[run.root] > 1 { continue }

    // Without this run, the two beside it would become one.
    before = runs[(at + runs.size - 1) % runs.size].root
    after = runs[(at + 1) % runs.size].root
    hurdles.push(Hurdle { gap: run.gap, is_super: before == after and run_counts[before] == 2 })
  }

  hurdles
}

// For each cycle, returns the root of its component if that's stuck.
fn stuck_roots(cycles: [Cycle], cycle_of: [u32]) -> List<u32?> {
  // A cycle's parent is an earlier cycle of its component, or itself if it's the root.
  var parents = List.filled_by(cycles.size, index => u32(index))
  var roots = List<u32?>.filled(cycles.size, none)

  // These components have gaps on both sides of the sweep. Each one lies inside the one before it.
  var open = List<Component>()
  for gap, index in cycle_of {
    cycle = cycles[index]
    if cycle.first_gap == cycle.last_gap { continue }

    var component = if gap == cycle.first_gap {
      Component { root: index, last_gap: cycle.last_gap, is_oriented: cycle.is_oriented }
    } else {
      open.pop() else panic("a cycle's component stays open until its last gap")
    }

    // Whatever has begun since this gap's component did, and hasn't ended, interleaves with it.
    while component.root > index {
      outer = open.pop() else panic("a cycle's component stays open until its last gap")
      parents[component.root] = outer.root
      component = outer.joined_with(component)
    }

    if gap < component.last_gap {
      open.push(component)
    } else if not component.is_oriented {
      roots[component.root] = component.root
    }
  }

  for index, parent in parents { roots[index] = roots[parent] }
  roots
}

fn Component.joined_with(self, inner: Component) -> Component {
  Component {
    root: @root,
    last_gap: max(@last_gap, inner.last_gap),
    is_oriented: @is_oriented or inner.is_oriented,
  }
}

fn stuck_runs(roots: [u32?], cycle_of: [u32]) -> List<Run> {
  var runs = List<Run>()
  for gap, index in cycle_of {
    if roots[index] is some(root) and runs.last()?.root != root {
      runs.push(Run { root, gap: u32(gap) })
    }
  }

  // On the circle, the last run leads into the first.
  if runs.size > 1 and runs[0].root == runs[runs.size - 1].root { runs.truncate(runs.size - 1) }
  runs
}
