// Finds the hurdles among a breakpoint graph's cycles.
//
// Cycles whose gaps interleave form a component. One that has no oriented arc is stuck, unless it's
// a single gap that's already right: no spin splits any of its cycles. Bend the train into a
// circle, and look only at the gaps of stuck components. A hurdle is one whose gaps form a single
// run.

pub data Cycle { first_gap: u32, last_gap: u32, is_oriented: Bool }

// `gap` is any one of its gaps. Removing a superhurdle would make another component a hurdle.
pub data Hurdle { gap: Int, is_super: Bool }

// A component goes by the index of its first cycle, which is its root.
type Component { root: u32, last_gap: u32, is_oriented: Bool }

type Run { root: u32, gap: u32 }

// Returns the hurdles in their order around the circle. `cycles` is in order of first gaps, and
// `cycle_of` has the index of each gap's cycle.
pub fn find(cycles: [Cycle], cycle_of: [u32]) -> List<Hurdle> {
  runs = stuck_runs(stuck_roots(cycles, cycle_of), cycle_of)
  var run_counts = List.filled(cycles.size, u32(0))
  for run in runs { run_counts[run.root] += 1 }

  var hurdles = List<Hurdle>()
  for at, run in runs {
    if run_counts[run.root] > 1 { continue }

    // Without this run, the two beside it would become one.
    before = runs[(at + runs.size - 1) % runs.size].root
    after = runs[(at + 1) % runs.size].root
    hurdles.push(Hurdle { gap: run.gap, is_super: before == after and run_counts[before] == 2 })
  }

  hurdles
}

// For each cycle, returns the root of its component if that's stuck.
fn stuck_roots(cycles: [Cycle], cycle_of: [u32]) -> List<u32?> {
  // A cycle's parent is an earlier cycle of its component, or itself if it's the root.
  var parents = List.filled_by(cycles.size, index => u32(index))
  var roots = List<u32?>.filled(cycles.size, none)

  // These components have gaps on both sides of the sweep. Each one lies inside the one before it.
  var open = List<Component>()
  for gap, index in cycle_of {
    cycle = cycles[index]
    if cycle.first_gap == cycle.last_gap { continue }

    var component = if gap == cycle.first_gap {
      Component { root: index, last_gap: cycle.last_gap, is_oriented: cycle.is_oriented }
    } else {
      open.pop() else panic("a cycle's component stays open until its last gap")
    }

    // Whatever has begun since this gap's component did, and hasn't ended, interleaves with it.
    while component.root > index {
      outer = open.pop() else panic("a cycle's component stays open until its last gap")
      parents[component.root] = outer.root
      component = outer.joined_with(component)
    }

    if gap < component.last_gap {
      open.push(component)
    } else if not component.is_oriented {
      roots[component.root] = component.root
    }
  }

  for index, parent in parents { roots[index] = roots[parent] }
  roots
}

fn Component.joined_with(self, inner: Component) -> Component {
  Component {
    root: @root,
    last_gap: max(@last_gap, inner.last_gap),
    is_oriented: @is_oriented or inner.is_oriented,
  }
}

fn stuck_runs(roots: [u32?], cycle_of: [u32]) -> List<Run> {
  var runs = List<Run>()
  for gap, index in cycle_of {
    if roots[index] is some(root) and runs.last()?.root != root {
      runs.push(Run { root, gap: u32(gap) })
    }
  }

  // On the circle, the last run leads into the first.
  if runs.size > 1 and runs[0].root == runs[runs.size - 1].root { runs.truncate(runs.size - 1) }
  runs
}
