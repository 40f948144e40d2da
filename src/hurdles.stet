// Finds the hurdles in a breakpoint graph.
//
// Cycles whose gaps interleave form a component. One that has no oriented arc is stuck, unless it's
// a single gap that's already right: no spin splits any of its cycles. Bend the train into a
// circle, and look only at the gaps of stuck components. A hurdle is one whose gaps form a single
// run. It's a superhurdle if removing it would make another component a hurdle.
//
// A component spans a stretch whose carriages have consecutive numbers. So components nest in the
// same way by their arcs as by their gaps, and one sweep along the arcs finds them all.
import ./arcs { arc_of }
import ./bits { Bits }
import ./train { Train }

// A hurdle goes by its first gap.
pub type Hurdles { pub readonly count: Int = 0, all: Bits, pub readonly supers: Bits }

// The hurdles are in order along the train.
pub fn Hurdles.gap(self, index: Int) -> Int { @all.nth(index) else panic("there's no such hurdle") }

// Returns the first that isn't a superhurdle.
pub fn Hurdles.first_simple(self) -> Int? { @all.first_not_in(@supers) }

pub fn Hurdles.is_fortress(self) -> Bool { @count % 2 == 1 and @first_simple() is none }

// A component, or as much of one as the sweep knows.
type Component { first_arc: u32, last_arc: u32, is_oriented: Bool }

pub simd fn find(train: Train) -> Hurdles {
  var census = Census(arcs.count(train))

  // These components have arcs on both sides of the sweep. Each one lies inside the one before it.
  var open = List<Component>()
  for index in 0..arcs.count(train).ceil_div(64) {
    kinds = arcs.kinds(train, index)
    bits.each_member(kinds.broken, index, arc => {
      (ahead, behind) = (arc_of(arcs.next(train, arc)), arc_of(arcs.next(train, ~arc)))
      known = Component {
        first_arc: u32(min(ahead, behind)),
        last_arc: u32(max(ahead, behind)),
        is_oriented: kinds.oriented & bits.bit_of(arc) != 0,
      }

      census.pass(arc)
      component = join(edit open, arc, known)
      if arc < component.last_arc { open.push(component) } else { census.add(component, train) }
    })
  }

  census.finish()
}

// Whatever has begun since this arc's component did, and hasn't ended, interleaves with it.
inline fn join(edit open: List<Component>, arc: Int, known: Component) -> Component {
  var joined = Component { ..known, first_arc: u32(arc) }
  while joined.first_arc > known.first_arc {
    outer = open.pop() else panic("a component stays open until its last arc")
    joined.first_arc = outer.first_arc
    joined.last_arc = max(joined.last_arc, outer.last_arc)
    joined.is_oriented |= outer.is_oriented
  }

  joined
}

// A stuck component. A bay is a space between two of its arcs that has other stuck ones in it.
type Stuck {
  first_gap: Int = 0,
  size: Int = 0,  // This counts it and the stuck components inside it.
  bay_count: Int = 0,
  in_first_bay: Int = 0,
}

inline fn Hurdles.add(edit self, stuck: Stuck) {
  @all.add(stuck.first_gap)
  @count += 1
}

// How many stuck components had ended when the sweep came to this arc.
type Tally { arc: i32, stuck_count: u32 }

// Is told of each component as it ends, and picks out the hurdles.
type Census {
  hurdles: Hurdles,
  stuck_count: u32 = 0,
  // There's a tally wherever the count differs from that at the open components' previous arc.
  tally: Tally = Tally { arc: -1, stuck_count: 0 },
  earlier_tallies: List<Tally> = [],
  first: Stuck = Stuck {},
  next_to_last: Stuck = Stuck {},
  last: Stuck = Stuck {},
}

fn Census.new(gap_count: Size) -> Census {
  Census { hurdles: Hurdles { all: Bits(gap_count), supers: Bits(gap_count) } }
}

inline fn Census.pass(edit self, arc: Int) {
  if @tally.stuck_count == @stuck_count { return }
  @earlier_tallies.push(@tally)
  @tally = Tally { arc: i32(arc), stuck_count: @stuck_count }
}

inline fn Census.pop_tally(edit self) -> Tally {
  replace(edit @tally, @earlier_tallies.pop() else panic("the first tally is before every arc"))
}

inline fn Census.add(edit self, component: Component, train: Train) {
  first_arc = Int(component.first_arc)
  var bay_count = 0, after_first_bay = @stuck_count
  while @tally.arc > first_arc {
    after_first_bay = @pop_tally().stuck_count
    bay_count += 1
  }

  before = Int(@tally.stuck_count)
  if @tally.arc == first_arc { _ = @pop_tally() }
  if component.is_oriented { return }

  @stuck_count += 1
  ends = (arcs.gap_ahead(train, ~first_arc), arcs.gap_ahead(train, component.last_arc))
  stuck = Stuck {
    first_gap: min(ends.0, ends.1),
    size: @stuck_count - before,
    bay_count,
    in_first_bay: after_first_bay - before,
  }

  // This takes it that something else is stuck outside. `finish` deals with the exceptions.
  if stuck.size == 1 { @hurdles.add(stuck) }
  if stuck.size == 2 { @hurdles.supers.add(@last.first_gap) }
  if @stuck_count == 1 { @first = stuck }
  (@next_to_last, @last) = (@last, stuck)
}

// Joins the train's ends into a circle, which only matters to the outermost stuck components.
fn Census.finish(take self) -> Hurdles {
  (first, next_to_last, last, total) = (@first, @next_to_last, @last, Int(@stuck_count))
  var hurdles = take @hurdles

  // Of two components that face each other, the one with a single bay protects the other.
  is_last_protected = next_to_last.size == total - 1 and next_to_last.bay_count == 1
  if is_last_protected { hurdles.supers.add(last.first_gap) }
  if last.size == total - 1 and last.bay_count == 1 { hurdles.supers.add(first.first_gap) }

  // One that surrounds all the others has only as many runs as bays.
  if last.size == total and last.bay_count == 1 {
    hurdles.add(last)
    if total == 2 { hurdles.supers.remove(first.first_gap) }
  } else if last.size == total and last.bay_count == 2 {
    if last.in_first_bay == 1 { hurdles.supers.add(first.first_gap) }
    if last.in_first_bay == total - 2 { hurdles.supers.add(next_to_last.first_gap) }
  }

  hurdles
}
