// Finds the hurdles in a breakpoint graph.
//
// Cycles whose gaps interleave form a component. One that has no oriented arc is stuck, unless it's
// a single gap that's already right: no spin splits any of its cycles. Bend the train into a
// circle, and look only at the gaps of stuck components. A hurdle is one whose gaps form a single
// run. It's a superhurdle if removing it would make another component a hurdle.
//
// A component spans a stretch whose carriages have consecutive numbers. So components nest in the
// same way by their arcs as by their gaps, and one sweep along the arcs finds them all.
import ./arcs { arc_of }
import ./bits { Bits }
import ./train { Train }

// A hurdle goes by its first gap.
pub type Hurdles {
  pub readonly count: Int = 0,
  all: Bits,
  last_gaps: Bits,
  pub readonly supers: Bits,
}

// The hurdles are in order along the train.
pub fn Hurdles.gap(self, index: Int) -> Int { @all.nth(index) else panic("there's no such hurdle") }

// Returns the first and the last gap of each in turn. So that they're in order, a hurdle that
// surrounds the others has its first gap twice.
pub fn Hurdles.end_gaps(self) -> List<Int> {
  var gaps = List<Int>()
  last_gaps = @last_gaps.members()
  for index, gap in @all.members() { gaps.extend([gap, last_gaps[index]]) }
  gaps
}

// Returns the first that isn't a superhurdle.
pub fn Hurdles.first_simple(self) -> Int? { @all.first_not_in(@supers) }

pub fn Hurdles.is_fortress(self) -> Bool { @count % 2 == 1 and @first_simple() is none }

// A component, or as much of one as the sweep knows.
type Component { first_arc: u32, last_arc: u32, is_oriented: Bool }

const outside = Component { first_arc: 0, last_arc: u32.max_value(), is_oriented: true }

inline fn Component.absorb(edit self, later: Component) {
  @last_arc = max(@last_arc, later.last_arc)
  @is_oriented |= later.is_oriented
}

// `tangle` has the arcs of some cycles that are known to be in one component.
pub simd fn find(train: Train, tangle: Bits?) -> Hurdles {
  var census = Census(arcs.count(train))
  of_tangle = tangle.map(tangled => component_of(tangled, train)) else outside

  // These components have arcs on both sides of the sweep. Each one lies inside the one before it.
  var outer = List<Component>(), inner = outside
  var neighbors = arcs.Neighbors {}
  for index in 0..arcs.count(train).ceil_div(64) {
    // It's enough to visit both ends of each run of the tangle's arcs.
    (tangled, run_ends) = tangle.map(all => (all.words[index], all.run_ends(index))) else (0, 0)
    kinds = if ~tangled == 0 { arcs.Kinds {} } else { arcs.kinds(train, index) }
    loose = kinds.broken & ~tangled
    if loose != 0 { neighbors.find(train, index) }

    bits.each_member(loose | run_ends, index, arc => {
      known = if tangled & bits.bit_of(arc) != 0 {
        of_tangle
      } else {
        Component {
          first_arc: neighbors.lower[arc & 63],
          last_arc: neighbors.higher[arc & 63],
          is_oriented: kinds.oriented & bits.bit_of(arc) != 0,
        }
      }

      census.pass(arc)
      if known.first_arc >= arc {
        outer.push(replace(edit inner, Component { ..known, first_arc: u32(arc) }))
        return
      }

      // Whatever has begun since this arc's component did, and hasn't ended, interleaves with it.
      inner.absorb(known)
      while inner.first_arc > known.first_arc {
        begun_since = replace(edit inner, outer.pop() else panic("`outside` begins first"))
        inner.absorb(begun_since)
      }

      if inner.last_arc == arc {
        census.add(replace(edit inner, outer.pop() else panic("`outside` never ends")), train)
      }
    })
  }

  census.finish()
}

fn component_of(tangle: Bits, train: Train) -> Component {
  var is_oriented = false
  for index, word in tangle.words {
    is_oriented = word & arcs.kinds(train, index).oriented != 0
    if is_oriented { break }
  }

  (some(first), some(last)) = (tangle.nth(0), tangle.last()) else panic("a tangle isn't empty")
  Component { first_arc: u32(first), last_arc: u32(last), is_oriented }
}

// A stuck component. A bay is a space between two of its arcs that has other stuck ones in it.
type Stuck {
  first_gap: Int = 0,
  last_gap: Int = 0,
  size: Int = 0,  // This counts it and the stuck components inside it.
  bay_count: Int = 0,
  in_first_bay: Int = 0,
}

inline fn Hurdles.add(edit self, stuck: Stuck) {
  @all.add(stuck.first_gap)
  @last_gaps.add(stuck.last_gap)
  @count += 1
}

// How many stuck components had ended when the sweep came to this arc.
type Tally { arc: i32, stuck_count: u32 }

// Is told of each component as it ends, and picks out the hurdles.
type Census {
  hurdles: Hurdles,
  stuck_count: u32 = 0,
  // There's a tally wherever the count differs from that at the open components' previous arc.
  tally: Tally = Tally { arc: -1, stuck_count: 0 },
  earlier_tallies: List<Tally> = [],
  first: Stuck = Stuck {},
  next_to_last: Stuck = Stuck {},
  last: Stuck = Stuck {},
}

fn Census.new(gap_count: Size) -> Census {
  Census {
    hurdles: Hurdles { all: Bits(gap_count), last_gaps: Bits(gap_count), supers: Bits(gap_count) },
  }
}

inline fn Census.pass(edit self, arc: Int) {
  if @tally.stuck_count == @stuck_count { return }
  @earlier_tallies.push(@tally)
  @tally = Tally { arc: i32(arc), stuck_count: @stuck_count }
}

inline fn Census.pop_tally(edit self) -> Tally {
  replace(edit @tally, @earlier_tallies.pop() else panic("the first tally is before every arc"))
}

inline fn Census.add(edit self, component: Component, train: Train) {
  first_arc = Int(component.first_arc)
  var bay_count = 0, after_first_bay = @stuck_count
  while @tally.arc > first_arc {
    after_first_bay = @pop_tally().stuck_count
    bay_count += 1
  }

  before = Int(@tally.stuck_count)
  if @tally.arc == first_arc { _ = @pop_tally() }
  if component.is_oriented { return }

  @stuck_count += 1
  ends = (arcs.gap_ahead(train, ~first_arc), arcs.gap_ahead(train, component.last_arc))
  stuck = Stuck {
    first_gap: min(ends.0, ends.1),
    last_gap: max(ends.0, ends.1),
    size: @stuck_count - before,
    bay_count,
    in_first_bay: after_first_bay - before,
  }

  // This takes it that something else is stuck outside. `finish` deals with the exceptions.
  if stuck.size == 1 { @hurdles.add(stuck) }
  if stuck.size == 2 { @hurdles.supers.add(@last.first_gap) }
  if @stuck_count == 1 { @first = stuck }
  (@next_to_last, @last) = (@last, stuck)
}

// Joins the train's ends into a circle, which only matters to the outermost stuck components.
fn Census.finish(take self) -> Hurdles {
  (first, next_to_last, last, total) = (@first, @next_to_last, @last, Int(@stuck_count))
  var hurdles = take @hurdles

  // Of two components that face each other, the one with a single bay protects the other.
  is_last_protected = next_to_last.size == total - 1 and next_to_last.bay_count == 1
  if is_last_protected { hurdles.supers.add(last.first_gap) }
  if last.size == total - 1 and last.bay_count == 1 { hurdles.supers.add(first.first_gap) }

  // One that surrounds all the others has only as many runs as bays.
  if last.size == total and last.bay_count == 1 {
    hurdles.add(Stuck { ..last, last_gap: last.first_gap })
    if total == 2 { hurdles.supers.remove(first.first_gap) }
  } else if last.size == total and last.bay_count == 2 {
    if last.in_first_bay == 1 { hurdles.supers.add(first.first_gap) }
    if last.in_first_bay == total - 2 { hurdles.supers.add(next_to_last.first_gap) }
  }

  hurdles
}
