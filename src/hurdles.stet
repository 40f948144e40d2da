// Finds the hurdles in a breakpoint graph.
//
// A component that has no oriented arc is stuck, unless it's a single gap that's already right: no
// spin splits any of its cycles. Bend the train into a circle, and look only at the gaps of stuck
// components. A hurdle is one whose gaps form a single run. It's a superhurdle if removing it would
// make another component a hurdle.
import ./arcs
import ./bits { Bits }
import ./components { Component, Ended, Sweep }
import ./parts { PartCount }
import ./train { Train }

// A hurdle goes by its first gap.
pub type Hurdles {
  pub readonly count: Int = 0,
  all: Bits,
  last_gaps: Bits,
  pub readonly supers: Bits,
}

// The hurdles are in order along the train.
pub fn Hurdles.gap(self, index: Int) -> Int { @all.nth(index) else panic("there's no such hurdle") }

// Returns the first and the last gap of each in turn. So that they're in order, a hurdle that
// surrounds the others has its first gap twice.
pub fn Hurdles.end_gaps(self) -> List<Int> {
  var gaps = List<Int>()
  last_gaps = @last_gaps.members()
  for index, gap in @all.members() { gaps.extend([gap, last_gaps[index]]) }
  gaps
}

// Returns the first that isn't a superhurdle.
pub fn Hurdles.first_simple(self) -> Int? { @all.first_not_in(@supers) }

pub fn Hurdles.is_fortress(self) -> Bool { @count % 2 == 1 and @first_simple() is none }

// One core sweeps batches into half of the buffers, while another counts those in the other half.
// They wait for each other at every swap. A batch is short and its work is uneven, so they swap
// only after 16. No answer depends on this.
const buffer_count = 32

// `tangle` has the arcs of some cycles that are known to be in one component.
pub fn find(train: Train, take tangle: Bits?, part_count: PartCount) -> Hurdles {
  var sweep = Sweep(train, tangle), census = Census(arcs.count(train))
  batch_count = components.batch_count(train)
  if part_count == 1 {
    var ended = List<Ended>()
    for batch in 0..batch_count {
      sweep.advance(train, batch, edit ended)
      census.add_all(ended, train)
    }
  } else {
    var buffers = List.filled(buffer_count, List<Ended>())
    _ = buffers.pipeline(
      batch_count,
      (batch, edit ended) => {
        sweep.advance(train, batch, edit ended)
        true
      },
      (_, edit ended) => census.add_all(ended, train),
    )
  }

  census.finish(train)
}

// A stuck component. A bay is a space between two of its arcs that has other stuck ones in it.
type Stuck {
  first_arc: u32 = 0,
  last_arc: u32 = 0,
  size: u32 = 0,  // This counts it and the stuck components inside it.
  bay_count: u32 = 0,
}

// Returns its first and last gap.
inline fn Stuck.end_gaps(self, train: Train) -> (Int, Int) {
  (one, other) = (arcs.gap_ahead(train, ~Int(@first_arc)), arcs.gap_ahead(train, @last_arc))
  (min(one, other), max(one, other))
}

inline fn Stuck.gap(self, train: Train) -> Int { @end_gaps(train).0 }

inline fn Hurdles.add(edit self, end_gaps: (Int, Int)) {
  @all.add(end_gaps.0)
  @last_gaps.add(end_gaps.1)
  @count += 1
}

// How many stuck components had ended when the sweep came to this arc.
type Tally { arc: i32, stuck_count: u32 }

// Is told of each component as it ends, and picks out the hurdles.
type Census {
  hurdles: Hurdles,
  stuck_count: u32 = 0,
  // There's a tally wherever the count differs from that at the open components' previous arc.
  tally: Tally = Tally { arc: -1, stuck_count: 0 },
  earlier_tallies: List<Tally> = [],
  first: Stuck = Stuck {},
  next_to_last: Stuck = Stuck {},
  last: Stuck = Stuck {},
  in_first_bay: u32 = 0,  // This is the number of stuck components in the last one's first bay.
}

fn Census.new(gap_count: Size) -> Census {
  Census {
    hurdles: Hurdles { all: Bits(gap_count), last_gaps: Bits(gap_count), supers: Bits(gap_count) },
  }
}

simd fn Census.add_all(edit self, all_ended: [Ended], train: Train) {
  for ended in all_ended {
    if @tally.stuck_count != @stuck_count {
      @earlier_tallies.push(@tally)
      @tally = Tally { arc: i32(ended.resumed_at), stuck_count: @stuck_count }
    }

    @add(ended.component, train)
  }
}

inline fn Census.pop_tally(edit self) -> Tally {
  replace(edit @tally, @earlier_tallies.pop() else panic("the first tally is before every arc"))
}

inline fn Census.add(edit self, component: Component, train: Train) {
  Component { first_arc, last_arc, is_oriented } = component
  var bay_count: u32 = 0, after_first_bay = @stuck_count
  while @tally.arc > first_arc {
    after_first_bay = @pop_tally().stuck_count
    bay_count += 1
  }

  before = @tally.stuck_count
  if @tally.arc == first_arc { _ = @pop_tally() }
  if is_oriented { return }

  @stuck_count += 1
  stuck = Stuck { first_arc, last_arc, size: @stuck_count - before, bay_count }

  // This takes it that something else is stuck outside. `finish` deals with the exceptions.
  if stuck.size == 1 { @hurdles.add(stuck.end_gaps(train)) }
  if stuck.size == 2 { @hurdles.supers.add(@last.gap(train)) }
  if @stuck_count == 1 { @first = stuck }
  (@next_to_last, @last, @in_first_bay) = (@last, stuck, after_first_bay - before)
}

// Joins the train's ends into a circle, which only matters to the outermost stuck components.
fn Census.finish(take self, train: Train) -> Hurdles {
  (first, next_to_last, last, total) = (@first, @next_to_last, @last, Int(@stuck_count))
  var hurdles = take @hurdles

  // Of two components that face each other, the one with a single bay protects the other.
  if next_to_last.size == total - 1 and next_to_last.bay_count == 1 {
    hurdles.supers.add(last.gap(train))
  }

  if last.size == total - 1 and last.bay_count == 1 { hurdles.supers.add(first.gap(train)) }

  // One that surrounds all the others has only as many runs as bays.
  if last.size == total and last.bay_count == 1 {
    hurdles.add((last.gap(train), last.gap(train)))
    if total == 2 { hurdles.supers.remove(first.gap(train)) }
  } else if last.size == total and last.bay_count == 2 {
    if @in_first_bay == 1 { hurdles.supers.add(first.gap(train)) }
    if @in_first_bay == total - 2 { hurdles.supers.add(next_to_last.gap(train)) }
  }

  hurdles
}
