// Traces a graph's long cycles.
//
// Each step around a cycle has to wait for memory that the step before it chose. So one arc in each
// block is a landmark, and the legs between landmarks are walked many at a time, on every core.
// What's left is a far smaller graph of landmarks, and the cycles that have none, which are short.
import masks
import cpu/simd512
import ./arcs { Heading, arc_of }
import ./bits { Bits }
import ./parts { PartCount }
import ./train { Spin, Train }

const block_bits = 7

// A hash picks each block's landmark, so that a cycle with a regular stride can't miss them all.
inline fn landmark_in(block: u32) -> u32 {
  (block <<% block_bits) | ((block *% 0x9e37_79b9) >> (32 - block_bits))
}

inline fn is_landmark(arc: u32) -> Bool { landmark_in(arc >> block_bits) == arc }

// Block b's landmark has the exits 2b and 2b + 1, one for each heading.
inline fn exit_of(heading: Heading) -> Int {
  2 * (arc_of(heading) >> block_bits) + Int(heading < 0)
}

inline fn heading_of(exit: Int) -> Heading { Int(landmark_in(u32(exit >> 1))) ^ -(exit & 1) }

pub type Landmarks {
  links: List<u32>,            // For each exit, this has the exit at the other end of its leg.
  pub readonly reached: Bits,  // These are the arcs of the cycles that have a landmark.
}

// Cores only learn of each other's legs between rounds, so with fewer they'd walk more legs twice.
const rounds_per_core = 3

pub fn Landmarks.new(train: Train, part_count: PartCount) -> Landmarks {
  last_block = train.size() >> block_bits
  exit_count = 2 * (last_block + Int(landmark_in(u32(last_block)) <= train.size()))
  var links = List.filled(exit_count, u32(0)), linked = Bits(exit_count)
  var walkers = List.filled_by(part_count, _ => Walker { reached: Bits(arcs.count(train)) })

  round_count = if part_count == 1 { 1 } else { rounds_per_core * part_count }
  share = parts.size_of_each(exit_count, round_count * part_count)
  for round in 0..round_count {
    walkers.parallel_each((part, edit walker) => {
      start = (round * part_count + part) * share
      walker.walk(train, start, min(start + share, exit_count), linked)
    })

    for walker in walkers {
      for (one, other) in walker.legs {
        (links[one], links[other]) = (other, one)
        linked.add(other)
      }
    }
  }

  var reached = (walkers.pop() else panic("there's a walker for each part")).reached
  for walker in walkers { reached.add_all(walker.reached) }
  Landmarks { links, reached }
}

// Spins the train, and walks again just the legs that went through the two gaps that it broke.
pub fn Landmarks.spin(edit self, edit train: Train, spin: Spin) {
  var loose_exits = List<Int>()
  for gap in [spin.start, spin.end] {
    for heading in [train.carriage_at(gap), -train.carriage_at(gap + 1)] {
      if walk_to_landmark(train, heading, arc => @reached.remove(arc)) is some(exit) {
        loose_exits.push(exit)
      }
    }
  }

  train.spin(spin)
  for exit in loose_exits {
    @links[exit] = u32(finish_leg(train, heading_of(exit), edit @reached))
  }
}

// Returns the exit at the leg's far end.
fn finish_leg(train: Train, heading: Heading, edit reached: Bits) -> Int {
  walk_to_landmark(train, arcs.next(train, heading), arc => reached.add(arc))
    else panic("a cycle leads back to its landmark")
}

// Visits the arcs up to and including the next landmark, and returns its exit on this side. Returns
// none if the cycle has no landmark.
fn walk_to_landmark(train: Train, start: Heading, visit: fn(Int)) -> Int? {
  var heading = start
  loop {
    visit(arc_of(heading))
    if is_landmark(u32(arc_of(heading))) { return exit_of(~heading) }
    heading = arcs.next(train, heading)
    if heading == start { return none }
  }
}

type Walker { reached: Bits, legs: List<(u32, u32)> = [] }

const lane_count = 128

// Fewer legs than this are quicker to walk one at a time.
const least_lanes = 14

// Walks the legs from these exits, apart from those that have been walked from their other end.
simd fn Walker.walk(edit self, train: Train, start: Int, end: Int, take linked: Bits) {
  simd512.enable()
  @legs.clear()
  var headings = [i32(0); lane_count], origins = [u32(0); lane_count], on = [u32(0); lane_count]
  var busy = 0, exit = start
  loop {
    while busy < lane_count and exit < end {
      (headings[busy], origins[busy]) = (i32(heading_of(exit)), u32(exit))
      @reached.add(arc_of(heading_of(exit)))
      busy += Int(not linked.has(exit))
      exit += 1
    }

    if busy < least_lanes { break }

    // Whole vectors are quickest, so a few idle lanes walk along too.
    arcs.advance_all(train, edit headings[..busy.round_up(16)])
    for lane, heading in headings { on[lane] = u32(max(heading, ~heading)) }
    for arc in on[..busy] { @reached.add(arc) }

    // A lane that has arrived is given to the last busy one, which has been dealt with by then.
    for group in reverse 0..lane_count / 64 {
      var arrived = masks.bitmask_x64(k => is_landmark(on[64 * group + k]))
      while arrived != 0 {
        lane = 64 * group + arrived.bit_width() - 1
        arrived ^= bits.bit_of(lane)
        if lane >= busy { continue }

        far_exit = exit_of(~Int(headings[lane]))
        @legs.push((origins[lane], u32(far_exit)))
        linked.add(far_exit)
        busy -= 1
        (headings[lane], origins[lane]) = (headings[busy], origins[busy])
      }
    }
  }

  for lane, origin in origins[..busy] {
    if linked.has(origin) { continue }
    far_exit = finish_leg(train, headings[lane], edit @reached)
    @legs.push((origin, u32(far_exit)))
    linked.add(far_exit)
  }
}

// `tangle` has the arcs of some cycles that are all in one component. In a shuffled train, that's
// nearly every arc.
pub data LongCycles { count: Int, tangle: Bits? }

// `bay` is the number of the longest cycle's landmarks that come before this one's first.
type Cycle { first_landmark: u32, landmark_count: u32, bay: u32 = 0, is_tangled: Bool = false }

// Walking an arc alone takes about this many times as long as sweeping past one.
const walk_cost = 8

pub fn Landmarks.long_cycles(self, train: Train) -> LongCycles {
  var cycle_of = List.filled(@links.size / 2, u32.max_value())
  var cycles = @number_cycles(edit cycle_of)
  mark_tangled(edit cycles, cycle_of)

  // The other cycles have to be walked again to leave them out, so there mustn't be much of them.
  tangled = cycles.sum(cycle => if cycle.is_tangled { Int(cycle.landmark_count) - 1 } else { 0 })
  others = cycle_of.size - cycles.size - tangled
  if tangled <= walk_cost * others { return LongCycles { count: cycles.size, tangle: none } }

  var tangle = @reached
  for cycle in cycles {
    if cycle.is_tangled { continue }
    arcs.each_in_cycle(train, landmark_in(cycle.first_landmark), arc => tangle.remove(arc))
  }

  LongCycles { count: cycles.size, tangle }
}

fn Landmarks.number_cycles(self, edit cycle_of: [u32]) -> List<Cycle> {
  var cycles = List<Cycle>()
  for first in 0..cycle_of.size {
    var exit = 2 * first, landmark_count: u32 = 0
    while cycle_of[exit >> 1] == u32.max_value() {
      cycle_of[exit >> 1] = u32(cycles.size)
      landmark_count += 1
      exit = @links[exit] ^ 1
    }

    if landmark_count > 0 {
      cycles.push(Cycle { first_landmark: u32(first), landmark_count })
    }
  }

  cycles
}

// Marks the longest cycle, and each one whose landmarks interleave with its.
fn mark_tangled(edit cycles: [Cycle], cycle_of: [u32]) {
  longest = cycles.find_max_by(cycle => cycle.landmark_count) else panic("arc 0 is a landmark")
  bay_count = cycles[longest].landmark_count
  var bay: u32 = 0
  for landmark, index in cycle_of {
    edit cycle = cycles[index]
    if landmark == cycle.first_landmark { cycle.bay = bay }
    cycle.is_tangled |= cycle.bay != bay
    bay += u32(index == longest)
    if bay == bay_count { bay = 0 }  // What's after its last landmark is outside it again.
  }
}
