// Traces a graph's long cycles.
//
// Each step around a cycle has to wait for memory that the step before it chose. So one arc in each
// block is a landmark, and the legs between landmarks are walked many at a time, on every core.
// What's left is a far smaller graph of landmarks, and the cycles that have none, which are short.
//
// This file says what landmarks and legs are, and walks one leg. walkers.stet finds all the legs,
// broken_legs.stet mends them after a spin, and long_cycles.stet makes use of them.
part walkers, broken_legs
part proofs/legs, proofs/walkers, proofs/broken_legs

import masks
import cpu/simd512
import ./arcs { Heading, arc_of, arc_under, is_on, leaves_break, step, steps_back }
import ./bits { Bits }
import ./parts { PartCount }
import ./train { Spin, Train, places_undo_carriages }

// A block is this many arcs in a row. The code finds an arc's block by shifting, and the claims by
// dividing.
const block_bits = 7
const block_size = 1 << block_bits

// A hash picks each block's landmark, so that a cycle with a regular stride can't miss them all.
pub inline fn landmark_in(block: u32) -> u32 {
  claim if block < 1 << (32 - block_bits) { result / block_size == block }

  (block <<% block_bits) | ((block *% 0x9e37_79b9) >> (32 - block_bits))
}

inline fn is_landmark(arc: u32) -> Bool { landmark_in(arc >> block_bits) == arc }

// Block b's landmark has the exits 2b and 2b + 1, one for each heading.
inline fn exit_of(heading: Heading) -> Int {
  claim result == exit_for(heading)

  2 * (arc_of(heading) >> block_bits) + Int(heading < 0)
}

inline fn heading_of(exit: Int) -> Heading { Int(landmark_in(u32(exit >> 1))) ^ -(exit & 1) }

pub type Landmarks {
  pub readonly links: List<u32>,  // For each exit, this has the exit at the other end of its leg.
  pub readonly reached: Bits,     // These are the arcs of the cycles that have a landmark.
}

// Each exit is linked to the far end of its leg, and `reached` has the legs' arcs and no others.
pub spec fn Landmarks.are_of(self, train: Train) -> Bool {
  @links.size == exit_count_of(train)
    and has_only_traced(train, @reached)
    and every exit, far_exit in @links { is_walked(train, @reached, exit, far_exit) }
}

// Goes on with the leg from the exit `origin`, and returns the exit at its far end.
fn finish_leg(train: Train, origin: ProofOnly<Int>, heading: Heading, edit reached: Bits) -> Int {
  proved require is_walking(train, reached, origin, heading) and has_only_traced(train, reached)
  claim is_walked(train, reached, origin, result)
  claim includes(reached, old reached) and has_only_traced(train, reached)

  proof rest_of_leg(train, reached, origin, heading)
  walk_to_landmark(train, arcs.next(train, heading), edit reached, is_reached: true)
    else panic("a cycle leads back to its landmark")
}

// Adds or removes the arcs up to and including the next landmark, and returns its exit on this
// side. Returns none if the cycle has no landmark.
inline fn walk_to_landmark(
  train: Train,
  start: Heading,
  edit reached: Bits,
  is_reached: Bool,
) -> Int? {
  proved require is_on(train, start)
  claim only_sets(reached, old reached, is_reached, train, start)
  claim match result {
    some(exit) => is_exit(train, exit) and leads(train, start, ~start_of(exit)) and every to: Int {
      if leads(train, start, to) { reached.holds(arc_under(to)) == is_reached }
    }
    none => every to: Int {
      if leads(train, start, to) { not is_at_landmark(to) }
    }
  }

  var heading = start
  loop {
    invariant every to: Int {
      if leads(train, start, to) {
        leads(train, heading, to) or reached.holds(arc_under(to)) == is_reached
      }
    }

    proof one_step_on(train, start, heading)
    if is_reached { reached.add(arc_of(heading)) } else { reached.remove(arc_of(heading)) }
    if is_landmark(u32(arc_of(heading))) { return exit_of(~heading) }
    heading = arcs.next(train, heading)
    if heading == start { return none }
  }
}
