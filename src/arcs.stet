// The gaps and arcs of the breakpoint graph, which are read straight from the train.
//
// With the fixed carriages at its ends, a train of n has n + 1 gaps, and a spin can break any two
// of them. Gap g is between the places g and g + 1. Arc k joins the ends of carriages k and k + 1
// that will touch once the train is sorted. Following arcs and gaps in turn leads around a cycle.
//
// An arc is oriented if its carriages face different ways. Spinning what's between the gaps at its
// ends then brings them together, and splits their cycle in two.
part proofs/arcs

import masks
import cpu/simd512
import ./permutation { look_up_complements, with_values }
import ./train { Spin, Train, moved, places_undo_carriages, spin_moves_places }

// An arc and a way along it. Arc k is k on the way to carriage k + 1, and ~k on the way back.
pub type Heading = Int

pub fn count(train: Train) -> Size { train.size() + 1 }

pub inline fn arc_of(heading: Heading) -> Int {
  claim result == arc_under(heading)

  heading ^ (heading >> 63)
}

// These three are for claims. `step` is what `next` returns.
pub spec fn arc_under(heading: Int) -> Int { max(heading, ~heading) }

pub spec fn is_on(train: Train, heading: Int) -> Bool { arc_under(heading) <= train.carriages.size }

pub spec fn step(train: Train, heading: Int) -> Int {
  opaque

  train.carriage(train.place(heading + 1) - 1)
}

// Crosses the gap ahead, and takes the arc on its other side.
pub inline fn next(train: Train, heading: Heading) -> Heading {
  claim result == step(train, heading)

  train.carriage_at(train.place_of(heading + 1) - 1)
}

// Replaces each heading with the next.
pub inline fn advance_all(train: Train, edit headings: [i32]) {
  claim every at in 0..headings.size { headings[at] == step(train, (old headings)[at]) }

  look_up_complements(train.places, edit headings)
  look_up_complements(train.carriages, edit headings)
}

pub inline fn each_in_cycle(train: Train, first_arc: Int, visit: fn(Int)) {
  var heading = first_arc
  loop {
    visit(arc_of(heading))
    heading = next(train, heading)
    if heading == first_arc { break }
  }
}

pub inline fn gap_ahead(train: Train, heading: Heading) -> Int {
  place = train.place_of(heading + 1)
  if place > 0 { place - 1 } else { -place }
}

// Leaves a gap by its left side.
pub inline fn leaving(train: Train, gap: Int) -> Heading { train.carriage_at(gap) }

// These have a bit for each of 64 arcs. An arc is broken unless its ends already touch.
pub data Kinds { broken: u64 = 0, oriented: u64 = 0 }

// Describes the arcs from 64 * index on.
pub simd fn kinds(train: Train, index: Size) -> Kinds {
  simd512.enable()
  with_values(train.places, 64 * index, 65, places => Kinds {
    broken: masks.bitmask_x64(k => Int(places[k + 1]) - places[k] != 1),
    oriented: masks.bitmask_x64(k => places[k] ^ places[k + 1] < 0),
  })
}

// For each of 64 arcs, these are the arcs on either side of it in its cycle.
pub data Neighbors { lower: [u32; 64] = [0; 64], higher: [u32; 64] = [0; 64] }

pub simd fn Neighbors.find(edit self, train: Train, index: Size) {
  var ahead = [i32(0); 64], behind = [i32(0); 64]
  with_values(train.places, 64 * index, 65, places => {
    for k in 0..64 { (ahead[k], behind[k]) = (-places[k + 1], places[k]) }
  })

  look_up_complements(train.carriages, edit ahead)
  look_up_complements(train.carriages, edit behind)
  for k in 0..64 {
    (one, other) = (u32(max(ahead[k], ~ahead[k])), u32(max(behind[k], ~behind[k])))
    (@lower[k], @higher[k]) = (min(one, other), max(one, other))
  }
}
