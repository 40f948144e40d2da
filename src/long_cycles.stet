// Counts the cycles that have a landmark, and picks out the tangle.
//
// The tangle is the longest of those cycles, and the others whose landmarks interleave with its.
// They're all in one component, so the sweep in components.stet can skip most of their arcs.
import ./arcs
import ./bits { Bits }
import ./landmarks { Landmarks, landmark_in }
import ./train { Train }

// `tangle` has the arcs of some cycles that are all in one component. In a shuffled train, that's
// nearly every arc.
pub data LongCycles { count: Int, tangle: Bits? }

// `bay` is the number of the longest cycle's landmarks that come before this one's first.
type Cycle { first_landmark: u32, landmark_count: u32, bay: u32 = 0, is_tangled: Bool = false }

// Walking an arc alone takes about this many times as long as sweeping past one.
const walk_cost = 8

pub fn LongCycles.new(train: Train, landmarks: Landmarks) -> LongCycles {
  var cycle_of = List.filled(landmarks.links.size / 2, u32.max_value())
  var cycles = number_cycles(landmarks.links, edit cycle_of)
  mark_tangled(edit cycles, cycle_of)

  // The other cycles have to be walked again to leave them out, so there mustn't be much of them.
  tangled = cycles.sum(cycle => if cycle.is_tangled { Int(cycle.landmark_count) - 1 } else { 0 })
  others = cycle_of.size - cycles.size - tangled
  if tangled <= walk_cost * others { return LongCycles { count: cycles.size, tangle: none } }

  var tangle = landmarks.reached
  for cycle in cycles {
    if cycle.is_tangled { continue }
    arcs.each_in_cycle(train, landmark_in(cycle.first_landmark), arc => tangle.remove(arc))
  }

  LongCycles { count: cycles.size, tangle }
}

fn number_cycles(links: [u32], edit cycle_of: [u32]) -> List<Cycle> {
  var cycles = List<Cycle>()
  for first in 0..cycle_of.size {
    var exit = 2 * first, landmark_count: u32 = 0
    while cycle_of[exit >> 1] == u32.max_value() {
      cycle_of[exit >> 1] = u32(cycles.size)
      landmark_count += 1
      exit = links[exit] ^ 1
    }

    if landmark_count > 0 {
      cycles.push(Cycle { first_landmark: u32(first), landmark_count })
    }
  }

  cycles
}

// Marks the longest cycle, and each one whose landmarks interleave with its.
fn mark_tangled(edit cycles: [Cycle], cycle_of: [u32]) {
  longest = cycles.find_max_by(cycle => cycle.landmark_count) else panic("arc 0 is a landmark")
  bay_count = cycles[longest].landmark_count
  var bay: u32 = 0
  for landmark, index in cycle_of {
    edit cycle = cycles[index]
    if landmark == cycle.first_landmark { cycle.bay = bay }
    cycle.is_tangled |= cycle.bay != bay
    bay += u32(index == longest)
    if bay == bay_count { bay = 0 }  // What's after its last landmark is outside it again.
  }
}
