// Mends the legs after a spin, which is far quicker than finding them all again.
part of landmarks

// Spins the train, and walks again just the legs that went through the two gaps that it broke.
pub fn Landmarks.spin(edit self, edit train: Train, spin: Spin) {
  require spin.end <= train.size()
  proved require @are_of(train)
  claim train.is_spun_from(old train, spin) and @are_of(train)

  stranded_exits = remove_broken_legs(train, spin, edit @reached)
  train.spin(spin)
  proof other_legs_stay(old train, train, spin, old self, @reached, stranded_exits)
  spec kept = @reached
  for done, exit in stranded_exits {
    invariant every at, far_exit in @links {
      if stranded_exits[..done].has(at) {
        is_walked(train, @reached, at, far_exit)
      } else {
        far_exit == (old self).links[at]
      }
    }

    proof sets_out(train, exit)
    @reached.add(arc_of(heading_of(exit)))
    @links[exit] = u32(finish_leg(train, proof_only(exit), heading_of(exit), edit @reached))
  }

  proof all_legs_are_back(train, (old self).links, kept, stranded_exits, self)
}

// Walks away from both sides of both gaps, and returns the exits that it comes to. Those are
// stranded: they have no leg until it has been walked again.
fn remove_broken_legs(train: Train, spin: Spin, edit reached: Bits) -> List<Int> {
  proved require spin.end <= train.size()
  claim is_removed(train, sides_of(train, spin), old reached, reached, result)

  var stranded_exits = List<Int>()
  for place in [spin.start, ~spin.start, spin.end, ~spin.end] {
    heading = train.carriage_at(place)
    if walk_to_landmark(train, heading, edit reached, is_reached: false) is some(exit) {
      stranded_exits.push(exit)
    }
  }

  stranded_exits
}
