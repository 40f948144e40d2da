// What a train's landmarks should hold, in terms of single steps around its cycles.
part of landmarks

// This is `is_landmark` for claims. It takes a heading in place of an arc, and any number.
spec fn is_at_landmark(heading: Int) -> Bool {
  opaque

  arc_under(heading) < 1 << 31 and is_landmark(u32(arc_under(heading)))
}

// The heading that sets out by this exit.
spec fn start_of(exit: Int) -> Int {
  opaque

  if 0 <= exit < 1 << 25 { heading_of(exit) } else { 0 }
}

// The exit that this heading sets out by, if it's at a landmark.
spec fn exit_for(heading: Int) -> Int { 2 * (arc_under(heading) / block_size) + Int(heading < 0) }

spec fn exit_count_of(train: Train) -> Int {
  opaque

  claim 0 <= result <= 1 << 24

  last_block = train.carriages.size / block_size
  2 * (last_block + Int(landmark_in(u32(last_block)) <= train.carriages.size))
}

spec fn is_exit(train: Train, exit: Int) -> Bool { 0 <= exit < exit_count_of(train) }

proof fn exit_is_at_landmark(train: Train, exit: Int) {
  require is_exit(train, exit)
  claim is_on(train, start_of(exit))
    and is_at_landmark(start_of(exit))
    and is_at_landmark(~start_of(exit))
  claim exit_for(start_of(exit)) == exit

  prove arc_under(start_of(exit)) == landmark_in(u32(exit / 2))
}

proof fn landmark_has_exit(train: Train, heading: Int) {
  require is_on(train, heading), is_at_landmark(heading)
  claim is_exit(train, exit_for(heading)) and start_of(exit_for(heading)) == heading
}

spec data Steps { count: Int }

spec fn leads_in(train: Train, from: Int, to: Int, steps: Steps) -> Bool {
  decreases steps.count

  if steps.count <= 0 { return from == to }
  not is_at_landmark(from)
    and leads_in(train, step(train, from), to, Steps { count: steps.count - 1 })
}

// Some number of steps leads from one heading to the other, and none of them is from a landmark.
spec fn leads(train: Train, from: Int, to: Int) -> Bool {
  opaque

  any steps: Steps { leads_in(train, from, to, steps) }
}

// The same, after a first step that may be from a landmark.
spec fn runs_to(train: Train, from: Int, to: Int) -> Bool { leads(train, step(train, from), to) }

proof fn counted_steps_lead(train: Train, from: Int, to: Int, steps: Steps) {
  require leads_in(train, from, to, steps)
  claim leads(train, from, to)
}

proof fn first_step(train: Train, from: Int, to: Int) {
  claim leads(train, from, to)
    == (from == to or (not is_at_landmark(from) and runs_to(train, from, to)))

  if from == to { counted_steps_lead(train, from, to, Steps { count: 0 }) }
  unfold leads(train, from, to)
  unfold leads(train, step(train, from), to)
  prove every steps: Steps {
    if not is_at_landmark(from) and leads_in(train, step(train, from), to, steps) {
      leads(train, from, to)
    }
  } by {
    counted_steps_lead(train, from, to, Steps { count: max(steps.count, 0) + 1 })
  }
}

// These facts all come from one induction.
proof fn along_steps(train: Train, from: Int, to: Int, other: Int, steps: Steps) {
  require leads_in(train, from, to, steps)
  decreases steps.count
  claim is_on(train, to) == is_on(train, from)
  claim if leads(train, to, other) { leads(train, from, other) }
  claim if leads(train, from, other) and is_at_landmark(other) { leads(train, to, other) }

  first_step(train, from, other)
  if steps.count > 0 {
    steps_back(train, from)
    along_steps(train, step(train, from), to, other, Steps { count: steps.count - 1 })
  }
}

proof fn along(train: Train, from: Int, to: Int, other: Int) {
  require leads(train, from, to)
  claim is_on(train, to) == is_on(train, from)
  claim if leads(train, to, other) { leads(train, from, other) }
  claim if leads(train, from, other) and is_at_landmark(other) { leads(train, to, other) }

  prove every steps: Steps {
    if leads_in(train, from, to, steps) {
      is_on(train, to) == is_on(train, from)
        and (leads(train, from, other) or not leads(train, to, other))
        and (leads(train, to, other) or not (leads(train, from, other) and is_at_landmark(other)))
    }
  } by {
    along_steps(train, from, to, other, steps)
  }
}

proof fn last_step(train: Train, from: Int, to: Int) {
  require leads(train, from, to), not is_at_landmark(to)
  claim leads(train, from, step(train, to))

  first_step(train, step(train, to), step(train, to))
  first_step(train, to, step(train, to))
  along(train, from, to, step(train, to))
}

proof fn steps_run_back(train: Train, from: Int, to: Int, steps: Steps) {
  require leads_in(train, step(train, from), to, steps)
  decreases steps.count
  claim runs_to(train, ~to, ~from)

  second = step(train, from)
  steps_back(train, from)
  if steps.count > 0 {
    steps_run_back(train, second, to, Steps { count: steps.count - 1 })
    last_step(train, step(train, ~to), ~second)
  }
}

proof fn runs_back(train: Train, from: Int, to: Int) {
  require runs_to(train, from, to)
  claim runs_to(train, ~to, ~from) and is_on(train, to) == is_on(train, from)

  steps_back(train, from)
  along(train, step(train, from), to, to)
  prove every steps: Steps {
    if leads_in(train, step(train, from), to, steps) { runs_to(train, ~to, ~from) }
  } by {
    steps_run_back(train, from, to, steps)
  }
}

proof fn steps_stay_in_loop(train: Train, start: Int, from: Int, to: Int, steps: Steps) {
  require runs_to(train, start, start), not is_at_landmark(start)
  require leads(train, from, start), leads_in(train, from, to, steps)
  decreases steps.count
  claim not is_at_landmark(to)

  if steps.count > 0 {
    steps_stay_in_loop(train, start, step(train, from), to, Steps { count: steps.count - 1 })
  }
}

// A walk that comes back to its start has met all the landmarks that it ever will.
proof fn loop_has_no_landmark(train: Train, start: Int) {
  require runs_to(train, start, start), not is_at_landmark(start)
  claim every to: Int {
    if leads(train, start, to) { not is_at_landmark(to) }
  }

  prove every to: Int {
    if leads(train, start, to) { not is_at_landmark(to) }
  } by {
    prove every steps: Steps {
      if leads_in(train, start, to, steps) { not is_at_landmark(to) }
    } by {
      steps_stay_in_loop(train, start, start, to, steps)
    }
  }
}

spec fn is_leg(train: Train, exit: Int, far_exit: Int) -> Bool {
  is_exit(train, exit)
    and is_exit(train, far_exit)
    and runs_to(train, start_of(exit), ~start_of(far_exit))
}

// The set has the arc of this heading, and those after it as far as the next landmark.
spec fn covers(train: Train, reached: Bits, from: Int) -> Bool {
  reached.holds(arc_under(from)) and every to: Int {
    if runs_to(train, from, to) { reached.holds(arc_under(to)) }
  }
}

spec fn is_walked(train: Train, reached: Bits, exit: Int, far_exit: Int) -> Bool {
  is_leg(train, exit, far_exit) and covers(train, reached, start_of(exit))
}

// The arc is a landmark, or is on a leg.
spec fn is_traced(train: Train, arc: Int) -> Bool {
  opaque

  any exit in 0..exit_count_of(train) {
    arc == arc_under(start_of(exit))
      or runs_to(train, start_of(exit), arc)
      or runs_to(train, start_of(exit), ~arc)
  }
}

spec fn has_only_traced(train: Train, reached: Bits) -> Bool {
  reached.words.size == train.carriages.size / 64 + 1 and every arc: Int {
    if reached.holds(arc) { is_traced(train, arc) }
  }
}

spec fn includes(more: Bits, fewer: Bits) -> Bool {
  more.words.size == fewer.words.size and every arc: Int {
    if fewer.holds(arc) { more.holds(arc) }
  }
}

proof fn leg_is_traced(train: Train, exit: Int, to: Int) {
  require is_exit(train, exit), to == start_of(exit) or runs_to(train, start_of(exit), to)
  claim is_traced(train, arc_under(to)) and is_on(train, to)

  if to != start_of(exit) { runs_back(train, start_of(exit), to) }
}

proof fn walked_both_ways(train: Train, reached: Bits, exit: Int, far_exit: Int) {
  require is_walked(train, reached, exit, far_exit)
  claim is_walked(train, reached, far_exit, exit)

  (start, far_start) = (start_of(exit), start_of(far_exit))
  exit_is_at_landmark(train, exit)
  runs_back(train, start, ~far_start)
  prove every to: Int {
    if runs_to(train, far_start, to) { reached.holds(arc_under(to)) }
  } by {
    along(train, step(train, far_start), to, ~start)
    first_step(train, to, ~start)
    if to != ~start { runs_back(train, to, ~start) }
  }
}

proof fn leg_has_one_end(train: Train, exit: Int, one: Int, other: Int) {
  require is_leg(train, exit, one), is_leg(train, exit, other)
  claim one == other

  exit_is_at_landmark(train, one)
  exit_is_at_landmark(train, other)
  along(train, step(train, start_of(exit)), ~start_of(one), ~start_of(other))
}

// Landmarks that are right for a train are the same, however they were found.
pub proof fn train_decides_landmarks(train: Train, one: Landmarks, other: Landmarks) {
  require one.are_of(train), other.are_of(train)
  claim identical(one, other)

  prove every exit, far_exit in one.links { other.links[exit] == far_exit } by {
    leg_has_one_end(train, exit, far_exit, other.links[exit])
  }

  bits.members_decide_bits(one.reached, other.reached)
}
