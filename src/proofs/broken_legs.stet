// Why it's enough, after a spin, to walk again the legs that went through the gaps that it broke.
part of landmarks

// The four headings that leave those gaps.
spec fn sides_of(train: Train, spin: Spin) -> [Int] {
  [
    train.carriage(spin.start),
    train.carriage(~spin.start),
    train.carriage(spin.end),
    train.carriage(~spin.end),
  ]
}

spec fn is_after_break(train: Train, sides: [Int], to: Int) -> Bool {
  any side in sides { leads(train, side, to) }
}

// Only arcs after a break have been removed. If they lead on to a landmark they all have been, and
// its exit is stranded.
spec fn is_removed(
  train: Train,
  sides: [Int],
  before: Bits,
  reached: Bits,
  stranded: [Int],
) -> Bool {
  includes(before, reached)
    and (every exit in stranded { is_exit(train, exit) })
    and (every arc: Int {
      if before.holds(arc) and not reached.holds(arc) {
        is_after_break(train, sides, arc) or is_after_break(train, sides, ~arc)
      }
    })
    and every side in sides { is_cleared(train, side, reached, stranded) }
}

spec fn is_cleared(train: Train, side: Int, reached: Bits, stranded: [Int]) -> Bool {
  (every to: Int {
    if leads(train, side, to) { not is_at_landmark(to) }
  })
    or ((any exit in stranded { leads(train, side, ~start_of(exit)) }) and every to: Int {
      if leads(train, side, to) { not reached.holds(arc_under(to)) }
    })
}

// The two trains take the same steps, except across the gaps that these headings leave.
spec fn differ_at(one: Train, other: Train, sides: [Int]) -> Bool {
  one.carriages.size == other.carriages.size
    and (every side in sides { is_on(one, side) })
    and every heading in ~one.carriages.size..one.carriages.size + 1 {
      sides.has(step(one, heading)) == sides.has(~heading)
        and sides.has(step(other, heading)) == sides.has(~heading)
        and (sides.has(~heading) or step(one, heading) == step(other, heading))
    }
}

proof fn sides_leave_breaks(train: Train, spin: Spin, heading: Int) {
  require spin.end <= train.carriages.size
  claim sides_of(train, spin).has(heading) == leaves_break(train, spin, heading)
  claim if leaves_break(train, spin, heading) { is_on(train, heading) }

  places_undo_carriages(train, heading)
  places_undo_carriages(train, spin.end)
  places_undo_carriages(train, ~spin.end)
}

proof fn one_heading_after_spin(before: Train, after: Train, spin: Spin, heading: Int) {
  require after.is_spun_from(before, spin)

  spec sides = sides_of(before, spin)
  claim sides.has(step(before, heading)) == sides.has(~heading)
  claim sides.has(step(after, heading)) == sides.has(~heading)
  claim sides.has(~heading) or step(before, heading) == step(after, heading)

  sides_leave_breaks(before, spin, ~heading)
  sides_leave_breaks(before, spin, step(after, heading))
  arcs.breaks_have_two_sides(after, spin, heading)
  arcs.spin_keeps_other_steps(before, after, spin, heading)
  arcs.spin_keeps_other_steps(before, after, spin, ~heading)
  arcs.spin_keeps_other_steps(before, after, spin, step(after, heading))
}

proof fn spin_differs_at_sides(before: Train, after: Train, spin: Spin) {
  require after.is_spun_from(before, spin)

  spec sides = sides_of(before, spin)
  claim differ_at(before, after, sides) and differ_at(after, before, sides)
  claim exit_count_of(after) == exit_count_of(before)

  prove every heading in ~before.carriages.size..before.carriages.size + 1 {
    sides.has(step(before, heading)) == sides.has(~heading)
      and sides.has(step(after, heading)) == sides.has(~heading)
      and (sides.has(~heading) or step(before, heading) == step(after, heading))
  } by {
    one_heading_after_spin(before, after, spin, heading)
  }
}

// A walk is the same in both trains, or else the part after its last break is.
spec fn is_shared(one: Train, other: Train, sides: [Int], from: Int, to: Int) -> Bool {
  runs_to(other, from, to) or any side in sides { leads(one, side, to) and leads(other, side, to) }
}

proof fn steps_are_shared(
  one: Train,
  other: Train,
  sides: [Int],
  from: Int,
  to: Int,
  steps: Steps,
) {
  require differ_at(one, other, sides), is_on(one, from), leads_in(one, step(one, from), to, steps)
  decreases steps.count
  claim is_shared(one, other, sides, from, to)

  second = step(one, from)
  steps_back(one, from)
  first_step(other, second, to)
  if steps.count > 0 {
    steps_are_shared(one, other, sides, second, to, Steps { count: steps.count - 1 })
  }
}

proof fn walk_is_shared(one: Train, other: Train, sides: [Int], from: Int, to: Int) {
  require differ_at(one, other, sides), is_on(one, from), runs_to(one, from, to)
  claim is_shared(one, other, sides, from, to)

  prove every steps: Steps {
    if leads_in(one, step(one, from), to, steps) { is_shared(one, other, sides, from, to) }
  } by {
    steps_are_shared(one, other, sides, from, to, steps)
  }
}

proof fn landmark_after_break_is_stranded(
  train: Train,
  side: Int,
  reached: Bits,
  stranded: [Int],
  exit: Int,
) {
  require is_cleared(train, side, reached, stranded),
    every each in stranded { is_exit(train, each) }
  require is_exit(train, exit), leads(train, side, ~start_of(exit))
  claim stranded.has(exit)
  claim every to: Int {
    if leads(train, side, to) { not reached.holds(arc_under(to)) }
  }

  exit_is_at_landmark(train, exit)
  prove every each in stranded {
    if leads(train, side, ~start_of(each)) { each == exit }
  } by {
    exit_is_at_landmark(train, each)
    along(train, side, ~start_of(each), ~start_of(exit))
  }
}

// No arc inside a leg is after a break, in either direction, unless its exit is after one too.
proof fn whole_leg_has_no_break(
  train: Train,
  other: Train,
  sides: [Int],
  start: Int,
  to: Int,
  side: Int,
) {
  require differ_at(train, other, sides), not is_after_break(train, sides, ~start), sides.has(side)
  require is_at_landmark(start), runs_to(train, start, to), not is_at_landmark(to)
  claim not leads(train, side, to) and not leads(train, side, ~to)

  runs_back(train, start, to)
  first_step(train, ~to, ~start)
  if leads(train, side, ~to) { along(train, side, ~to, ~start) }
  if leads(train, side, to) {
    opposite = step(train, ~side)
    steps_back(train, ~side)
    runs_back(train, ~opposite, to)
    along(train, step(train, ~to), opposite, ~start)
  }
}

// The leg is in the set, apart from the landmarks at its ends.
spec fn is_kept(train: Train, reached: Bits, exit: Int, far_exit: Int) -> Bool {
  is_leg(train, exit, far_exit) and every to: Int {
    if runs_to(train, start_of(exit), to) { is_at_landmark(to) or reached.holds(arc_under(to)) }
  }
}

proof fn whole_leg_stays(
  before: Train,
  after: Train,
  sides: [Int],
  was: Bits,
  reached: Bits,
  stranded: [Int],
  exit: Int,
  far_exit: Int,
) {
  require differ_at(before, after, sides),
    differ_at(after, before, sides),
    exit_count_of(after) == exit_count_of(before)
  require is_removed(before, sides, was, reached, stranded)
  require is_walked(before, was, exit, far_exit), not stranded.has(exit)
  claim is_kept(after, reached, exit, far_exit)

  (start, far_start) = (start_of(exit), start_of(far_exit))
  exit_is_at_landmark(before, exit)
  exit_is_at_landmark(before, far_exit)
  prove every side in sides { not leads(before, side, ~start) } by {
    if leads(before, side, ~start) {
      landmark_after_break_is_stranded(before, side, reached, stranded, exit)
    }
  }

  walk_is_shared(before, after, sides, far_start, ~start)
  prove every to: Int {
    if runs_to(after, start, to) and not is_at_landmark(to) { reached.holds(arc_under(to)) }
  } by {
    walk_is_shared(after, before, sides, ~to, ~start)
    runs_back(before, ~to, ~start)
    prove every side in sides { not leads(before, side, to) and not leads(before, side, ~to) } by {
      whole_leg_has_no_break(before, after, sides, start, to, side)
    }
  }
}

proof fn kept_arc_is_traced(
  before: Train,
  after: Train,
  sides: [Int],
  was: Bits,
  reached: Bits,
  stranded: [Int],
  exit: Int,
  far_exit: Int,
  to: Int,
) {
  require differ_at(before, after, sides), exit_count_of(after) == exit_count_of(before)
  require is_removed(before, sides, was, reached, stranded), is_leg(before, exit, far_exit)
  require to == start_of(exit) or runs_to(before, start_of(exit), to), reached.holds(arc_under(to))
  claim is_traced(after, arc_under(to))

  if to != start_of(exit) {
    exit_is_at_landmark(before, far_exit)
    along(before, step(before, start_of(exit)), to, ~start_of(far_exit))
    prove every side in sides { not leads(before, side, to) } by {
      if leads(before, side, to) { along(before, side, to, ~start_of(far_exit)) }
    }

    walk_is_shared(before, after, sides, start_of(exit), to)
  }
}

// Each exit that isn't stranded still has its leg, and each landmark is in the set or has a
// stranded exit.
spec fn lack_only_stranded(train: Train, links: [u32], reached: Bits, stranded: [Int]) -> Bool {
  links.size == exit_count_of(train) and every exit, far_exit in links {
    (stranded.has(exit) or is_kept(train, reached, exit, far_exit))
      and (reached.holds(arc_under(start_of(exit)))
        or any each in stranded { arc_under(start_of(each)) == arc_under(start_of(exit)) })
  }
}

proof fn removed_landmark_is_stranded(
  train: Train,
  sides: [Int],
  was: Bits,
  reached: Bits,
  stranded: [Int],
  to: Int,
) {
  require is_removed(train, sides, was, reached, stranded),
    is_on(train, to),
    is_at_landmark(to),
    is_after_break(train, sides, to)
  claim any each in stranded { arc_under(start_of(each)) == arc_under(to) }

  landmark_has_exit(train, ~to)
  prove every side in sides {
    if leads(train, side, to) { stranded.has(exit_for(~to)) }
  } by {
    landmark_after_break_is_stranded(train, side, reached, stranded, exit_for(~to))
  }
}

proof fn other_legs_stay(
  before: Train,
  after: Train,
  spin: Spin,
  was: Landmarks,
  reached: Bits,
  stranded: [Int],
) {
  spec sides = sides_of(before, spin)

  require after.is_spun_from(before, spin),
    was.are_of(before),
    is_removed(before, sides, was.reached, reached, stranded)

  claim exit_count_of(after) == exit_count_of(before)
  claim has_only_traced(after, reached) and lack_only_stranded(after, was.links, reached, stranded)

  spin_differs_at_sides(before, after, spin)
  prove every exit, far_exit in was.links {
    if not stranded.has(exit) { is_kept(after, reached, exit, far_exit) }
  } by {
    whole_leg_stays(before, after, sides, was.reached, reached, stranded, exit, far_exit)
  }

  prove every exit in 0..was.links.size {
    reached.holds(arc_under(start_of(exit)))
      or any each in stranded { arc_under(start_of(each)) == arc_under(start_of(exit)) }
  } by {
    start = start_of(exit)
    exit_is_at_landmark(before, exit)
    if is_after_break(before, sides, start) {
      removed_landmark_is_stranded(before, sides, was.reached, reached, stranded, start)
    }

    if is_after_break(before, sides, ~start) {
      removed_landmark_is_stranded(before, sides, was.reached, reached, stranded, ~start)
    }
  }

  prove every arc: Int {
    if reached.holds(arc) { is_traced(after, arc) }
  } by {
    prove every exit in 0..exit_count_of(before) {
      if arc == arc_under(start_of(exit))
          or runs_to(before, start_of(exit), arc)
          or runs_to(before, start_of(exit), ~arc) {
        is_traced(after, arc)
      }
    } by {
      to = if arc == arc_under(start_of(exit)) {
        start_of(exit)
      } else if runs_to(before, start_of(exit), arc) {
        arc
      } else {
        ~arc
      }

      kept_arc_is_traced(
        before,
        after,
        sides,
        was.reached,
        reached,
        stranded,
        exit,
        was.links[exit],
        to,
      )
    }
  }
}

proof fn all_legs_are_back(
  train: Train,
  earlier_links: [u32],
  kept: Bits,
  stranded: [Int],
  now: Landmarks,
) {
  require lack_only_stranded(train, earlier_links, kept, stranded),
    every exit in stranded { is_exit(train, exit) }
  require now.links.size == earlier_links.size,
    includes(now.reached, kept),
    has_only_traced(train, now.reached)
  require every exit, far_exit in now.links {
    if stranded.has(exit) {
      is_walked(train, now.reached, exit, far_exit)
    } else {
      far_exit == earlier_links[exit]
    }
  }

  claim now.are_of(train)

  prove every exit in stranded { now.reached.holds(arc_under(start_of(exit))) }

  prove every exit, far_exit in now.links { is_walked(train, now.reached, exit, far_exit) } by {
    exit_is_at_landmark(train, exit)
    prove every to: Int {
      if runs_to(train, start_of(exit), to) and is_at_landmark(to) {
        now.reached.holds(arc_under(to))
      }
    } by {
      runs_back(train, start_of(exit), to)
      landmark_has_exit(train, to)
    }
  }
}
