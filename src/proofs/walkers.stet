// Why the walkers find every leg, though each walks many at once and leaves some to the others.
part of landmarks

// A walk from this exit has got as far as the heading, and has added its arcs so far.
spec fn is_walking(train: Train, reached: Bits, exit: Int, heading: Int) -> Bool {
  start = start_of(exit)
  is_exit(train, exit)
    and reached.holds(arc_under(start))
    and (heading == start or (runs_to(train, start, heading) and not is_at_landmark(heading)))
    and every to: Int {
      if runs_to(train, start, to) { reached.holds(arc_under(to)) or runs_to(train, heading, to) }
    }
}

spec fn has_stepped(train: Train, reached: Bits, exit: Int, heading: Int) -> Bool {
  if is_at_landmark(heading) {
    is_walked(train, reached, exit, exit_for(~heading))
  } else {
    is_walking(train, reached, exit, heading)
  }
}

// All that differs between the sets is some arcs that `start` leads to, which have been set this
// way.
spec fn only_sets(now: Bits, before: Bits, is_reached: Bool, train: Train, start: Int) -> Bool {
  now.words.size == before.words.size and every arc: Int {
    if now.holds(arc) != before.holds(arc) {
      now.holds(arc) == is_reached
        and arc >= 0
        and (leads(train, start, arc) or leads(train, start, ~arc))
    }
  }
}

proof fn sets_out(train: Train, exit: Int) {
  require is_exit(train, exit)
  claim start_of(exit) == heading_of(exit) and is_on(train, start_of(exit))
  claim is_traced(train, arc_under(start_of(exit)))
}

proof fn one_step_on(train: Train, start: Int, heading: Int) {
  require is_on(train, heading), leads(train, start, heading)

  spec next = step(train, heading)
  claim is_at_landmark(heading) == is_landmark(u32(arc_under(heading)))
  claim every to: Int {
    if leads(train, heading, to) {
      to == heading or (not is_at_landmark(heading) and leads(train, next, to))
    }
  }

  claim if is_at_landmark(heading) {
    is_exit(train, exit_for(~heading)) and start_of(exit_for(~heading)) == ~heading
  } else {
    is_on(train, next) and leads(train, start, next)
  }

  claim if not is_at_landmark(heading) and next == start {
    every to: Int {
      if leads(train, start, to) { not is_at_landmark(to) }
    }
  }

  prove every to: Int {
    if leads(train, heading, to) {
      to == heading or (not is_at_landmark(heading) and leads(train, next, to))
    }
  }

  if is_at_landmark(heading) {
    landmark_has_exit(train, ~heading)
  } else {
    steps_back(train, heading)
    last_step(train, start, heading)
    if next == start { loop_has_no_landmark(train, start) }
  }
}

proof fn rest_of_leg(train: Train, reached: Bits, exit: Int, heading: Int) {
  require is_walking(train, reached, exit, heading)
  claim is_on(train, heading) and is_on(train, step(train, heading))
  claim every to: Int {
    if runs_to(train, heading, to) {
      runs_to(train, start_of(exit), to) and is_traced(train, arc_under(to))
    }
  }

  leg_is_traced(train, exit, heading)
  steps_back(train, heading)
  prove every to: Int {
    if runs_to(train, heading, to) {
      runs_to(train, start_of(exit), to) and is_traced(train, arc_under(to))
    }
  } by {
    if heading != start_of(exit) {
      first_step(train, heading, to)
      along(train, step(train, start_of(exit)), heading, to)
    }
  }
}

proof fn lane_steps(train: Train, before: Bits, reached: Bits, exit: Int, heading: Int) {
  spec next = step(train, heading)

  require is_walking(train, before, exit, heading),
    includes(reached, before),
    reached.holds(arc_under(next))

  claim has_stepped(train, reached, exit, next) and is_traced(train, arc_under(next))
  claim is_on(train, next) and is_at_landmark(next) == is_landmark(u32(arc_under(next)))

  rest_of_leg(train, before, exit, heading)
  first_step(train, next, next)
  one_step_on(train, next, next)
}

proof fn all_step(
  train: Train,
  before: Bits,
  reached: Bits,
  origins: [u32],
  earlier: [i32],
  headings: [i32],
  on: [u32],
) {
  require origins.size == earlier.size == headings.size == on.size, includes(reached, before)
  require every lane in 0..on.size {
    is_walking(train, before, origins[lane], earlier[lane])
      and headings[lane] == step(train, earlier[lane])
      and on[lane] == arc_under(headings[lane])
      and reached.holds(on[lane])
  }

  claim every lane in 0..on.size {
    has_stepped(train, reached, origins[lane], headings[lane])
      and is_traced(train, on[lane])
      and is_at_landmark(headings[lane]) == is_landmark(on[lane])
  } by {
    lane_steps(train, before, reached, origins[lane], earlier[lane])
  }
}

spec fn are_walked(train: Train, reached: Bits, legs: [(u32, u32)]) -> Bool {
  every leg in legs { is_walked(train, reached, leg.0, leg.1) }
}

spec fn has_exit(legs: [(u32, u32)], exit: Int) -> Bool {
  any leg in legs { leg.0 == exit or leg.1 == exit }
}

// The walker's arcs are all those of legs, and it has the arcs of each leg that it lists.
spec fn Walker.is_sound(self, train: Train) -> Bool {
  has_only_traced(train, @reached) and are_walked(train, @reached, @legs)
}

// The walker has only added arcs, and only those of legs, since it was as `before`.
spec fn Walker.follows(self, before: Walker, train: Train) -> Bool {
  includes(@reached, before.reached) and @is_sound(train)
}

spec fn Lanes.are_walking(self, train: Train, reached: Bits) -> Bool {
  0 <= @busy <= lane_count
    and every lane in 0..@busy { is_walking(train, reached, @origins[lane], @headings[lane]) }
}

spec fn Lanes.have_stepped(self, train: Train, reached: Bits) -> Bool {
  0 <= @busy <= lane_count
    and every lane in 0..@busy { has_stepped(train, reached, @origins[lane], @headings[lane]) }
}

// No exit has been dropped: each one so far has its leg already, or a lane that's walking it.
spec fn Lanes.account_for(self, legs: [(u32, u32)]) -> Bool { @account_from(0, legs) }

// The same, without the lanes before this one.
spec fn Lanes.account_from(self, first_lane: Int, legs: [(u32, u32)]) -> Bool {
  0 <= first_lane <= @busy <= lane_count
    and 0 <= @first_exit <= @next_exit
    and (every exit: Int {
      if @linked.holds(exit) { @linked_at_first.holds(exit) or has_exit(legs, exit) }
    })
    and every exit in @first_exit..@next_exit {
      @linked_at_first.holds(exit)
        or has_exit(legs, exit)
        or any lane in first_lane..@busy { @origins[lane] == exit }
    }
}

spec fn is_done(train: Train, walkers: [Walker], links: [u32], exit: Int) -> Bool {
  links.get(exit) is some(far_exit)
    and any walker in walkers { is_walked(train, walker.reached, exit, far_exit) }
}

proof fn stays_done(train: Train, before: [Walker], walkers: [Walker], links: [u32]) {
  require walkers.size == before.size
  require every part, walker in walkers { includes(walker.reached, before[part].reached) }
  claim every exit in 0..links.size {
    if is_done(train, before, links, exit) { is_done(train, walkers, links, exit) }
  }
}

proof fn all_done(train: Train, walkers: [Walker], links: [u32], reached: Bits) {
  require every walker in walkers { includes(reached, walker.reached) }
  require every exit in 0..links.size { is_done(train, walkers, links, exit) }
  claim every exit, far_exit in links { is_walked(train, reached, exit, far_exit) }
}
