// What a step around a cycle does, and which steps a spin changes.
part of arcs

pub proof fn steps_back(train: Train, heading: Int) {
  claim step(train, ~step(train, heading)) == ~heading
  claim is_on(train, step(train, heading)) == is_on(train, heading)

  places_undo_carriages(train, heading + 1)
}

// The heading leaves one of the two gaps that the spin breaks.
pub spec fn leaves_break(train: Train, spin: Spin, heading: Int) -> Bool {
  arc_under(train.place(heading)) == spin.start or arc_under(train.place(heading)) == spin.end
}

pub proof fn breaks_have_two_sides(train: Train, spin: Spin, heading: Int) {
  claim leaves_break(train, spin, step(train, heading)) == leaves_break(train, spin, ~heading)
}

pub proof fn spin_keeps_other_steps(before: Train, after: Train, spin: Spin, heading: Int) {
  require after.is_spun_from(before, spin)
  claim after.carriages.size == before.carriages.size
  claim leaves_break(after, spin, heading) == leaves_break(before, spin, heading)
  claim leaves_break(before, spin, ~heading) or step(after, heading) == step(before, heading)

  spin_moves_places(before, after, spin, heading)
  spin_moves_places(before, after, spin, heading + 1)
  spin_moves_places(before, after, spin, step(before, heading))
  places_undo_carriages(before, before.place(heading + 1) - 1)
  places_undo_carriages(after, step(before, heading))
}
