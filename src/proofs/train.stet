// Why a train stays complete, and its places right.
part of train

// The keys are all different, so they take up every place.
proof fn keys_are_places(keys: [i32], carriages: [Carriage]) {
  require keys.size == carriages.size, not keys.has(0)
  require permutation.has_right_keys(keys, 0, carriages)
  claim is_complete(carriages) and are_places_of(keys, carriages)

  pigeonhole_in_range(keys, key => number_of(key), 1, keys.size + 1)
  prove every at, carriage in carriages {
    keys.get(number_of(carriage) - 1) is some(place) and place == Int(carriage).sign() * (at + 1)
  } by {
    prove any key in keys { number_of(key) == at + 1 }
  }
}

proof fn zero_shows_a_fault(keys: [i32], carriages: [Carriage]) {
  require keys.size == carriages.size, keys.has(0)
  require permutation.has_all_keys(keys, 0, carriages, carriages.size)
  claim not is_complete(carriages)

  if is_complete(carriages) {
    pigeonhole_in_range(carriages, carriage => number_of(carriage), 1, carriages.size + 1)
    prove every at, key in keys { key != 0 } by {
      prove any carriage in carriages { number_of(carriage) == at + 1 }
    }
  }
}

proof fn moved_places_match(
  old_places: [i32],
  old_carriages: [Carriage],
  places: [i32],
  carriages: [Carriage],
  spin: Spin,
) {
  require are_places_of(old_places, old_carriages), is_spun(carriages, old_carriages, spin)
  require places.size == old_places.size
  require every at, place in old_places { places[at] == moved(place, spin) }
  claim are_places_of(places, carriages)
}

pub proof fn places_undo_carriages(train: Train, key: Int) {
  spec size = train.carriages.size
  claim train.place(train.carriage(key)) == key and train.carriage(train.place(key)) == key
  claim if 1 <= key.abs() <= size {
    1 <= train.carriage(key).abs() <= size and 1 <= train.place(key).abs() <= size
  }

  if 1 <= key.abs() <= size { none_is_missing(train, key.abs()) }
}

pub proof fn spin_moves_places(before: Train, after: Train, spin: Spin, carriage: Int) {
  require after.is_spun_from(before, spin)
  claim after.carriages.size == before.carriages.size
  claim after.place(carriage) == moved(before.place(carriage), spin)

  prove is_spun(after.carriages, before.carriages, spin)

  places_undo_carriages(before, carriage)
  places_undo_carriages(after, moved(before.place(carriage), spin))
}

pub proof fn row_decides_train(one: Train, other: Train) {
  require one.row() == other.row()
  claim identical(one, other)

  prove every at, place in one.places { other.places[at] == place } by {
    none_is_missing(one, at + 1)
  }
}
