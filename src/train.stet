// A train, and the puzzle's only move.
part proofs/train

import ./parts
import ./permutation

// The breakpoint graph numbers both ends of every carriage, and those numbers have to fit 32 bits.
pub const max_carriages = 1_000_000_000

// A carriage's number, which is negative if the carriage faces backward.
pub type Carriage = i32

// `places` says where carriages 1, 2 and so on are. A place counts from 1, and has the sign of the
// carriage that's there.
pub type Train { pub readonly carriages: List<Carriage>, pub readonly places: List<i32> }
  claim 1 <= @carriages.size <= max_carriages
  claim is_complete(@carriages)
  claim are_places_of(@places, @carriages)

// The stretch that goes on the turntable. Its indexes count from 0, and it excludes `end`.
pub data Spin { start: Size, end: Size } where start < end

pub type Refusal = empty | too_long | repeated(Int) | missing(Int)

// No number is outside 1 to the train's length, and none comes twice.
spec fn is_complete(carriages: [Carriage]) -> Bool {
  (every carriage in carriages { 1 <= number_of(carriage) <= carriages.size })
    and every i in 0..carriages.size {
      every j in 0..i { number_of(carriages[j]) != number_of(carriages[i]) }
    }
}

spec fn are_places_of(places: [i32], carriages: [Carriage]) -> Bool {
  places.size == carriages.size and every at, carriage in carriages {
    places.get(number_of(carriage) - 1) is some(place) and place == Int(carriage).sign() * (at + 1)
  }
}

spec fn number_of(carriage: Int) -> Int {
  if carriage < 0 { -carriage } else { carriage }
}

// However a train was made or spun, it has every carriage.
pub proof fn none_is_missing(train: Train, number: Int) {
  require 1 <= number <= train.carriages.size
  claim any carriage in train.carriages { number_of(carriage) == number }

  pigeonhole_in_range(train.carriages, carriage => number_of(carriage), 1, train.carriages.size + 1)
}

// What a spin does to a row of carriages.
spec fn spun(row: [Int], spin: Spin) -> [Int] {
  claim result.size == row.size

  if spin.end > row.size { return row }
  stretch = row[spin.start..spin.end]
  row[..spin.start] + stretch.reversed().map(carriage => -carriage) + row[spin.end..]
}

pub spec fn replayed(row: [Int], spins: [Spin]) -> [Int] {
  last = spins.last() else return row
  spun(replayed(row, spins[..spins.size - 1]), last)
}

pub spec fn is_in_order(row: [Int]) -> Bool {
  every i, carriage in row { carriage == i + 1 }
}

spec fn row_of(carriages: [Carriage]) -> [Int] { carriages.map(carriage => Int(carriage)) }

pub spec fn Train.row(self) -> [Int] { row_of(@carriages) }

pub spec fn Train.is_spun_from(self, before: Train, spin: Spin) -> Bool {
  spin.end <= before.carriages.size and @row() == spun(before.row(), spin)
}

// What a refusal says about the carriages that were given.
pub spec fn is_true_of(reason: Refusal, carriages: [Carriage]) -> Bool {
  match reason {
    :empty => carriages.size == 0
    :too_long => carriages.size > max_carriages
    :repeated(number) => carriages.count(carriage => number_of(carriage) == number) >= 2
    :missing(number) => 1 <= number <= carriages.size and lacks(carriages, number)
  }
}

spec fn lacks(carriages: [Carriage], number: Int) -> Bool {
  every carriage in carriages { number_of(carriage) != number }
}

// Just the missing carriages have 0 for their place.
spec fn shows_the_missing(places: [i32], carriages: [Carriage]) -> Bool {
  places.size == carriages.size
    and every at, place in places { (place == 0) == lacks(carriages, at + 1) }
}

pub fn Train.new(take carriages: List<Carriage>) -> Train {
  claim succeeds == (1 <= (old carriages).size <= max_carriages and is_complete(old carriages))
  claim if succeeds { result.carriages == old carriages }
  claim if fails reason { is_true_of(reason, old carriages) }

  if carriages.is_empty() { fail Refusal.empty }
  if carriages.size > max_carriages { fail Refusal.too_long }

  // If no carriage is missing, there's no room for one to be repeated.
  places = places_of(carriages)
  if permutation.has_zero(places) { fail first_fault(carriages, places) }
  Train { carriages, places }
}

fn places_of(carriages: [Carriage]) -> List<i32> {
  proved require carriages.size <= max_carriages
  claim result.has(0) == not is_complete(carriages)
  claim if is_complete(carriages) { are_places_of(result, carriages) }
  claim shows_the_missing(result, carriages)

  places = permutation.inverse(carriages, parts.count_for(carriages.size))
  proof if places.has(0) {
    zero_shows_a_fault(places, carriages)
  } else {
    keys_are_places(places, carriages)
  }

  places
}

fn first_fault(carriages: [Carriage], places: [i32]) -> Refusal {
  proved require places.has(0) and shows_the_missing(places, carriages)
  claim is_true_of(result, carriages)
  claim if result is :missing(number) {
    every lower in 1..number { not lacks(carriages, lower) }
  }

  // A whole train takes 8 bytes for each carriage, and naming a fault mustn't add much to that.
  var is_seen = List.filled(carriages.size, false)
  for at, carriage in carriages {
    invariant every k, was_seen in is_seen {
      if was_seen { carriages[..at].count(each => number_of(each) == k + 1) >= 1 }
    }

    number = Int(carriage).abs()
    if not (1 <= number <= carriages.size) { break }
    if is_seen[number - 1] { return :repeated(number) }
    is_seen[number - 1] = true
  }

  lowest = places.find(0) else panic("a train was refused with no carriage missing")
  :missing(lowest + 1)
}

pub fn Train.size(self) -> Size { @carriages.size }

// Picture a fixed carriage 0 before the train, and a fixed n + 1 after it. Asking with a minus
// turns the answer around.
pub inline fn Train.carriage_at(self, place: Int) -> Int { permutation.look_up(@carriages, place) }

pub inline fn Train.place_of(self, carriage: Int) -> Int { permutation.look_up(@places, carriage) }

// These are the same two for claims, whose numbers have no limit.
pub spec fn Train.carriage(self, place: Int) -> Int { permutation.value_at(@carriages, place) }

pub spec fn Train.place(self, carriage: Int) -> Int { permutation.value_at(@places, carriage) }

pub fn Train.is_sorted(self) -> Bool {
  claim result == is_in_order(@row())

  for i, carriage in @carriages {
    if carriage != i + 1 { return false }
  }

  true
}

pub fn Train.spin(edit self, spin: Spin) {
  require spin.end <= @size()
  claim @row() == spun((old self).row(), spin)

  part_size = parts.size_of_each(@size(), parts.count_for(@size()))
  turn_around(edit @carriages, spin)
  @places.parallel_chunks(part_size, (start, edit part) => {
    invariant every at, place in (old self).places {
      @places[at] == if at < start { moved(place, spin) } else { place }
    }

    move_places(edit part, spin)
  })

  proof moved_places_match((old self).places, (old self).carriages, @places, @carriages, spin)
}

pub fn Train.after(take self, spins: [Spin]) -> Train {
  require spins.all(spin => spin.end <= @size())
  claim result.row() == replayed((old self).row(), spins)

  if spins.is_empty() { return self }
  var carriages = take @carriages
  for spin in spins { turn_around(edit carriages, spin) }

  places = places_of(carriages)
  Train { carriages, places }
}

fn turn_around(edit carriages: [Carriage], spin: Spin) {
  require spin.end <= carriages.size
  claim row_of(carriages) == spun(row_of(old carriages), spin)
  claim is_spun(carriages, old carriages, spin)
  claim if is_complete(old carriages) { is_complete(carriages) }

  reverse_and_negate(edit carriages[spin.start..spin.end])
}

spec fn is_spun(now: [Carriage], before: [Carriage], spin: Spin) -> Bool {
  spin.end <= now.size == before.size and every at in 0..now.size {
    now[at]
      == if spin.start <= at < spin.end {
        -before[spin.start + spin.end - 1 - at]
      } else {
        before[at]
      }
  }
}

// The first and the last `count` carriages are as a spin would leave them, and the rest as before.
spec fn has_turned_ends(now: [Carriage], before: [Carriage], count: Int) -> Bool {
  now.size == before.size and every at in 0..now.size {
    now[at] == if count <= at < now.size - count { before[at] } else { -before[now.size - 1 - at] }
  }
}

simd fn reverse_and_negate(edit stretch: [Carriage]) {
  claim every at in 0..stretch.size { stretch[at] == -(old stretch)[stretch.size - 1 - at] }

  // The loops take ever narrower steps toward the middle, and all keep the same invariant.
  var done: Size = 0
  while stretch.size - 2 * done >= 16 {
    // Only the middle is still to be turned.
    invariant has_turned_ends(stretch, old stretch, done)

    swap_ends<16>(edit stretch, done)
    done += 16
  }

  while stretch.size - 2 * done >= 4 {
    invariant has_turned_ends(stretch, old stretch, done)

    swap_ends<4>(edit stretch, done)
    done += 4
  }

  while stretch.size - 2 * done >= 1 {
    // Once this ends, there's no middle left.
    invariant has_turned_ends(stretch, old stretch, done)

    swap_ends<1>(edit stretch, done)
    done += 1
  }
}

// Does a spin's work on the next n carriages from each end, which may overlap.
inline fn swap_ends<n>(edit stretch: [Carriage], done: Size) {
  require 2 * done + n <= stretch.size
  claim every at in 0..stretch.size {
    if done <= at < done + n or stretch.size - done - n <= at < stretch.size - done {
      stretch[at] == -(old stretch)[stretch.size - 1 - at]
    } else {
      stretch[at] == (old stretch)[at]
    }
  }

  var firsts = [Carriage(0); n], lasts = [Carriage(0); n]
  last_start = stretch.size - done - n
  for k in 0..n { firsts[k] = stretch[done + n - 1 - k] }
  for k in 0..n { lasts[k] = stretch[last_start + n - 1 - k] }
  for k in 0..n { (firsts[k], lasts[k]) = (-firsts[k], -lasts[k]) }
  for k in 0..n { stretch[done + k] = lasts[k] }
  for k in 0..n { stretch[last_start + k] = firsts[k] }
}

// Where a spin takes the carriage at this place.
pub spec fn moved(place: Int, spin: Spin) -> Int {
  if spin.start < place.abs() <= spin.end {
    place - place.sign() * (spin.start + 1 + spin.end)
  } else {
    place
  }
}

simd fn move_places(edit places: [i32], spin: Spin) {
  require spin.end <= max_carriages
  claim every at in 0..places.size { places[at] == moved((old places)[at], spin) }

  (first, last) = (i32(spin.start + 1), i32(spin.end))
  for edit place in places {
    place = if first <= place <= last {
      place - (first + last)
    } else if -last <= place <= -first {
      place + (first + last)
    } else {
      place
    }
  }
}
