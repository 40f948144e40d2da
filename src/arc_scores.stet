// Sorts a train that has no hurdles, by the spins that oriented.stet would choose one at a time.
//
// It keeps every arc's score, and mends them all after a spin in a few vector passes. A spin flips
// the arcs that have just one end in its stretch. Two of those cross afterward exactly if they
// didn't before, and no other crossing changes. So a flipped arc's score drops by the gains of all
// the other flipped ones. Any other's drops by twice the gains of those that cross it, which is the
// difference between two running sums.
//
// Points are on a circle of 2^16, so their arithmetic wraps. So do the sums, of which only
// differences matter.
import cpu/simd512
import ./oriented
import ./train { Spin, Train }

// A longer train's points don't fit 16 bits, so the solver has to choose its spins one at a time.
pub const max_scored_size = 32_766

const lanes = 32

// Carriages that have come together are coupled into one now and then, and renumbered. The fixed
// carriages at the ends are included, and place p has the points 2p and 2p + 1.
type ScoredTrain {
  // These are by place. A length counts the original carriages.
  numbers: List<u16>,
  lengths: List<u16>,

  // These are by number, and padded to whole vectors. Arc k goes from the front of carriage k to
  // the back of carriage k + 1.
  fronts: List<u16>,
  scores: List<i16>,
  flipped: List<i16>,  // Item k + 1 is the gain of arc k if the last spin flipped it, or else 0.
  sums: List<i16>,
}

// The front of carriage 0, which no spin moves.
const padding: u16 = 1

pub fn solve(train: Train, edit spins: List<Spin>) {
  require train.size() <= max_scored_size

  var scored = ScoredTrain(train), since_coupling = 0
  var best_point = scored.rescore(0, 0)
  while best_point is some(point) {
    spin = scored.spin_of(point)
    spins.push(scored.uncoupled(spin))
    best_point = scored.spin(spin)

    // Coupling costs about as much as a few spins, and makes each later one cheaper.
    since_coupling += 1
    if since_coupling * since_coupling > 12 * scored.numbers.size {
      scored.couple()
      (best_point, since_coupling) = (scored.rescore(0, 0), 0)
    }
  }
}

fn ScoredTrain.new(train: Train) -> ScoredTrain {
  size = train.size() + 2
  padded_size = size.round_up(lanes) + 2
  var fronts = List.filled(padded_size, padding), scores = oriented.all_scores(train)
  for number in 0..size {
    place = train.place_of(number)
    fronts[number] = u16(2 * place.abs() + Int(place >= 0))
  }

  scores.grow_to(padded_size, 0)
  ScoredTrain {
    numbers: List.filled_by(size, place => u16(train.carriage_at(place).abs())),
    lengths: List.filled(size, 1),
    fronts,
    scores,
    flipped: List.filled(padded_size, 0),
    sums: List.filled(padded_size, 0),
  }
}

// The spin that breaks the gaps at both ends of the arc whose right end is this point.
fn ScoredTrain.spin_of(self, right: u16) -> Spin {
  number = Int(@numbers[right / 2])
  left = if @fronts[number] == right { @fronts[number + 1] ^ 1 } else { @fronts[number - 1] }
  Spin { start: (left - 1) / 2, end: (right - 1) / 2 }
}

simd fn ScoredTrain.uncoupled(self, spin: Spin) -> Spin {
  start = total_length(@lengths[..spin.start + 1]) - 1
  Spin { start, end: start + total_length(@lengths[spin.start + 1..spin.end + 1]) }
}

inline fn total_length(lengths: [u16]) -> Int {
  simd512.enable()
  var total = u16(0)
  for length in lengths { total += length }
  total
}

// Returns the next best arc's right end.
fn ScoredTrain.spin(edit self, spin: Spin) -> u16? {
  (first_point, end_point) = (u16(2 * spin.start + 2), u16(2 * spin.end + 2))
  @move_carriages(first_point, end_point)

  // Going around from the stretch's end, no arc that isn't flipped passes over the stretch.
  halfway = run_sums(@numbers[spin.end + 1..], 0, edit @sums)
  outside = run_sums(@numbers[..spin.start + 1], halfway, edit @sums)
  _ = run_sums(@numbers[spin.start + 1..spin.end + 1], outside, edit @sums)
  @rescore(end_point, outside)
}

fn ScoredTrain.row_count(self) -> Size { @numbers.size.ceil_div(lanes) }

// Turns a stretch of points around. Each carriage's sum starts as the gains of its flipped arcs.
simd fn ScoredTrain.move_carriages(edit self, first_point: u16, end_point: u16) {
  simd512.enable()
  @numbers[first_point / 2..end_point / 2].reverse()
  @lengths[first_point / 2..end_point / 2].reverse()

  (width, mirror) = (end_point - first_point, first_point +% (end_point - 1))
  size = @row_count() * lanes
  edit fronts = @fronts[..size + 1]
  edit flipped = @flipped[..size + 1]
  edit sums = @sums[..size]
  for row in 0..size / lanes {
    at = row * lanes
    var ones = [u16(0); lanes], others = [u16(0); lanes]
    for k in 0..lanes { ones[k] = fronts[at + k] }
    for k in 0..lanes { others[k] = fronts[at + k + 1] ^ 1 }
    for k in 0..lanes {
      is_flipped = (ones[k] -% first_point < width) != (others[k] -% first_point < width)
      gain: i16 = if (ones[k] ^ others[k]) & 1 == 0 { -1 } else { 1 }
      flipped[at + k + 1] = if is_flipped { gain } else { 0 }
    }

    for k in 0..lanes {
      fronts[at + k] = if ones[k] -% first_point < width { mirror -% ones[k] } else { ones[k] }
    }
  }

  for at in 0..size { sums[at] = flipped[at] +% flipped[at + 1] }
}

// Turns these carriages' sums into running ones, and returns the last.
fn run_sums(numbers: [u16], start: i16, edit sums: [i16]) -> i16 {
  var sum = u64.wrap(start)
  for row in 0..numbers.size / 8 {
    eight = numbers.chunk(row, 8)
    for k in 0..8 { add_to_both(edit sum, edit sums[eight[k]]) }
  }

  for number in numbers.last_items(numbers.size % 8) { add_to_both(edit sum, edit sums[number]) }
  i16.wrap(sum)
}

// The running sum fills a register, so that it needn't be narrowed before the next addition.
inline fn add_to_both(edit running: u64, edit item: i16) {
  running = running +% u64.wrap(item)
  item = i16.wrap(running)
}

// Mends the scores by the sums, which run from the point `origin`. Returns the right end of the
// best oriented arc, which is the lowest if several are as good.
simd fn ScoredTrain.rescore(edit self, origin: u16, flipped_gain: i16) -> u16? {
  simd512.enable()
  size = @row_count() * lanes
  (fronts, flipped, sums) = (@fronts[..size + 1], @flipped[..size + 2], @sums[..size + 1])
  edit scores = @scores[..size]
  var best_scores = [i16.min_value(); lanes], best_points = [u16(0); lanes]
  for row in 0..size / lanes {
    at = row * lanes
    var ones = [u16(0); lanes], others = [u16(0); lanes], new_scores = [i16(0); lanes]
    for k in 0..lanes {
      (ones[k], others[k]) = (fronts[at + k], fronts[at + k + 1] ^ 1)
    }

    for k in 0..lanes {
      // A carriage's sum includes its right point, so at its left one that's taken off again.
      (previous, own, next) = (flipped[at + k], flipped[at + k + 1], flipped[at + k + 2])
      to_one = sums[at + k] -% (if ones[k] & 1 == 0 { previous } else { 0 })
      to_other = sums[at + k + 1] -% (if others[k] & 1 == 0 { next } else { 0 })
      between = if ones[k] -% origin < others[k] -% origin {
        to_other -% to_one
      } else {
        to_one -% to_other
      }

      new_scores[k] =
        scores[at + k] -% (if own != 0 { flipped_gain -% own } else { between +% between })
    }

    for k in 0..lanes { scores[at + k] = new_scores[k] }
    for k in 0..lanes {
      score = if (ones[k] ^ others[k]) & 1 == 0 { new_scores[k] } else { i16.min_value() }
      right = max(ones[k], others[k])
      if_tied = if score == best_scores[k] { min(right, best_points[k]) } else { best_points[k] }
      best_points[k] = if score > best_scores[k] { right } else { if_tied }
      best_scores[k] = max(best_scores[k], score)
    }
  }

  var best_score = i16.min_value(), best_point = u16.max_value()
  for k in 0..lanes { best_score = max(best_score, best_scores[k]) }
  for k in 0..lanes {
    best_point =
      min(best_point, if best_scores[k] == best_score { best_points[k] } else { u16.max_value() })
  }

  if best_score == i16.min_value() { none } else { best_point }
}

// Drops the unbroken arcs. They cross nothing, so no score changes.
fn ScoredTrain.couple(edit self) {
  var new_numbers = List.filled(@numbers.size, u16(0)), size = 0
  for number, edit new_number in new_numbers {
    new_number = u16(size)
    (@fronts[size], @scores[size]) = (@fronts[number], @scores[number])
    size += Int(not are_touching(@fronts[number], @fronts[number + 1] ^ 1))
  }

  var new_places = List.filled(@numbers.size, u16(0)), last = 0, length = u16(0), previous = u16(0)
  for place, edit new_place in new_places {
    number = new_numbers[@numbers[place]]
    last += Int(number != previous)
    length = @lengths[place] + length * u16(number == previous)
    (@numbers[last], @lengths[last], new_place, previous) = (number, length, u16(last), number)
  }

  for edit front in @fronts[..size] { front = 2 * new_places[front / 2] + front % 2 }
  @fronts[size..@numbers.size].fill(padding)
  @numbers.truncate(size)
  @lengths.truncate(size)
  @flipped.fill(0)
  @sums.fill(0)
}

fn are_touching(point: Int, other: Int) -> Bool { (point + 1) >> 1 == (other + 1) >> 1 }
