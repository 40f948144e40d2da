// Finds a new train's legs. Each core has a walker, which walks many legs at once.
part of landmarks

// `reached` has all the arcs that it has walked, and `legs` the exits that it joined in this round.
type Walker { reached: Bits, legs: List<(u32, u32)> = [] }

// Cores only learn of each other's legs between rounds, so with fewer they'd walk more legs twice.
const rounds_per_core = 3

pub fn Landmarks.new(train: Train, part_count: PartCount) -> Landmarks {
  claim result.are_of(train)

  last_block = train.size() >> block_bits
  exit_count = 2 * (last_block + Int(landmark_in(u32(last_block)) <= train.size()))
  prove exit_count == exit_count_of(train) by { unfold exit_count_of(train) }
  var links = List.filled(exit_count, u32(0)), linked = Bits(exit_count)
  var walkers = List.filled_by(part_count, _ => Walker { reached: Bits(arcs.count(train)) })

  round_count = if part_count == 1 { 1 } else { rounds_per_core * part_count }
  share = parts.size_of_each(exit_count, round_count * part_count)
  prove round_count * part_count * share >= exit_count
  for round in 0..round_count {
    invariant walkers.size == part_count and links.size == exit_count
    invariant every walker in walkers { has_only_traced(train, walker.reached) }
    invariant every exit in 0..exit_count {
      if exit < round * part_count * share or linked.holds(exit) {
        is_done(train, walkers, links, exit)
      }
    }

    spec before = walkers
    walk_round(train, edit walkers, round * part_count * share, share, exit_count, linked)
    proof stays_done(train, before, walkers, links)
    link_legs(train, walkers, edit links, edit linked)
  }

  spec all_walkers = walkers
  var reached = (walkers.pop() else panic("there's a walker for each part")).reached
  for done, walker in walkers {
    invariant has_only_traced(train, reached)
      and includes(reached, all_walkers[part_count - 1].reached)
    invariant every part in 0..done { includes(reached, all_walkers[part].reached) }

    reached.add_all(walker.reached)
  }

  proof all_done(train, all_walkers, links, reached)
  Landmarks { links, reached }
}

// Gives each walker a share of the exits from `first` on.
inline fn walk_round(
  train: Train,
  edit walkers: [Walker],
  first: Int,
  share: Size,
  exit_count: Int,
  linked: Bits,
) {
  proved require first >= 0 and exit_count == exit_count_of(train)
  proved require every walker in walkers { has_only_traced(train, walker.reached) }
  claim every part, walker in walkers { walker.follows((old walkers)[part], train) }
  claim every exit in first..min(first + walkers.size * share, exit_count) {
    linked.holds(exit) or any walker in walkers { has_exit(walker.legs, exit) }
  }

  walkers.parallel_each((part, edit walker) => {
    invariant every at in part..walkers.size { identical(walkers[at], (old walkers)[at]) }
    invariant every at in 0..part { walkers[at].follows((old walkers)[at], train) }
    invariant every exit in first..min(first + part * share, exit_count) {
      linked.holds(exit) or any at in 0..part { has_exit(walkers[at].legs, exit) }
    }

    start = first + part * share
    walker.walk(train, start, min(start + share, exit_count), linked)
  })
}

inline fn link_legs(train: Train, walkers: [Walker], edit links: [u32], edit linked: Bits) {
  proved require every walker in walkers { are_walked(train, walker.reached, walker.legs) }
  claim every exit in 0..links.size {
    if is_done(train, walkers, old links, exit)
        or (linked.holds(exit) and not (old linked).holds(exit))
        or any walker in walkers { has_exit(walker.legs, exit) } {
      is_done(train, walkers, links, exit)
    }
  }

  for walker in walkers {
    spec (earlier_links, earlier_linked) = (links, linked)
    for done, (one, other) in walker.legs {
      invariant every exit in 0..links.size {
        if is_done(train, walkers, earlier_links, exit)
            or (linked.holds(exit) and not earlier_linked.holds(exit))
            or has_exit(walker.legs[..done], exit) {
          is_done(train, walkers, links, exit)
        }
      }

      proof walked_both_ways(train, walker.reached, one, other)
      (links[one], links[other]) = (other, one)
      linked.add(other)
    }
  }
}

const lane_count = 128

// Fewer legs than this are quicker to walk one at a time.
const least_lanes = 14

// Walks the legs from these exits, apart from those that have been walked from their other end.
simd fn Walker.walk(edit self, train: Train, start: Int, end: Int, take linked: Bits) {
  proved require start >= 0 and end <= exit_count_of(train) and has_only_traced(train, @reached)
  claim @follows(old self, train)
  claim every exit in start..end { (old linked).holds(exit) or has_exit(@legs, exit) }

  simd512.enable()
  @legs.clear()
  var lanes = Lanes {
    next_exit: start,
    linked,
    first_exit: proof_only(start),
    linked_at_first: proof_only(linked),
  }

  loop {
    // No exit is dropped, and every busy lane is partway along its leg.
    invariant @follows(old self, train) and lanes.account_for(@legs)
    invariant lanes.are_walking(train, @reached)

    @fill_lanes(train, edit lanes, end)
    if lanes.busy < least_lanes { break }

    @step_lanes(train, edit lanes)
    @free_lanes(proof_only(train), edit lanes)
  }

  @finish_lanes(train, edit lanes)
}

// Legs that are being walked together. Each of the first `busy` lanes has set out by the exit in
// `origins`, and has got as far as its heading. After a step, `on` has that heading's arc.
type Lanes {
  headings: [i32; lane_count] = [0; lane_count],
  origins: [u32; lane_count] = [0; lane_count],
  on: [u32; lane_count] = [0; lane_count],
  busy: Int = 0,
  next_exit: Int,
  linked: Bits,  // These are exits whose legs have been walked from their other end.
  first_exit: ProofOnly<Int>,
  linked_at_first: ProofOnly<Bits>,
}

// Sets out by more exits, until every lane is busy or there are none left before `end`.
inline fn Walker.fill_lanes(edit self, train: Train, edit lanes: Lanes, end: Int) {
  proved require @is_sound(train) and end <= exit_count_of(train)
  proved require lanes.account_for(@legs) and lanes.are_walking(train, @reached)
  claim @follows(old self, train)
  claim lanes.account_for(@legs) and lanes.are_walking(train, @reached)
  claim lanes.busy == lane_count or lanes.next_exit >= end

  while lanes.busy < lane_count and lanes.next_exit < end {
    invariant @follows(old self, train) and lanes.account_for(@legs)

    (lane, exit) = (lanes.busy, lanes.next_exit)
    proof sets_out(train, exit)
    (lanes.headings[lane], lanes.origins[lane]) = (i32(heading_of(exit)), u32(exit))
    @reached.add(arc_of(heading_of(exit)))
    lanes.busy += Int(not lanes.linked.has(exit))
    lanes.next_exit += 1
  }
}

// Takes one step in every busy lane.
inline fn Walker.step_lanes(edit self, train: Train, edit lanes: Lanes) {
  proved require @is_sound(train) and lanes.are_walking(train, @reached)
  claim @follows(old self, train) and lanes.have_stepped(train, @reached)
  claim every lane in 0..lanes.busy {
    is_at_landmark(lanes.headings[lane]) == is_landmark(lanes.on[lane])
  }

  // Whole vectors are quickest, so a few idle lanes walk along too.
  busy = lanes.busy
  arcs.advance_all(train, edit lanes.headings[..busy.round_up(16)])
  for lane in 0..lane_count {
    lanes.on[lane] = u32(max(lanes.headings[lane], ~lanes.headings[lane]))
  }

  add_arcs(lanes.on[..busy], edit @reached)
  proof all_step(
    train,
    (old self).reached,
    @reached,
    lanes.origins[..busy],
    (old lanes).headings[..busy],
    lanes.headings[..busy],
    lanes.on[..busy],
  )
}

// Ends the leg in each lane that has arrived at a landmark. Such a lane is given to the last busy
// one, so this goes from the last lane to the first, and that one has been dealt with by then.
inline fn Walker.free_lanes(edit self, train: ProofOnly<Train>, edit lanes: Lanes) {
  proved require @is_sound(train)
    and lanes.account_for(@legs)
    and lanes.have_stepped(train, @reached)
  proved require every lane in 0..lanes.busy {
    is_at_landmark(lanes.headings[lane]) == is_landmark(lanes.on[lane])
  }

  claim @is_sound(train) and lanes.account_for(@legs) and lanes.are_walking(train, @reached)

  for group in reverse 0..lane_count / 64 {
    invariant @is_sound(train) and lanes.account_for(@legs) and lanes.have_stepped(train, @reached)
    invariant every lane in 0..lanes.busy {
      is_at_landmark(lanes.headings[lane]) == (lane < 64 * group and is_landmark(lanes.on[lane]))
    }

    var arrived = masks.bitmask_x64(k => is_landmark(lanes.on[64 * group + k]))
    while arrived != 0 {
      invariant @is_sound(train) and lanes.account_for(@legs)
      invariant every lane in 0..lanes.busy {
        is_at_landmark(lanes.headings[lane])
          == if lane < 64 * group {
            is_landmark(lanes.on[lane])
          } else {
            has_bit(arrived, lane - 64 * group)
          }
      }

      lane = 64 * group + take_last_bit(edit arrived)
      if lane >= lanes.busy { continue }

      far_exit = exit_of(~Int(lanes.headings[lane]))
      @legs.push((lanes.origins[lane], u32(far_exit)))
      lanes.linked.add(far_exit)
      last = lanes.busy - 1
      (lanes.headings[lane], lanes.origins[lane]) = (lanes.headings[last], lanes.origins[last])
      lanes.busy = last
    }
  }
}

// Walks the legs that are left in the lanes, one at a time.
inline fn Walker.finish_lanes(edit self, train: Train, edit lanes: Lanes) {
  proved require @is_sound(train)
    and lanes.account_for(@legs)
    and lanes.are_walking(train, @reached)
  claim @follows(old self, train) and lanes.account_from(lanes.busy, @legs)

  for lane in 0..lanes.busy {
    invariant @follows(old self, train) and lanes.account_from(lane, @legs)

    origin = lanes.origins[lane]
    if lanes.linked.has(origin) { continue }
    far_exit = finish_leg(train, proof_only(origin), lanes.headings[lane], edit @reached)
    @legs.push((origin, u32(far_exit)))
    lanes.linked.add(far_exit)
  }
}

inline fn add_arcs(numbers: [u32], edit reached: Bits) {
  claim includes(reached, old reached) and every arc in numbers { reached.holds(arc) }
  claim every arc: Int {
    if reached.holds(arc) {
      (old reached).holds(arc) or any number in numbers { number == arc }
    }
  }

  for arc in numbers { reached.add(arc) }
}

inline fn take_last_bit(edit mask: u64) -> Int {
  proved require mask != 0
  claim 0 <= result < 64 and has_bit(old mask, result)
  claim every k in 0..64 { has_bit(mask, k) == (has_bit(old mask, k) and k != result) }
  claim every k in result + 1..64 { not has_bit(old mask, k) }

  last = mask.bit_width() - 1
  mask ^= bits.bit_of(last)
  last
}
