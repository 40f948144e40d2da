// Finds a breakpoint graph's components, which are the groups of cycles whose gaps interleave.
//
// A component spans a stretch whose carriages have consecutive numbers. So components nest in the
// same way by their arcs as by their gaps, and one sweep along the arcs finds them all.
import ./arcs { Neighbors }
import ./bits { Bits }
import ./train { Train }

// A component, or as much of one as the sweep knows.
pub data Component { first_arc: u32, last_arc: u32, is_oriented: Bool }

// `resumed_at` is the first broken arc after the component that ended before this one.
pub data Ended { component: Component, resumed_at: u32 }

const no_arc = u32.max_value()
const outside = Component { first_arc: 0, last_arc: no_arc, is_oriented: true }

// The open components have arcs on both sides of the sweep, and each lies inside the one before it.
pub type Sweep {
  outer: List<Component> = [],
  inner: Component = outside,
  resumed_at: u32 = no_arc,
  tangle: Bits?,
  of_tangle: Component,
}

// `tangle` has the arcs of some cycles that are known to be in one component.
pub fn Sweep.new(train: Train, take tangle: Bits?) -> Sweep {
  of_tangle = tangle.map(tangled => component_of(tangled, train)) else outside
  Sweep { tangle, of_tangle }
}

fn component_of(tangle: Bits, train: Train) -> Component {
  var is_oriented = false
  for index, word in tangle.words {
    is_oriented = word & arcs.kinds(train, index).oriented != 0
    if is_oriented { break }
  }

  (some(first), some(last)) = (tangle.nth(0), tangle.last()) else panic("a tangle isn't empty")
  Component { first_arc: u32(first), last_arc: u32(last), is_oriented }
}

const batch_words = 32

pub fn batch_count(train: Train) -> Size { arcs.count(train).ceil_div(64 * batch_words) }

// Sweeps the next batch of arcs, and lists the components that end there, in that order. It
// leaves out those that are just an unbroken arc.
pub simd fn Sweep.advance(edit self, train: Train, batch: Size, edit ended: List<Ended>) {
  ended.clear()
  var neighbors = Neighbors {}
  end = min((batch + 1) * batch_words, arcs.count(train).ceil_div(64))
  for index in batch * batch_words..end {
    // It's enough to visit both ends of each run of the tangle's arcs.
    (tangled, run_ends) = @tangle.map(all => (all.words[index], all.run_ends(index))) else (0, 0)
    if ~tangled | run_ends == 0 { continue }

    kinds = arcs.kinds(train, index)
    untangled = kinds.broken & ~tangled
    if untangled != 0 { neighbors.find(train, index) }
    bits.each_member(run_ends, 0, k => {
      (neighbors.lower[k], neighbors.higher[k]) = (@of_tangle.first_arc, @of_tangle.last_arc)
    })

    oriented = if @of_tangle.is_oriented { kinds.oriented | tangled } else { kinds.oriented }
    if untangled | run_ends != 0 {
      @visit(u32(64 * index), untangled | run_ends, oriented, neighbors, edit ended)
    }
  }
}

simd fn Sweep.visit(
  edit self,
  base: u32,
  chosen: u64,
  oriented: u64,
  neighbors: Neighbors,
  edit ended: List<Ended>,
) {
  var inner = @inner, resumed_at = @resumed_at
  bits.each_member(chosen, 0, k => {
    (arc, lower, higher) = (base | u32(k), neighbors.lower[k], neighbors.higher[k])
    is_oriented = (oriented >> k) & 1 != 0
    resumed_at = min(resumed_at, arc)
    if lower >= arc {
      @outer.push(replace(edit inner, Component { first_arc: arc, last_arc: higher, is_oriented }))
      return
    }

    // Whatever has begun since this arc's component did, and hasn't ended, interleaves with it.
    inner.extend_to(higher, is_oriented)
    while inner.first_arc > lower {
      begun_since = replace(edit inner, @outer.pop() else panic("`outside` begins first"))
      inner.extend_to(begun_since.last_arc, begun_since.is_oriented)
    }

    if inner.last_arc == arc {
      component = replace(edit inner, @outer.pop() else panic("`outside` never ends"))
      ended.push(Ended { component, resumed_at: replace(edit resumed_at, no_arc) })
    }
  })

  (@inner, @resumed_at) = (inner, resumed_at)
}

inline fn Component.extend_to(edit self, arc: u32, is_oriented: Bool) {
  @last_arc = max(@last_arc, arc)
  @is_oriented |= is_oriented
}
