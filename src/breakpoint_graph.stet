// The breakpoint graph of Hannenhalli and Pevzner, built in linear time. arcs.stet describes it.
import ./arcs
import ./cycles
import ./hurdles { Hurdles }
import ./landmarks { Landmarks, train_decides_landmarks }
import ./long_cycles { LongCycles }
import ./parts { PartCount }
import ./train { Spin, Train }

pub type Graph {
  pub readonly gap_count: Int,
  pub readonly cycle_count: Int,
  pub readonly hurdles: Hurdles,
  landmarks: Landmarks,
}

// The landmarks are right for the train, and the rest was worked out from them.
pub spec fn Graph.is_of(self, train: Train) -> Bool {
  opaque

  if Graph.of_landmarks(train, @landmarks, parts.count_for(train.size())) returns rebuilt {
    return @landmarks.are_of(train) and identical(self, rebuilt)
  }

  false
}

// A graph that has been updated for a spin is the same as a new one.
pub proof fn train_decides_graph(train: Train, one: Graph, other: Graph) {
  require one.is_of(train), other.is_of(train)
  claim identical(one, other)

  train_decides_landmarks(train, one.landmarks, other.landmarks)
}

pub fn Graph.new(train: Train) -> Graph {
  claim result.is_of(train)

  Graph.in_parts(train, parts.count_for(train.size()))
}

fn Graph.in_parts(train: Train, part_count: PartCount) -> Graph {
  Graph.of_landmarks(train, Landmarks(train, part_count), part_count)
}

// Spins this graph's train, and returns its new graph.
pub fn Graph.after(take self, edit train: Train, spin: Spin) -> Graph {
  proved require @is_of(train)
  claim train.is_spun_from(old train, spin) and result.is_of(train)

  var landmarks = take @landmarks
  landmarks.spin(edit train, spin)
  Graph.of_landmarks(train, landmarks, parts.count_for(train.size()))
}

fn Graph.of_landmarks(train: Train, take landmarks: Landmarks, part_count: PartCount) -> Graph {
  claim identical(result.landmarks, old landmarks)

  LongCycles { count, tangle } = LongCycles(train, landmarks)

  // A train's short cycles may all be at one end, so smaller parts share them out better.
  short_count = cycles.count(train, landmarks.reached, part_count * part_count)
  Graph {
    gap_count: arcs.count(train),
    cycle_count: count + short_count,
    hurdles: hurdles.find(train, tangle, part_count),
    landmarks,
  }
}

// The fewest spins that sort the train, by Hannenhalli and Pevzner's theorem.
pub fn Graph.minimum(self) -> Int {
  @gap_count - @cycle_count + @hurdles.count + Int(@is_fortress())
}

pub fn Graph.is_fortress(self) -> Bool { @hurdles.is_fortress() }

pub fn spin_between(gap: Int, other_gap: Int) -> Spin {
  Spin { start: min(gap, other_gap), end: max(gap, other_gap) }
}
