// A train, and the puzzle's only move.

// The breakpoint graph numbers both ends of every carriage, and those numbers have to fit 32 bits.
pub const max_carriages = 1_000_000_000

// A carriage's number, which is negative if the carriage faces backward.
pub type Carriage = i32

pub type Train { pub readonly carriages: List<Carriage> }
  claim 1 <= @carriages.size <= max_carriages
  claim is_complete(@carriages)

// The stretch that goes on the turntable. Its indexes count from 0, and it excludes `end`.
pub data Spin { start: Size, end: Size } where start < end

pub type Refusal = empty | too_long | repeated(Int) | missing(Int)

// No number is outside 1 to the train's length, and none comes twice.
spec fn is_complete(carriages: [Carriage]) -> Bool {
  (every carriage in carriages { 1 <= number_of(carriage) <= carriages.size })
    and every i in 0..carriages.size {
      every j in 0..i { number_of(carriages[j]) != number_of(carriages[i]) }
    }
}

spec fn number_of(carriage: Int) -> Int {
  if carriage < 0 { -carriage } else { carriage }
}

// However a train was made or spun, it has every carriage.
pub proof fn none_is_missing(train: Train, number: Int) {
  require 1 <= number <= train.carriages.size
  claim any carriage in train.carriages { number_of(carriage) == number }

  pigeonhole_in_range(train.carriages, carriage => number_of(carriage), 1, train.carriages.size + 1)
}

// What a spin does to a row of carriages.
spec fn spun(row: [Int], spin: Spin) -> [Int] {
  claim result.size == row.size

  if spin.end > row.size { return row }
  stretch = row[spin.start..spin.end]
  row[..spin.start] + stretch.reversed().map(carriage => -carriage) + row[spin.end..]
}

pub spec fn replayed(row: [Int], spins: [Spin]) -> [Int] {
  last = spins.last() else return row
  spun(replayed(row, spins[..spins.size - 1]), last)
}

pub spec fn is_in_order(row: [Int]) -> Bool {
  every i, carriage in row { carriage == i + 1 }
}

pub spec fn Train.row(self) -> [Int] { @carriages.map(carriage => Int(carriage)) }

pub fn Train.new(take carriages: List<Carriage>) -> Train {
  claim succeeds == (1 <= (old carriages).size <= max_carriages and is_complete(old carriages))
  claim if succeeds { result.carriages == old carriages }

  if carriages.is_empty() { fail Refusal.empty }
  if carriages.size > max_carriages { fail Refusal.too_long }

  var is_seen = List.filled(carriages.size, false)
  for carriage in carriages {
    number = Int(carriage).abs()
    if not (1 <= number <= carriages.size) { fail Refusal.missing(first_missing(carriages)) }
    if is_seen[number - 1] { fail Refusal.repeated(number) }
    is_seen[number - 1] = true
  }

  Train { carriages }
}

// Returns the lowest number that no carriage has.
fn first_missing(carriages: [Carriage]) -> Int {
  numbers = Set.of(carriages.map(carriage => Int(carriage).abs()))
  var number = 1
  while numbers.has(number) { number += 1 }
  number
}

pub fn Train.size(self) -> Size { @carriages.size }

pub fn Train.is_sorted(self) -> Bool {
  claim result == is_in_order(@row())

  for i, carriage in @carriages {
    if carriage != i + 1 { return false }
  }

  true
}

pub fn Train.spin(edit self, spin: Spin) {
  require spin.end <= @size()
  claim @row() == spun((old self).row(), spin)

  edit stretch = @carriages[spin.start..spin.end]
  stretch.reverse()
  for edit carriage in stretch { carriage = -carriage }
}

pub fn Train.after(self, spins: [Spin]) -> Train {
  require spins.all(spin => spin.end <= @size())
  claim result.row() == replayed(@row(), spins)

  var train = self
  for spin in spins { train.spin(spin) }

  train
}
