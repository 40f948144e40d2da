// A set of the numbers below some limit. Its words are public, for loops that take 64 at a time.
import masks

pub data Bits { words: List<u64> }

// This is `has` for claims, and takes any number.
pub spec fn Bits.holds(self, number: Int) -> Bool {
  opaque

  0 <= number < 64 * @words.size and has_bit(@words[number / 64], number % 64)
}

pub fn Bits.new(limit: Size) -> Bits {
  claim result.words.size == limit.ceil_div(64)
  claim every number: Int { not result.holds(number) }

  Bits { words: List.filled(limit.ceil_div(64), u64(0)) }
}

pub inline fn bit_of(number: Int) -> u64 { u64(1) << (number & 63) }

pub inline fn Bits.has(self, number: Int) -> Bool {
  claim result == @holds(number)

  @words[number >> 6] & bit_of(number) != 0
}

pub inline fn Bits.add(edit self, number: Int) {
  claim @words.size == old @words.size
  claim every other: Int {
    @holds(other) == ((old self).holds(other) or other == number)
  }

  @words[number >> 6] |= bit_of(number)
}

pub inline fn Bits.remove(edit self, number: Int) {
  claim @words.size == old @words.size
  claim every other: Int {
    @holds(other) == ((old self).holds(other) and other != number)
  }

  @words[number >> 6] &= ~bit_of(number)
}

pub fn Bits.add_all(edit self, other: Bits) {
  require other.words.size == @words.size
  claim @words.size == old @words.size
  claim every number: Int {
    @holds(number) == ((old self).holds(number) or other.holds(number))
  }

  for index, edit word in @words { word |= other.words[index] }
}

pub proof fn members_decide_bits(one: Bits, other: Bits) {
  require one.words.size == other.words.size
  require every number in 0..64 * one.words.size { one.holds(number) == other.holds(number) }
  claim identical(one, other)

  prove every index, word in one.words { other.words[index] == word } by {
    same_bits(word, other.words[index])
  }
}

proof fn same_bits(one: u64, other: u64) {
  require every k in 0..64 { has_bit(one, k) == has_bit(other, k) }
  claim one == other by bits
}

// Returns the members in this word that begin or end a run of consecutive ones.
pub inline fn Bits.run_ends(self, index: Int) -> u64 {
  word = @words[index]
  has_previous = (word <<% 1) | ((@words.get(index - 1) else 0) >> 63)
  has_next = (word >> 1) | ((@words.get(index + 1) else 0) <<% 63)
  word & ~(has_previous & has_next)
}

pub fn Bits.last(self) -> Int? {
  index = try @words.find_last_where(word => word != 0)
  64 * index + @words[index].bit_width() - 1
}

// Visits the members in the word at this index, in order.
pub inline fn each_member(word: u64, index: Int, visit: fn(Int)) {
  var left = word
  while left != 0 {
    visit(64 * index + masks.first_set_bit(left))
    left = masks.clear_first_set_bit(left)
  }
}

pub fn Bits.members(self) -> List<Int> {
  var members = List<Int>()
  for index, word in @words { each_member(word, index, number => members.push(number)) }
  members
}

// Returns the member that has `rank` others below it.
pub simd fn Bits.nth(self, rank: Int) -> Int? {
  var left = rank
  for index, word in @words {
    if left < word.count_ones() {
      var rest = word
      for _ in 0..left { rest = masks.clear_first_set_bit(rest) }
      return 64 * index + masks.first_set_bit(rest)
    }

    left -= word.count_ones()
  }

  none
}

pub fn Bits.first_not_in(self, other: Bits) -> Int? {
  for index, word in @words {
    rest = word & ~other.words[index]
    if rest != 0 { return 64 * index + masks.first_set_bit(rest) }
  }

  none
}
