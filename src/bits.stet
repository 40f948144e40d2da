// A set of the numbers below some limit. Its words are public, for loops that take 64 at a time.
import masks

pub data Bits { words: List<u64> }

pub fn Bits.new(limit: Size) -> Bits { Bits { words: List.filled(limit.ceil_div(64), u64(0)) } }

pub inline fn bit_of(number: Int) -> u64 { u64(1) << (number & 63) }

pub inline fn Bits.has(self, number: Int) -> Bool { @words[number >> 6] & bit_of(number) != 0 }

pub inline fn Bits.add(edit self, number: Int) { @words[number >> 6] |= bit_of(number) }

pub inline fn Bits.remove(edit self, number: Int) { @words[number >> 6] &= ~bit_of(number) }

pub fn Bits.add_all(edit self, other: Bits) {
  require other.words.size == @words.size

  for index, edit word in @words { word |= other.words[index] }
}

// Returns the members in this word that begin or end a run of consecutive ones.
pub inline fn Bits.run_ends(self, index: Int) -> u64 {
  word = @words[index]
  has_previous = (word <<% 1) | ((@words.get(index - 1) else 0) >> 63)
  has_next = (word >> 1) | ((@words.get(index + 1) else 0) <<% 63)
  word & ~(has_previous & has_next)
}

pub fn Bits.last(self) -> Int? {
  index = try @words.find_last_where(word => word != 0)
  64 * index + @words[index].bit_width() - 1
}

// Visits the members in the word at this index, in order.
pub inline fn each_member(word: u64, index: Int, visit: fn(Int)) {
  var left = word
  while left != 0 {
    visit(64 * index + masks.first_set_bit(left))
    left = masks.clear_first_set_bit(left)
  }
}

pub fn Bits.members(self) -> List<Int> {
  var members = List<Int>()
  for index, word in @words { each_member(word, index, number => members.push(number)) }
  members
}

// Returns the member that has `rank` others below it.
pub simd fn Bits.nth(self, rank: Int) -> Int? {
  var left = rank
  for index, word in @words {
    if left < word.count_ones() {
      var rest = word
      for _ in 0..left { rest = masks.clear_first_set_bit(rest) }
      return 64 * index + masks.first_set_bit(rest)
    }

    left -= word.count_ones()
  }

  none
}

pub fn Bits.first_not_in(self, other: Bits) -> Int? {
  for index, word in @words {
    rest = word & ~other.words[index]
    if rest != 0 { return 64 * index + masks.first_set_bit(rest) }
  }

  none
}
