// A set of small numbers, such as those of a segment's names or a tree's folders, with a bit for
// each.
import ./pieces { is_rising }

// It has room for the numbers below `bound`.
pub type NumberSet { pub readonly bound: Size, bits: List<u64> }

pub fn NumberSet.new(bound: Size) -> NumberSet {
  claim every number: Size { not result.contains(number) }

  NumberSet { bound, bits: List.filled(bound / 64 + 1, 0) }
}

pub spec fn NumberSet.contains(self, number: Int) -> Bool {
  opaque

  0 <= number and number / 64 < @bits.size and has_bit(@bits[number / 64], number % 64)
}

pub spec fn NumberSet.size(self) -> Int {
  opaque

  @bits.sum(word => word.count_ones())
}

type Bit = Int where 0 <= it < 64

inline fn has_bit(word: u64, bit: Bit) -> Bool { (word >> bit) & 1 != 0 }

inline fn with_bit(word: u64, bit: Bit) -> u64 {
  claim every other in 0..64 {
    has_bit(result, other) == (other == bit or has_bit(word, other))
  }

  claim result.count_ones() == word.count_ones() + Int(not has_bit(word, bit))

  word | (u64(1) << bit)
}

pub inline fn NumberSet.has(self, number: Size) -> Bool {
  claim result == @contains(number)

  has_bit(@bits[number / 64], number % 64)
}

pub inline fn NumberSet.add(edit self, number: Size) {
  claim every other: Size {
    @contains(other) == (other == number or (old self).contains(other))
  }

  claim @size() == (old self).size() + Int(not (old self).contains(number))

  @bits[number / 64] = with_bit(@bits[number / 64], number % 64)
}

pub simd fn NumberSet.count(self) -> Int {
  claim result == @size()

  @bits.sum(word => word.count_ones())
}

pub fn NumberSet.add_range(edit self, start: Size, end: Size) {
  claim every number: Size {
    @contains(number) == (start <= number < end or (old self).contains(number))
  }

  var at = start
  while at < end {
    invariant start <= at <= max(start, end) and every number: Size {
      @contains(number) == (start <= number < at or (old self).contains(number))
    }

    count = min(64 - at % 64, end - at)
    @bits[at / 64] = with_bits(@bits[at / 64], at % 64, count)
    at += count
  }
}

inline fn with_bits(word: u64, first: Bit, count: Int) -> u64 {
  require 1 <= count <= 64 - first
  claim every bit in 0..64 {
    has_bit(result, bit) == (first <= bit < first + count or has_bit(word, bit))
  }

  word | ((u64.max_value() >> (64 - count)) <<% first)
}

// Keeps just the numbers that are in `other` too.
pub fn NumberSet.intersect(edit self, other: NumberSet) {
  claim every number: Size {
    @contains(number) == ((old self).contains(number) and other.contains(number))
  }

  for at, edit word in @bits { word = common_bits(word, other.bits[at]) }
}

inline fn common_bits(a: u64, b: u64) -> u64 {
  claim every bit in 0..64 {
    has_bit(result, bit) == (has_bit(a, bit) and has_bit(b, bit))
  }

  a & b
}

pub fn NumberSet.is_empty(self) -> Bool {
  claim if result {
    every number: Size { not @contains(number) }
  }

  @bits.all(word => word == 0)
}

// Returns the numbers in order.
pub fn NumberSet.list(self) -> List<Size> {
  claim every number: Size { result.has(number) == @contains(number) }
  claim is_rising(result)

  var numbers = List<Size>()
  for at, word in @bits {
    var from = 0
    while next_bit(word, from) is some(bit) {
      invariant 0 <= from <= 64 and is_rising(numbers) and every number: Size {
        numbers.has(number) == (number < 64 * at + from and @contains(number))
      }

      numbers.push(64 * at + bit)
      from = bit + 1
    }
  }

  numbers
}

// Returns the first bit that's set, starting at `from`.
inline fn next_bit(word: u64, from: Int) -> Bit? {
  require 0 <= from <= 64
  claim if result is some(bit) { from <= bit and has_bit(word, bit) }
  claim every bit in from..(result else 64) { not has_bit(word, bit) }

  if from == 64 { return none }

  left = word & (u64.max_value() <<% from)
  if left == 0 { none } else { left.trailing_zeros() }
}

test "two sets have in common just the numbers that are in both" (
  first: List<u8>,
  second: List<u8>,
) {
  var set = NumberSet(256), other = NumberSet(256)
  for number in first { set.add(number) }
  for number in second + first.first_items(3) { other.add(number) }
  set.intersect(other)
  expect set.list() == List
    .filled_by(256, number => Size(number))
    .filter(number => first.has(u8(number)) and other.has(number))
}

test "a range has just the numbers that are in it" (start: u8, end: u8) {
  var set = NumberSet(256)
  set.add_range(start, end)
  expect set.count() == max(Int(end) - Int(start), 0)
  for number in 0..256 { expect set.has(number) == (start <= number < end) }
}
