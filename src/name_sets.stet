// A set of names' numbers, with a bit for each.

import ./pieces { is_rising }

pub type NameSet { pub readonly name_count: Size, bits: List<u64> }

pub fn NameSet.new(name_count: Size) -> NameSet {
  claim every name: Size { not result.contains(name) }

  NameSet { name_count, bits: List.filled(name_count / 64 + 1, 0) }
}

pub spec fn NameSet.contains(self, name: Int) -> Bool {
  opaque

  0 <= name and name / 64 < @bits.size and has_bit(@bits[name / 64], name % 64)
}

pub spec fn NameSet.size(self) -> Int {
  opaque

  @bits.sum(word => word.count_ones())
}

type Bit = Int where 0 <= it < 64

inline fn has_bit(word: u64, bit: Bit) -> Bool { (word >> bit) & 1 != 0 }

inline fn with_bit(word: u64, bit: Bit) -> u64 {
  claim every other in 0..64 {
    has_bit(result, other) == (other == bit or has_bit(word, other))
  }

  claim result.count_ones() == word.count_ones() + Int(not has_bit(word, bit))

  word | (u64(1) << bit)
}

pub inline fn NameSet.has(self, name: Size) -> Bool {
  claim result == @contains(name)

  has_bit(@bits[name / 64], name % 64)
}

pub inline fn NameSet.add(edit self, name: Size) {
  claim every other: Size {
    @contains(other) == (other == name or (old self).contains(other))
  }

  claim @size() == (old self).size() + Int(not (old self).contains(name))

  @bits[name / 64] = with_bit(@bits[name / 64], name % 64)
}

pub simd fn NameSet.count(self) -> Int {
  claim result == @size()

  @bits.sum(word => word.count_ones())
}

pub fn NameSet.add_range(edit self, start: Size, end: Size) {
  claim every name: Size {
    @contains(name) == (start <= name < end or (old self).contains(name))
  }

  var at = start
  while at < end {
    invariant start <= at <= max(start, end) and every name: Size {
      @contains(name) == (start <= name < at or (old self).contains(name))
    }

    count = min(64 - at % 64, end - at)
    @bits[at / 64] = with_bits(@bits[at / 64], at % 64, count)
    at += count
  }
}

inline fn with_bits(word: u64, first: Bit, count: Int) -> u64 {
  require 1 <= count <= 64 - first
  claim every bit in 0..64 {
    has_bit(result, bit) == (first <= bit < first + count or has_bit(word, bit))
  }

  word | ((u64.max_value() >> (64 - count)) <<% first)
}

// Keeps just the names that are in `other` too.
pub fn NameSet.intersect(edit self, other: NameSet) {
  claim every name: Size {
    @contains(name) == ((old self).contains(name) and other.contains(name))
  }

  for at, edit word in @bits { word = common_bits(word, other.bits[at]) }
}

inline fn common_bits(a: u64, b: u64) -> u64 {
  claim every bit in 0..64 {
    has_bit(result, bit) == (has_bit(a, bit) and has_bit(b, bit))
  }

  a & b
}

pub fn NameSet.is_empty(self) -> Bool {
  claim if result {
    every name: Size { not @contains(name) }
  }

  @bits.all(word => word == 0)
}

// Returns the names in order.
pub fn NameSet.list(self) -> List<Size> {
  claim every name: Size { result.has(name) == @contains(name) }
  claim is_rising(result)

  var names = List<Size>()
  for at, word in @bits {
    var from = 0
    while next_bit(word, from) is some(bit) {
      invariant 0 <= from <= 64 and is_rising(names) and every name: Size {
        names.has(name) == (name < 64 * at + from and @contains(name))
      }

      names.push(64 * at + bit)
      from = bit + 1
    }
  }

  names
}

// Returns the first bit that's set, starting at `from`.
inline fn next_bit(word: u64, from: Int) -> Bit? {
  require 0 <= from <= 64
  claim if result is some(bit) { from <= bit and has_bit(word, bit) }
  claim every bit in from..(result else 64) { not has_bit(word, bit) }

  if from == 64 { return none }

  left = word & (u64.max_value() <<% from)
  if left == 0 { none } else { left.trailing_zeros() }
}

test "two sets have in common just the names that are in both" (first: List<u8>, second: List<u8>) {
  var set = NameSet(256), other = NameSet(256)
  for name in first { set.add(name) }
  for name in second + first.first_items(3) { other.add(name) }
  set.intersect(other)
  expect set.list() == List
    .filled_by(256, name => Size(name))
    .filter(name => first.has(u8(name)) and other.has(name))
}

test "a range has just the names that are in it" (start: u8, end: u8) {
  var set = NameSet(256)
  set.add_range(start, end)
  expect set.count() == max(Int(end) - Int(start), 0)
  for name in 0..256 { expect set.has(name) == (start <= name < end) }
}
