// A set of names' numbers, with a bit for each.

pub type NameSet { pub readonly name_count: Size, bits: List<u64> }

pub fn NameSet.new(name_count: Size) -> NameSet {
  NameSet { name_count, bits: List.filled(name_count / 64 + 1, 0) }
}

pub spec fn NameSet.contains(self, name: Int) -> Bool {
  opaque

  0 <= name and name / 64 < @bits.size and has_bit(@bits[name / 64], name % 64)
}

pub spec fn NameSet.size(self) -> Int {
  opaque

  @bits.sum(word => word.count_ones())
}

type Bit = Int where 0 <= it < 64

inline fn has_bit(word: u64, bit: Bit) -> Bool { (word >> bit) & 1 != 0 }

inline fn with_bit(word: u64, bit: Bit) -> u64 {
  claim every other in 0..64 {
    has_bit(result, other) == (other == bit or has_bit(word, other))
  }

  claim result.count_ones() == word.count_ones() + Int(not has_bit(word, bit))

  word | (u64(1) << bit)
}

pub inline fn NameSet.has(self, name: Size) -> Bool {
  claim result == @contains(name)

  has_bit(@bits[name / 64], name % 64)
}

pub inline fn NameSet.add(edit self, name: Size) {
  claim every other: Size {
    @contains(other) == (other == name or (old self).contains(other))
  }

  claim @size() == (old self).size() + Int(not (old self).contains(name))

  @bits[name / 64] = with_bit(@bits[name / 64], name % 64)
}

pub simd fn NameSet.count(self) -> Int {
  claim result == @size()

  @bits.sum(word => word.count_ones())
}

pub fn NameSet.add_range(edit self, start: Size, end: Size) {
  var at = start
  while at < end {
    count = min(64 - at % 64, end - at)
    @bits[at / 64] |= (u64.max_value() >> (64 - count)) <<% (at % 64)
    at += count
  }
}

// Keeps just the names that are in `other` too.
pub fn NameSet.intersect(edit self, other: NameSet) {
  for at, edit word in @bits { word &= other.bits[at] }
}

// Returns the names in order.
pub fn NameSet.list(self) -> List<Size> {
  var names = List<Size>()
  for at, word in @bits {
    var left = word
    while left != 0 {
      names.push(64 * at + left.trailing_zeros())
      left &= left - 1
    }
  }

  names
}

test "two sets have in common just the names that are in both" (first: List<u8>, second: List<u8>) {
  var set = NameSet(256), other = NameSet(256)
  for name in first { set.add(name) }
  for name in second + first.first_items(3) { other.add(name) }
  set.intersect(other)
  expect set.list() == List
    .filled_by(256, name => Size(name))
    .filter(name => first.has(u8(name)) and other.has(name))
}

test "a range has just the names that are in it" (start: u8, end: u8) {
  var set = NameSet(256)
  set.add_range(start, end)
  expect set.count() == max(Int(end) - Int(start), 0)
  for name in 0..256 { expect set.has(name) == (start <= name < end) }
}
