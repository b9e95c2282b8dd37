// A set of names' numbers, with a bit for each.

pub type NameSet { pub readonly name_count: Size, bits: List<u64> }

pub fn NameSet.new(name_count: Size) -> NameSet {
  NameSet { name_count, bits: List.filled(name_count / 64 + 1, 0) }
}

pub inline fn NameSet.has(self, name: Size) -> Bool { (@bits[name / 64] >> (name % 64)) & 1 != 0 }

pub inline fn NameSet.add(edit self, name: Size) { @bits[name / 64] |= u64(1) << (name % 64) }

pub simd fn NameSet.count(self) -> Int { @bits.sum(word => word.count_ones()) }

pub fn NameSet.add_range(edit self, start: Size, end: Size) {
  var at = start
  while at < end {
    count = min(64 - at % 64, end - at)
    @bits[at / 64] |= (u64.max_value() >> (64 - count)) <<% (at % 64)
    at += count
  }
}

test "a range has just the names that are in it" (start: u8, end: u8) {
  var set = NameSet(256)
  set.add_range(start, end)
  expect set.count() == max(Int(end) - Int(start), 0)
  for name in 0..256 { expect set.has(name) == (start <= name < end) }
}
