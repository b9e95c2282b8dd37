// The names in a folder, packed into one list so that millions of them fit in memory.
import masks { bitmask_x32 }

pub data Entry { name: [u8], is_folder: Bool }

// A folder's name ends with a slash and any other with a zero byte. Linux allows neither in a name.
pub data Names { packed: List<u8> = [] }

// The names that a refresh leaves out, wherever they are. Each is whole, and is compared byte for
// byte.
pub type Exclusions = Set<List<u8>>

const endings = ascii_set("/\0")

pub fn Names.add(edit self, entry: Entry) {
  require entry.name.find_in(endings) is none
  claim if is_whole(old @packed) {
    is_whole(@packed)
      and entries_in(@packed) == entries_in(old @packed) + [entry.name + [ending_of(entry)]]
  }

  spec before = @packed
  @packed.extend(entry.name)
  @packed.push(if entry.is_folder { '/' } else { 0 })
  prove entries_in(entry.name + [ending_of(entry)]) == [entry.name + [ending_of(entry)]]
  proof if is_whole(before) { entries_join(before, entry.name + [ending_of(entry)]) }
}

pub fn Names.append(edit self, more: Names) { @packed.extend(more.packed) }

pub fn Names.entries(self) -> List<Entry> {
  var entries = List<Entry>(), rest = @packed[..]
  while rest.find_in(endings) is some(end) {
    entries.push(Entry { name: rest[..end], is_folder: rest[end] == '/' })
    rest = rest[end + 1..]
  }

  entries
}

// Returns the size of the first `count` entries of `packed`, or none if it has fewer.
pub inline fn size_of_entries(packed: [u8], count: Int) -> Size? {
  claim if count == 1 {
    if result is some(size) {
      packed.find_where(byte => is_ending(byte)) == size - 1
    } else {
      not packed.any(byte => is_ending(byte))
    }
  }

  if count <= 0 { return 0 }

  var size: Size = 0, left = count
  while size + 32 <= packed.size {
    invariant if count == 1 {
      left == 1 and every at in 0..size { not is_ending(packed[at]) }
    }

    var ends = bitmask_x32(lane => (packed[size + lane] == '/') | (packed[size + lane] == 0))
    if ends.count_ones() >= left {
      for _ in 1..left { ends &= ends - 1 }
      return size + ends.trailing_zeros() + 1
    }

    (size, left) = (size + 32, left - ends.count_ones())
  }

  for _ in 0..left { size += (try packed[size..].find_in(endings)) + 1 }
  size
}

// Cuts `packed` after its first `count` entries, or returns none if it has fewer.
pub fn split_entries(packed: [u8], count: Size) -> ([u8], [u8])? {
  claim if result is some((front, back)) {
    is_whole(front)
      and entries_in(front).size == count
      and entries_in(front) + entries_in(back) == entries_in(packed)
  }

  var size: Size = 0
  for done in 0..count {
    invariant size <= packed.size
      and is_whole(packed[..size])
      and entries_in(packed[..size]).size == done

    end = size + (try packed[size..].find_in(endings)) + 1
    proof entries_join(packed[..size], packed[size..end])
    prove entries_in(packed[size..end]).size == 1
    size = end
  }

  (packed[..size], packed[size..])
}

// Returns just the folders' names, packed in the same way.
pub fn Names.packed_subfolders(self) -> List<u8> {
  claim result == subfolders_in(@packed)

  var subfolders = List<u8>(), rest = @packed[..]
  while rest.find('/') is some(end) {
    start = (rest[..end].find_last(0) else -1) + 1
    proof files_are_passed_over(rest, start, end)
    subfolders.extend(rest[start..end + 1])
    rest = rest[end + 1..]
  }

  subfolders
}

pub fn Names.count(self) -> Int { @packed.count(byte => endings.has(byte)) }

spec fn is_ending(byte: u8) -> Bool { byte == '/' or byte == 0 }

spec fn ending_of(entry: Entry) -> u8 {
  if entry.is_folder { '/' } else { 0 }
}

pub spec fn Names.has_none_of(self, excluded: Exclusions) -> Bool {
  every entry in entries_in(@packed) {
    entry.size > 0 and not excluded.has(entry[..entry.size - 1])
  }
}

// Each name with its ending.
pub spec fn entries_in(packed: [u8]) -> List<List<u8>> {
  opaque

  end = packed.find_where(byte => is_ending(byte)) else return []
  [packed[..end + 1]] + entries_in(packed[end + 1..])
}

pub spec fn is_whole(packed: [u8]) -> Bool {
  packed.is_empty() or is_ending(packed[packed.size - 1])
}

pub proof fn entries_join(front: [u8], back: [u8]) {
  require is_whole(front)
  claim entries_in(front + back) == entries_in(front) + entries_in(back)

  if front.find_where(byte => is_ending(byte)) is some(end) { entries_join(front[end + 1..], back) }
}

// The entries that end with a slash, joined.
pub spec fn subfolders_in(packed: [u8]) -> [u8] {
  opaque

  claim packed.has('/') or result.is_empty()

  end = packed.find_where(byte => is_ending(byte)) else return []
  (if packed[end] == '/' { packed[..end + 1] } else { [] }) + subfolders_in(packed[end + 1..])
}

proof fn files_are_passed_over(packed: [u8], start: Int, end: Int) {
  require 0 <= start <= end < packed.size, packed[end] == '/', start == 0 or packed[start - 1] == 0
  require every at in 0..end { packed[at] != '/' and (at < start or packed[at] != 0) }
  claim subfolders_in(packed) == packed[start..end + 1] + subfolders_in(packed[end + 1..])

  if packed.find_where(byte => is_ending(byte)) is some(first) and first < start {
    files_are_passed_over(packed[first + 1..], start - first - 1, end - first - 1)
  }
}

test "names are read back as they were added" {
  added = [Entry { name: "a", is_folder: true }, Entry { name: [0xff, '\n'], is_folder: false }]
  var names = Names {}
  for entry in added { names.add(entry) }
  expect names.entries() == added
  expect names.count() == 2
}

test "entries are measured as they would be one by one" (sizes: List<u8>, count: u8) {
  var names = Names {}, ends: List<Size> = [0]
  for size in sizes {
    names.add(Entry { name: "a".repeat(size % 50), is_folder: size > 127 })
    ends.push(names.packed.size)
  }

  expect size_of_entries(names.packed, count % 20) == ends.get(count % 20)
}
