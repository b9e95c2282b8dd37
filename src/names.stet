// The names in a folder, packed into one list so that millions of them fit in memory.

pub data Entry { name: [u8], is_folder: Bool }

// A folder's name ends with a slash and any other with a zero byte. Linux allows neither in a name.
pub data Names { packed: List<u8> = [] }

const endings = ascii_set("/\0")

pub fn Names.add(edit self, entry: Entry) {
  require entry.name.find_in(endings) is none

  @packed.extend(entry.name)
  @packed.push(if entry.is_folder { '/' } else { 0 })
}

pub fn Names.append(edit self, more: Names) { @packed.extend(more.packed) }

pub fn Names.entries(self) -> List<Entry> {
  var entries = List<Entry>(), rest = @packed[..]
  while rest.find_in(endings) is some(end) {
    entries.push(Entry { name: rest[..end], is_folder: rest[end] == '/' })
    rest = rest[end + 1..]
  }

  entries
}

// Returns the size of the first `count` entries of `packed`, or none if it has fewer.
pub inline fn size_of_entries(packed: [u8], count: Int) -> Size? {
  var size: Size = 0
  for _ in 0..count { size += (try packed[size..].find_in(endings)) + 1 }
  size
}

// Returns just the folders' names, packed in the same way.
pub fn Names.packed_subfolders(self) -> List<u8> {
  var subfolders = List<u8>(), rest = @packed[..]
  while rest.find('/') is some(end) {
    start = (rest[..end].find_last(0) else -1) + 1
    subfolders.extend(rest[start..end + 1])
    rest = rest[end + 1..]
  }

  subfolders
}

pub fn Names.count(self) -> Int { @packed.count(byte => endings.has(byte)) }

test "names are read back as they were added" {
  added = [Entry { name: "a", is_folder: true }, Entry { name: [0xff, '\n'], is_folder: false }]
  var names = Names {}
  for entry in added { names.add(entry) }
  expect names.entries() == added
  expect names.count() == 2
}
