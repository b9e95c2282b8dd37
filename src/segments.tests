import system { FakeDisk }
import ./output { Outbox, Output }
import ./saved_output { saved_output }

with Fs, Disk, FileInfo, FileControl = FakeDisk.new(), Output = Outbox(0)

fn numbered_names(count: Int) -> Names {
  var names = Names {}
  for number in 0..count {
    names.add(Entry { name: "n{number}", is_folder: number % 3 == 0 })
  }

  names
}

test "listings and their names are read back, wherever the pages end" (
  rows: List<(Int, Int, Moment, u8)>,
) {
  listings = rows.map(((inode, seconds, listed_at, count)) => {
    (modified, changed) = (FileTime.from_seconds(seconds, 7), FileTime.from_seconds(~seconds, 9))
    stamp = Stamp { device: ~inode, inode, modified, changed }
    (Basis { stamp, stamped_by: changed.moment(), listed_at }, numbered_names(count % 70))
  })

  var writer = SegmentWriter()
  for (basis, names) in listings { writer.add(basis, names.packed) }
  segment = writer.finish()
  file = saved_output()
  var reader = Reader(file), names_reader = Reader(file), read = List<(Basis, Names)>(), first = 0
  segment.each_listing(edit reader, (basis, count, subfolders) => {
    names = segment.names_from(edit names_reader, first, count) catch e { panic("{e}") }
    expect Names { packed: subfolders }.entries() == names.entries().filter(it => it.is_folder)
    read.push((basis, names))
    first += count
  })

  expect read == listings
}

test "names are picked out by their numbers" {
  names = numbered_names(100)
  time = FileTime.from_seconds(0)
  stamp = Stamp { device: 1, inode: 2, modified: time, changed: time }
  var writer = SegmentWriter()
  writer.add(Basis { stamp, stamped_by: time.moment(), listed_at: time.moment() }, names.packed)
  segment = writer.finish()
  file = saved_output()
  numbers: List<Size> = [0, 1, 31, 32, 97, 99]
  var reader = Reader(file), count = 0
  segment.each_name(edit reader, numbers, (position, entry) => {
    expect position == count and entry == names.entries()[numbers[position]]
    count += 1
  })

  expect count == numbers.size
  expect segment.each_name(edit reader, [each(100, 200)], (_, _) => {}) fails Unusable.damaged
}
