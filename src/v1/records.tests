import io
import system { FakeDisk }
import ./plain_save { save_records }
import ../unusable

with Fs, Disk, FileInfo, FileControl = FakeDisk.new()

fn save_all(records: [List<u8>]) {
  save_records("file", add => for record in records { add(record) })
}

fn read_all() -> List<List<u8>> {
  reader = Reader(IndexFile(io.open("file")))
  List.filled_by(reader.count, number => reader.read(number))
}

const sample: List<List<u8>> = ["one".bytes, [], [], "three".bytes]

test "records are read back as they were saved" (records: List<List<u8>>) {
  save_all(records)
  expect read_all() == records
}

test "a reader keeps to the file that it opened" {
  save_all(sample)
  reader = Reader(IndexFile(io.open("file")))
  save_all([])
  expect reader.read(3) == "three".bytes
  expect reader.read(each(-1, 4)) fails unusable.Unusable.damaged
}

test "any flipped bit is noticed" {
  save_all(sample)
  whole = io.read("file")
  for at in 0..whole.size {
    for bit in 0..8 {
      var changed = copy whole
      changed[at] ^= 1 << bit
      Fs.write_file("file", changed)
      expected = if at < signature.size { unusable.Unusable.not_an_index } else { :damaged }
      expect read_all() fails unusable.Unusable(reason) and reason == expected
    }
  }
}

test "a file that's cut short is noticed" {
  save_all(sample)
  whole = io.read("file")
  Fs.write_file("file", whole[..each(signature.size..whole.size)])
  expect read_all() fails unusable.Unusable.damaged
}
