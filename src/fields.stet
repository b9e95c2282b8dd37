// The numbers and byte strings that records are made of. Reading fails if they're damaged.
import leb128
import ./unusable { Unusable }

pub fn put_size(edit record: List<u8>, size: Size) { leb128.put(edit record, u64(size)) }

pub fn put_bytes(edit record: List<u8>, bytes: [u8]) {
  put_size(edit record, bytes.size)
  record.extend(bytes)
}

pub inline fn read_size(record: [u8], edit at: Int) -> Size {
  if record.get(at) is some(byte) and byte < 0x80 {
    at += 1
    return byte
  }

  Size.of(leb128.read(record, edit at) else fail Unusable.damaged) else fail Unusable.damaged
}

pub inline fn read_bytes(record: [u8], edit at: Int) -> [u8] fails Unusable {
  size = read_size(record, edit at)
  bytes = record.slice(at, at + size) else fail Unusable.damaged
  at += size
  bytes
}

test "fields are read back as they were put" (size: Size, bytes: List<u8>) {
  var record = List<u8>(), at = 0
  put_size(edit record, size)
  put_bytes(edit record, bytes)
  expect read_size(record, edit at) == size and read_bytes(record, edit at) == bytes
  expect read_size(record, edit at) fails Unusable.damaged
}
