// The numbers and byte strings that records are made of. Reading fails if they're damaged.
import leb128
import ./unusable { Unusable }

pub fn put_size(edit record: List<u8>, size: Size) { leb128.put(edit record, u64(size)) }

pub fn put_bytes(edit record: List<u8>, bytes: [u8]) {
  put_size(edit record, bytes.size)
  record.extend(bytes)
}

pub inline fn read_size(record: [u8], edit at: Int) -> Size {
  claim if succeeds {
    result == size_at(record, old at) and at == size_end(record, old at)
  }

  if record.get(at) is some(byte) and byte < 0x80 {
    at += 1
    return byte
  }

  Size.of(leb128.read(record, edit at) else fail Unusable.damaged) else fail Unusable.damaged
}

pub inline fn read_bytes(record: [u8], edit at: Int) -> [u8] fails Unusable {
  claim if succeeds {
    result == bytes_at(record, old at) and at == bytes_end(record, old at)
  }

  size = read_size(record, edit at)
  bytes = record.slice(at, at + size) else fail Unusable.damaged
  at += size
  bytes
}

// The field that starts at `at`, and where it ends. For a damaged one they mean nothing.
pub spec fn size_at(record: [u8], at: Int) -> Int {
  opaque

  claim 0 <= result <= 1 << 56

  if 0 <= at < record.size { leb128.first(record[at..]).clamp(0, 1 << 56) } else { 0 }
}

pub spec fn size_end(record: [u8], at: Int) -> Int {
  opaque

  claim result > at

  at + if 0 <= at < record.size { max(leb128.end(record[at..], 0), 1) } else { 1 }
}

pub spec fn bytes_at(record: [u8], at: Int) -> [u8] {
  opaque

  claim record.contains(result)

  (start, end) = (size_end(record, at), bytes_end(record, at))
  prove appears_at(record, [], 0)
  if start < 0 or end > record.size { return [] }

  prove appears_at(record, record[start..end], start)
  record[start..end]
}

pub spec fn bytes_end(record: [u8], at: Int) -> Int { size_end(record, at) + size_at(record, at) }

test "fields are read back as they were put" (size: Size, bytes: List<u8>) {
  var record = List<u8>(), at = 0
  put_size(edit record, size)
  put_bytes(edit record, bytes)
  expect read_size(record, edit at) == size and read_bytes(record, edit at) == bytes
  expect read_size(record, edit at) fails Unusable.damaged
}
