// A file of numbered records, each of which can be read and checked without the others. It lets a
// search read just a small part of a large index. The file has, in order:
// - the signature
// - each record, followed by its CRC-32C
// - the offset at which each record starts, and the one at which the last ends
// - the number of records, followed by its CRC-32C
import crc
import ../index_files { IndexFile }
import ../unusable

internal const signature = "qfi index 1\n"
const trailer_size = 12
internal const trailer_number = -1  // for its checksum, so that no record can be taken for it

// It covers the record's number too, so a wrong offset can't pass off one record as another.
internal fn checksum(number: Int, record: [u8]) -> u32 { crc.crc32c(u32.wrap(number), record) }

// It keeps the file open, so it goes on reading the same records if they're replaced meanwhile.
pub type Reader { file: IndexFile, offsets_start: Size, pub readonly count: Size }

pub fn Reader.new(take file: IndexFile) -> Reader {
  if file.opened.read_exact(0, signature.size) != some(copy signature.bytes) {
    fail unusable.Unusable.not_an_index
  }

  trailer_start = file.opened.size() - trailer_size
  count = size_at(read_checked(file, trailer_number, trailer_start, trailer_size), 0)
  offsets_start = Size.of(trailer_start - 8 * (count + 1)) else fail unusable.Unusable.damaged
  Reader { file, offsets_start, count }
}

pub fn Reader.read(self, number: Int) -> List<u8> {
  if not (0 <= number < @count) { fail unusable.Unusable.damaged }

  offsets = read_bytes(@file, @offsets_start + 8 * number, 16)
  (start, end) = (size_at(offsets, 0), size_at(offsets, 8))
  if not (start + 4 <= end <= @offsets_start) { fail unusable.Unusable.damaged }

  read_checked(@file, number, start, end - start)
}

// Reads bytes that end with a checksum, and returns them without it.
fn read_checked(file: IndexFile, number: Int, at: Int, size: Int) -> List<u8> {
  require size >= 4

  var record = read_bytes(file, at, size)
  saved_checksum = record.split_off(size - 4)
  if saved_checksum.le32(0) != checksum(number, record) { fail unusable.Unusable.damaged }

  record
}

fn read_bytes(file: IndexFile, at: Int, size: Int) -> List<u8> {
  if at < 0 { fail unusable.Unusable.damaged }

  var bytes = List<u8>.filled(size, 0)
  file.read(at, edit bytes)
  bytes
}

fn size_at(bytes: [u8], at: Int) -> Size {
  Size.of(bytes.load_le64(at)) else fail unusable.Unusable.damaged
}
