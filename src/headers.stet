// The start of an index's file, which leads to its root. index.stet gives the whole layout.
import crc
import io
import ./unusable { Unusable }

pub const signature = "qfi index 2\n"
pub const header_size = 24
pub const header_at = signature.size
pub const spare_at = header_at + header_size
pub const chunks_start = spare_at + header_size

// Where the root is, and its checksum.
pub data Header { at: Size, size: Size, checksum: u32 }

pub fn Header.of(at: Size, encoded_root: [u8]) -> Header {
  Header { at, size: encoded_root.size, checksum: crc.crc32c(0, encoded_root) }
}

pub fn Header.encode(self) -> List<u8> {
  var encoded = List<u8>()
  encoded.put_le64(u64(@at))
  encoded.put_le64(u64(@size))
  encoded.put_le32(@checksum)
  encoded.put_le32(crc.crc32c(0, encoded))
  encoded
}

// `start` is how the file begins, and `at` is the offset of one of the header's copies.
pub fn Header.decode(start: [u8], at: Size) -> Header? {
  encoded = try start.slice(at, at + header_size)
  if encoded.load_le32(20) != crc.crc32c(0, encoded[..20]) { return none }

  Header {
    at: try Size.of(encoded.load_le64(0)),
    size: try Size.of(encoded.load_le64(8)),
    checksum: encoded.load_le32(16),
  }
}

pub fn read_start(file: io.File) -> List<u8> {
  var start = List<u8>.filled(chunks_start, 0)
  count = file.read_at(0, edit start)
  start.truncate(count)
  start
}

// Returns none if the file doesn't have this layout's signature.
pub fn read_header(file: io.File) -> Header? {
  start = read_start(file)
  if not start.starts_with(signature) { return none }

  header =
    Header.decode(start, header_at) else Header.decode(start, spare_at) else fail Unusable.damaged
  header
}

// Returns the root's bytes, once they've been checked.
pub fn Header.read_root(self, file: io.File) -> List<u8> {
  encoded = file.read_exact(@at, @size) else fail Unusable.damaged
  if Header.of(@at, encoded) != self { fail Unusable.damaged }

  encoded
}
