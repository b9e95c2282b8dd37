// What an index holds, and how its file is opened and replaced. The file has, in order:
// - the signature
// - the header, which says where the root is
// - the chunks of the root's tables
// - the root
import bytes { Bytes }
import crc
import file_changes { Writer }
import io
import ./owners { Ownership }
import ./segments { Segment }
import ./tables { Chunk, Reader, Table }
import ./unusable { Unusable }

const signature = "qfi index 2\n"
const header_size = 24
pub const chunks_start = signature.size + header_size

pub data OwnedSegment { segment: Segment, ownership: Ownership }

pub data Root {
  top: List<u8>,  // the absolute path of the tree, ending with a slash
  started_at: Moment,
  skipped_count: Size,
  folder_pages: Table,
  segments: List<OwnedSegment>,
}

Root is Bytes { is_saved = true }

fn Root.edit_chunks<E>(edit self, change: fn(edit Chunk) fails E) {
  for edit chunk in @folder_pages.chunks { change(edit chunk) }
  for edit owned in @segments {
    for edit chunk in owned.segment.names.chunks { change(edit chunk) }
    for edit chunk in owned.segment.listings.chunks { change(edit chunk) }
    for edit chunk in owned.segment.dictionary.pages.chunks { change(edit chunk) }
    for edit chunk in owned.segment.dictionary.postings.chunks { change(edit chunk) }
    for edit chunk in owned.segment.dictionary.pieces.chunks { change(edit chunk) }
    for edit chunk in owned.ownership.owners.chunks { change(edit chunk) }
    for edit chunk in owned.ownership.gone.chunks { change(edit chunk) }
  }
}

pub fn Root.chunks(self) -> List<Chunk> {
  var root = copy self, chunks = List<Chunk>()
  root.edit_chunks((edit chunk) => chunks.push(chunk))
  chunks
}

// Memory is allocated by these sizes and counts, so they're checked before they're used.
fn Root.fits_before(self, end: Size) -> Bool {
  @chunks().all(chunk => chunk.at + chunk.size <= end and chunk.count <= chunk.size / 12)
    and @segments.all(owned => max(owned.segment.name_count, owned.segment.listing_count) <= end)
}

// It keeps the file open, so it goes on reading the same index if that's replaced meanwhile.
pub type Index { pub readonly file: io.File, pub readonly root: Root, pub readonly size: Size }

// Returns none if the file doesn't have this layout's signature.
pub fn read_root(file: io.File) -> Root? {
  var start = [u8(0); chunks_start]
  count = file.read_at(0, edit start)
  header = try start[..count].strip_prefix(signature)
  if header.le32(header_size - 4) != crc.crc32c(0, header.first_items(header_size - 4)) {
    fail Unusable.damaged
  }

  at = Size.of(header.load_le64(0)) else fail Unusable.damaged
  size = Size.of(header.load_le64(8)) else fail Unusable.damaged
  encoded = file.read_exact(at, size) else fail Unusable.damaged
  if crc.crc32c(0, encoded) != header.load_le32(16) { fail Unusable.damaged }

  root = bytes.try_decode<Root>(encoded) else fail Unusable.damaged
  if not root.fits_before(at) { fail Unusable.damaged }

  root
}

pub fn Index.new(take file: io.File, take root: Root) -> Index {
  size = file.size()
  Index { file, root, size }
}

fn header_of(at: Size, encoded_root: [u8]) -> List<u8> {
  var header = List<u8>()
  header.put_le64(u64(at))
  header.put_le64(u64(encoded_root.size))
  header.put_le32(crc.crc32c(0, encoded_root))
  header.put_le32(crc.crc32c(0, header))
  header
}

// Where the offsets of a refresh's new chunks begin, so that they can be told from the old ones.
pub fn output_start(last: read Index?) -> Size { last?.size else chunks_start }

// Replaces the file, all at once. Each of the root's chunks is in `last`, or else is among `held`,
// which follow one another from `output_start(last)`.
pub fn save(path: Path, take root: Root, last: read Index?, held: [List<u8>]) {
  var held_by_offset = Map<Int, [u8]>(), end = output_start(last)
  for chunk in held {
    held_by_offset[end] = chunk
    end += chunk.size
  }

  file_changes.save_by_writer(path, (edit out) => {
    begin(edit out)
    var reader = last.map(index => Reader(index.file))
    root.edit_chunks((edit chunk) => {
      at = out.position()
      if held_by_offset.get(chunk.at) is some(new) {
        out.add(new)
      } else {
        edit old_reader = reader else panic("a chunk that isn't new is in the last index")
        out.add(old_reader.chunk(chunk))
      }

      chunk.at = at
    })

    finish(edit out, root)
  })
}

fn begin(edit out: Writer) {
  out.add(signature)
  out.add([0; header_size])
}

fn finish(edit out: Writer, root: Root) {
  (at, encoded) = (out.position(), bytes.encode(root))
  out.add(encoded)
  out.rewrite(signature.size, header_of(at, encoded))
}
