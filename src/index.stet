// What an index holds, and how that's laid out. Its file has, in order:
// - the signature
// - the header, which says where the root is, and a spare copy that's read if it's torn
// - the chunks of the root's tables, perhaps among older chunks and roots
// - the root
//
// A refresh only ever writes over the headers, so a search needs no lock.
import bytes { Bytes }
import ./headers { chunks_start }
import ./index_files { IndexFile }
import ./names { Exclusions }
import ./owners { Ownership }
import ./segments { Segment }
import ./tables { Chunk, Table }
import ./unusable { Unusable }

pub data OwnedSegment { segment: Segment, ownership: Ownership }

pub data Root {
  top: List<u8>,  // the absolute path of the tree, ending with a slash
  started_at: Moment,
  skipped_count: Size,
  folder_pages: Table,
  segments: List<OwnedSegment>,
  private_checksum: u32? = none,  // of the paths of the folders that were denied, if there were any
  excluded: Exclusions = Set(),   // the names that its listings were made without
}

Root is Bytes { is_saved = true }

pub fn Root.edit_chunks<E>(edit self, change: fn(edit Chunk) fails E) {
  for edit chunk in @folder_pages.chunks { change(edit chunk) }
  for edit owned in @segments {
    for edit chunk in owned.segment.names.chunks { change(edit chunk) }
    for edit chunk in owned.segment.listings.chunks { change(edit chunk) }
    for edit chunk in owned.segment.dictionary.pages.chunks { change(edit chunk) }
    for edit chunk in owned.segment.dictionary.postings.chunks { change(edit chunk) }
    for edit chunk in owned.segment.dictionary.pieces.chunks { change(edit chunk) }
    for edit chunk in owned.ownership.owners.chunks { change(edit chunk) }
    for edit chunk in owned.ownership.gone.chunks { change(edit chunk) }
  }
}

pub fn Root.chunks(self) -> List<Chunk> {
  var root = copy self, chunks = List<Chunk>()
  root.edit_chunks((edit chunk) => chunks.push(chunk))
  chunks
}

// Memory is allocated by these sizes and counts, so they're checked before they're used.
fn Root.fits_before(self, end: Size) -> Bool {
  @chunks().all(chunk => chunk.at + chunk.size <= end and chunk.count <= chunk.size / 12)
    and @segments.all(owned => max(owned.segment.name_count, owned.segment.listing_count) <= end)
}

// It keeps the file open, so it goes on reading the same index if a refresh ends meanwhile.
pub type Index { pub readonly file: IndexFile, pub readonly root: Root, pub readonly size: Size }

pub fn Index.new(take file: IndexFile) -> Index {
  header = file.header else fail Unusable.not_an_index
  root = bytes.try_decode<Root>(header.read_root(file.opened)) else fail Unusable.damaged
  if not root.fits_before(header.at) { fail Unusable.damaged }

  size = file.opened.size()
  Index { file, root, size }
}

// Where the offsets of a refresh's new chunks begin, so that they can be told from the old ones.
pub fn output_start(last: read Index?) -> Size { last?.size else chunks_start }
