// What an index holds, and how its file is opened and saved. The file has, in order:
// - the signature
// - the header, which says where the root is, and a spare copy that's read if it's torn
// - the chunks of the root's tables, perhaps among older chunks and roots
// - the root
//
// A refresh only ever writes over the headers, so a search needs no lock.
import bytes { Bytes }
import file_changes { Writer }
import file_details
import io
import ./headers { Header, chunks_start, header_at, header_size, signature }
import ./index_files { IndexFile }
import ./names { Exclusions }
import ./owners { Ownership }
import ./segments { Segment }
import ./tables { Chunk, Reader, Table }
import ./unusable { Unusable }

pub data OwnedSegment { segment: Segment, ownership: Ownership }

pub data Root {
  top: List<u8>,  // the absolute path of the tree, ending with a slash
  started_at: Moment,
  skipped_count: Size,
  folder_pages: Table,
  segments: List<OwnedSegment>,
  private_checksum: u32? = none,  // of the paths of the folders that were denied, if there were any
  excluded: Exclusions = Set(),   // the names that its listings were made without
}

Root is Bytes { is_saved = true }

fn Root.edit_chunks<E>(edit self, change: fn(edit Chunk) fails E) {
  for edit chunk in @folder_pages.chunks { change(edit chunk) }
  for edit owned in @segments {
    for edit chunk in owned.segment.names.chunks { change(edit chunk) }
    for edit chunk in owned.segment.listings.chunks { change(edit chunk) }
    for edit chunk in owned.segment.dictionary.pages.chunks { change(edit chunk) }
    for edit chunk in owned.segment.dictionary.postings.chunks { change(edit chunk) }
    for edit chunk in owned.segment.dictionary.pieces.chunks { change(edit chunk) }
    for edit chunk in owned.ownership.owners.chunks { change(edit chunk) }
    for edit chunk in owned.ownership.gone.chunks { change(edit chunk) }
  }
}

pub fn Root.chunks(self) -> List<Chunk> {
  var root = copy self, chunks = List<Chunk>()
  root.edit_chunks((edit chunk) => chunks.push(chunk))
  chunks
}

// Memory is allocated by these sizes and counts, so they're checked before they're used.
fn Root.fits_before(self, end: Size) -> Bool {
  @chunks().all(chunk => chunk.at + chunk.size <= end and chunk.count <= chunk.size / 12)
    and @segments.all(owned => max(owned.segment.name_count, owned.segment.listing_count) <= end)
}

// It keeps the file open, so it goes on reading the same index if a refresh ends meanwhile.
pub type Index { pub readonly file: IndexFile, pub readonly root: Root, pub readonly size: Size }

pub fn Index.new(take file: IndexFile) -> Index {
  header = file.header else fail Unusable.not_an_index
  root = bytes.try_decode<Root>(header.read_root(file.opened)) else fail Unusable.damaged
  if not root.fits_before(header.at) { fail Unusable.damaged }

  size = file.opened.size()
  Index { file, root, size }
}

// Where the offsets of a refresh's new chunks begin, so that they can be told from the old ones.
pub fn output_start(last: read Index?) -> Size { last?.size else chunks_start }

// Replaces the file, all at once. Each of the root's chunks is in `last`, or else is among `held`,
// which follow one another from `output_start(last)`. `check` is as for `finish`.
pub fn save<E>(
  path: Path,
  take root: Root,
  last: read Index?,
  held: [List<u8>],
  check: fn() fails E,
) {
  var held_by_offset = Map<Int, [u8]>(), end = output_start(last)
  for chunk in held {
    held_by_offset[end] = chunk
    end += chunk.size
  }

  replace_file(path, (edit out) => {
    begin(edit out)
    var reader = last.map(index => Reader(index.file))
    root.edit_chunks((edit chunk) => {
      at = out.position()
      if held_by_offset.get(chunk.at) is some(new) {
        out.add(new)
      } else {
        edit old_reader = reader else panic("a chunk that isn't new is in the last index")
        out.add(old_reader.chunk(chunk))
      }

      chunk.at = at
    })

    finish(edit out, root, check)
  })
}

// The new file would have undone a change to the index's mode, owner or group.
pub type AccessChanged {}

// A save gives its file the old one's access as it begins, and `fill` can take an hour.
pub fn replace_file<E>(path: Path, fill: fn(edit Writer) fails E | io.Error) {
  earlier = access_of(path)
  file_changes.save_by_writer(path, (edit out) => {
    fill(edit out)
    if access_of(path) is some(now) and earlier != now { fail AccessChanged {} }
  })
}

data Access { mode: Int, user: Int, group: Int }

fn access_of(path: Path) -> Access? {
  found = try file_details.metadata(path, follow: true)
  Access { mode: found.mode, user: found.user, group: found.group }
}

// A new file is its beginning, the chunks and its finish.
pub fn begin(edit out: Writer) {
  out.add(signature)
  out.add([0; 2 * header_size])
}

// `check` is the last chance to fail and keep the old file. It comes after the sync, which is slow,
// so that little can happen to that file between the check and its replacement.
pub fn finish<E>(edit out: Writer, root: Root, check: fn() fails E) {
  (at, encoded) = (out.position(), bytes.encode(root))
  out.add(encoded)
  out.rewrite(header_at, Header.of(at, encoded).encode().repeat(2))
  out.sync()
  check()
}
