// What an index holds, and how its file is opened and saved. The file has, in order:
// - the signature
// - the header, which says where the root is, and a spare copy that's read if it's torn
// - the chunks of the root's tables, perhaps among older chunks and roots
// - the root
//
// A refresh only ever writes over the headers, so a search needs no lock.
import bytes { Bytes }
import file_changes { Writer }
import file_details
import io
import ./headers { Header, chunks_start, header_at, header_size, read_start, signature, spare_at }
import ./index_files { IndexFile }
import ./names { Exclusions }
import ./owners { Ownership }
import ./segments { Segment }
import ./tables { Chunk, Reader, Table }
import ./unusable { Unusable }

pub data OwnedSegment { segment: Segment, ownership: Ownership }

pub data Root {
  top: List<u8>,  // the absolute path of the tree, ending with a slash
  started_at: Moment,
  skipped_count: Size,
  folder_pages: Table,
  segments: List<OwnedSegment>,
  private_checksum: u32? = none,  // of the paths of the folders that were denied, if there were any
  excluded: Exclusions = Set(),   // the names that its listings were made without
}

Root is Bytes { is_saved = true }

fn Root.edit_chunks<E>(edit self, change: fn(edit Chunk) fails E) {
  for edit chunk in @folder_pages.chunks { change(edit chunk) }
  for edit owned in @segments {
    for edit chunk in owned.segment.names.chunks { change(edit chunk) }
    for edit chunk in owned.segment.listings.chunks { change(edit chunk) }
    for edit chunk in owned.segment.dictionary.pages.chunks { change(edit chunk) }
    for edit chunk in owned.segment.dictionary.postings.chunks { change(edit chunk) }
    for edit chunk in owned.segment.dictionary.pieces.chunks { change(edit chunk) }
    for edit chunk in owned.ownership.owners.chunks { change(edit chunk) }
    for edit chunk in owned.ownership.gone.chunks { change(edit chunk) }
  }
}

pub fn Root.chunks(self) -> List<Chunk> {
  var root = copy self, chunks = List<Chunk>()
  root.edit_chunks((edit chunk) => chunks.push(chunk))
  chunks
}

// Memory is allocated by these sizes and counts, so they're checked before they're used.
fn Root.fits_before(self, end: Size) -> Bool {
  @chunks().all(chunk => chunk.at + chunk.size <= end and chunk.count <= chunk.size / 12)
    and @segments.all(owned => max(owned.segment.name_count, owned.segment.listing_count) <= end)
}

// It keeps the file open, so it goes on reading the same index if a refresh ends meanwhile.
pub type Index { pub readonly file: IndexFile, pub readonly root: Root, pub readonly size: Size }

pub fn Index.new(take file: IndexFile) -> Index {
  header = file.header else fail Unusable.not_an_index
  root = bytes.try_decode<Root>(header.read_root(file.opened)) else fail Unusable.damaged
  if not root.fits_before(header.at) { fail Unusable.damaged }

  size = file.opened.size()
  Index { file, root, size }
}

// Where the offsets of a refresh's new chunks begin, so that they can be told from the old ones.
pub fn output_start(last: read Index?) -> Size { last?.size else chunks_start }

// Replaces the file, all at once. Each of the root's chunks is in `last`, or else is among `held`,
// which follow one another from `output_start(last)`. `check` is as for `finish`.
pub fn save<E>(
  path: Path,
  take root: Root,
  last: read Index?,
  held: [List<u8>],
  check: fn() fails E,
) {
  var held_by_offset = Map<Int, [u8]>(), end = output_start(last)
  for chunk in held {
    held_by_offset[end] = chunk
    end += chunk.size
  }

  replace_file(path, (edit out) => {
    begin(edit out)
    var reader = last.map(index => Reader(index.file))
    root.edit_chunks((edit chunk) => {
      at = out.position()
      if held_by_offset.get(chunk.at) is some(new) {
        out.add(new)
      } else {
        edit old_reader = reader else panic("a chunk that isn't new is in the last index")
        out.add(old_reader.chunk(chunk))
      }

      chunk.at = at
    })

    finish(edit out, root, check)
  })
}

// The new file would have undone a change to the index's mode, owner or group.
pub type AccessChanged {}

// A save gives its file the old one's access as it begins, and `fill` can take an hour.
pub fn replace_file<E>(path: Path, fill: fn(edit Writer) fails E | io.Error) {
  earlier = access_of(path)
  file_changes.save_by_writer(path, (edit out) => {
    fill(edit out)
    if access_of(path) is some(now) and earlier != now { fail AccessChanged {} }
  })
}

data Access { mode: Int, user: Int, group: Int }

fn access_of(path: Path) -> Access? {
  found = try file_details.metadata(path, follow: true)
  Access { mode: found.mode, user: found.user, group: found.group }
}

// A new file is its beginning, the chunks and its finish.
pub fn begin(edit out: Writer) {
  out.add(signature)
  out.add([0; 2 * header_size])
}

// `check` is the last chance to fail and keep the old file. It comes after the sync, which is slow,
// so that little can happen to that file between the check and its replacement.
pub fn finish<E>(edit out: Writer, root: Root, check: fn() fails E) {
  (at, encoded) = (out.position(), bytes.encode(root))
  out.add(encoded)
  out.rewrite(header_at, Header.of(at, encoded).encode().repeat(2))
  out.sync()
  check()
}

// Does what `save` would, by adding just the new chunks to the last index's file. Returns false if
// that isn't safe or worthwhile, or if it fails. The file then has the old index or the new one.
pub fn try_append(path: Path, root: Root, last: Index, held: [List<u8>]) -> Bool {
  // Of the old index, only the header's two copies are ever written over.
  claim before io.File.write_at(_, at, written) {
    at >= last.size or (written.size == header_size and (at == header_at or at == spare_at))
  }

  // It has the lock, and has seen since taking it that the file is the last index's, and that no
  // other run has added to it.
  claim before can_append(checked, _) { io.File.lock(checked, _, false) returned _ }
  claim before io.File.write_at(target, _, _) { can_append(target, last) returned true }

  // The header is written last, and only once all the rest is on the disk.
  claim before io.File.write_at(_, at, _) {
    if at == header_at {
      io.File.sync(last.file.opened) returned _ and io.File.sync.calls.size == 1
    } else {
      not io.File.sync called
    }
  }

  // By then each chunk is where the root says, the root is where the header says, and the spare is
  // the same as the header. So a search gets a whole index, even if this write is torn.
  claim before io.File.write_at(_, at, header) {
    if at == header_at {
      write_chunks(_, last.size, held) returned _
        and io.File.write_at(_, spare_at, header) returned _
        and any io.File.write_at(_, root_at, encoded) returned _ {
          root_at == last.size + held.sum(chunk => chunk.size)
            and encoded == bytes.encode(root)
            and header == Header.of(root_at, encoded).encode()
        }
    }
  }

  // It only reports success once the header is on the disk too.
  claim if result {
    io.File.write_at(_, header_at, _) returned _
      and io.File.sync.calls.size == 2
      and io.File.sync never failed
  }

  end = last.size + held.sum(chunk => chunk.size)
  if end > 2 * root.chunks().sum(chunk => chunk.size) { return false }

  {
    if not is_only_name(path, last.file.opened) { return false }

    file = io.open_to_write(path, create: false)
    file.lock(wait: 0s)
    if not can_append(file, last) { return false }

    write_chunks(file, last.size, held)

    // The spare isn't believed while the header is whole, so it can share the chunks' sync.
    encoded = bytes.encode(root)
    header = Header.of(end, encoded).encode()
    file.write_at(end, encoded)
    file.write_at(spare_at, header)

    // Either handle syncs the file. But if another refresh has just replaced it, the runtime would
    // warn that writes through this one are lost. That's no harm here, since it's seen below.
    last.file.opened.sync()

    // Another index may have been copied over the file by now, since `cp` takes no lock.
    if main_header(file) != last.file.header { return false }

    file.write_at(header_at, header)
    last.file.opened.sync()

    // The run that made the file may have been killed before its name was synced.
    io.sync_parent(path)
    is_only_name(path, file)
  } catch io.Error(_) {
    false
  }
}

fn write_chunks(file: io.File, start: Size, chunks: [List<u8>]) {
  // They follow one another from `start`, and none is left out.
  claim before io.File.write_at(_, at, written) {
    chunks.get(io.File.write_at.calls.size) == written
      and at == start + chunks[..io.File.write_at.calls.size].sum(chunk => chunk.size)
  }

  claim if succeeds { io.File.write_at.calls.size == chunks.size }

  var at = start
  for done, chunk in chunks {
    invariant at >= start and at == start + chunks[..done].sum(earlier => earlier.size)

    file.write_at(at, chunk)
    at += chunk.size
  }
}

// A hard link may be someone's backup, and another machine may not see the writes in their order.
fn is_only_name(path: Path, file: io.File) -> Bool {
  named = file_details.metadata(path, follow: false) else return false
  named.is_same_file(file_details.metadata_of(file)) and named.links == 1 and not named.remote
}

// Anything after the root was left by a run that failed, and may never have reached the disk.
fn can_append(file: io.File, last: Index) -> Bool {
  claim if succeeds and result {
    last.size >= chunks_start and any io.File.size(_) returned size { size == last.size }
  }

  claim if succeeds and result { is_same_file(file, last.file.opened) returned true }

  header = main_header(file) else return false
  is_same_file(file, last.file.opened)
    and header == last.file.header
    and header.at >= chunks_start
    and header.at + header.size == last.size
    and file.size() == last.size
}

fn main_header(file: io.File) -> Header? { Header.decode(read_start(file), header_at) }

fn is_same_file(a: io.File, b: io.File) -> Bool {
  file_details.metadata_of(a).is_same_file(file_details.metadata_of(b))
}
