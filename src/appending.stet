// Saves an index by adding to the last one's file, which searches may be reading meanwhile.
import bytes
import file_details
import io
import ./headers { Header, chunks_start, header_at, header_size, read_start, spare_at }
import ./index { Index, Root }

// Adds the new chunks in `held`, and then the root. Returns false if that isn't safe or worthwhile,
// or if it fails. The file then has the old index or the new one.
pub fn try_append(path: Path, root: Root, last: Index, held: [List<u8>]) -> Bool {
  // Of the old index, only the header's two copies are ever written over.
  claim before io.File.write_at(_, at, written) {
    at >= last.size or (written.size == header_size and (at == header_at or at == spare_at))
  }

  // It has the lock, and has seen since taking it that the file is the last index's, and that no
  // other run has added to it.
  claim before can_append(checked, _) { io.File.lock(checked, _, false) returned _ }
  claim before io.File.write_at(target, _, _) { can_append(target, last) returned true }

  // The header is written last, and only once all the rest is on the disk.
  claim before io.File.write_at(_, at, _) {
    if at == header_at {
      io.File.sync(last.file.opened) returned _ and io.File.sync.calls.size == 1
    } else {
      not io.File.sync called
    }
  }

  // By then each chunk is where the root says, the root is where the header says, and the spare is
  // the same as the header. So a search gets a whole index, even if this write is torn.
  claim before io.File.write_at(_, at, header) {
    if at == header_at {
      write_chunks(_, last.size, held) returned _
        and io.File.write_at(_, spare_at, header) returned _
        and any io.File.write_at(_, root_at, encoded) returned _ {
          root_at == last.size + held.sum(chunk => chunk.size)
            and encoded == bytes.encode(root)
            and header == Header.of(root_at, encoded).encode()
        }
    }
  }

  // It only reports success once the header is on the disk too.
  claim if result {
    io.File.write_at(_, header_at, _) returned _
      and io.File.sync.calls.size == 2
      and io.File.sync never failed
  }

  end = last.size + held.sum(chunk => chunk.size)
  if end > 2 * root.chunks().sum(chunk => chunk.size) { return false }

  {
    if not is_only_name(path, last.file.opened) { return false }

    file = io.open_to_write(path, create: false)
    file.lock(wait: 0s)
    if not can_append(file, last) { return false }

    write_chunks(file, last.size, held)

    // The spare isn't believed while the header is whole, so it can share the chunks' sync.
    encoded = bytes.encode(root)
    header = Header.of(end, encoded).encode()
    file.write_at(end, encoded)
    file.write_at(spare_at, header)

    // Either handle syncs the file. But if another refresh has just replaced it, the runtime would
    // warn that writes through this one are lost. That's no harm here, since it's seen below.
    last.file.opened.sync()

    // Another index may have been copied over the file by now, since `cp` takes no lock.
    if main_header(file) != last.file.header { return false }

    file.write_at(header_at, header)
    last.file.opened.sync()

    // The run that made the file may have been killed before its name was synced.
    io.sync_parent(path)
    is_only_name(path, file)
  } catch io.Error(_) {
    false
  }
}

fn write_chunks(file: io.File, start: Size, chunks: [List<u8>]) {
  // They follow one another from `start`, and none is left out.
  claim before io.File.write_at(_, at, written) {
    chunks.get(io.File.write_at.calls.size) == written
      and at == start + chunks[..io.File.write_at.calls.size].sum(chunk => chunk.size)
  }

  claim if succeeds { io.File.write_at.calls.size == chunks.size }

  var at = start
  for done, chunk in chunks {
    invariant at >= start and at == start + chunks[..done].sum(earlier => earlier.size)

    file.write_at(at, chunk)
    at += chunk.size
  }
}

// Whether the path itself names this file, and nothing else does. A hard link may be someone's
// backup. It makes no difference what kind of drive the file is on.
fn is_only_name(path: Path, file: io.File) -> Bool {
  named = file_details.metadata(path, follow: false) else return false
  named.is_same_file(file_details.metadata_of(file)) and named.links == 1
}

// Anything after the root was left by a run that failed, and may never have reached the disk.
fn can_append(file: io.File, last: Index) -> Bool {
  claim if succeeds and result {
    last.size >= chunks_start and any io.File.size(_) returned size { size == last.size }
  }

  claim if succeeds and result { is_same_file(file, last.file.opened) returned true }

  header = main_header(file) else return false
  is_same_file(file, last.file.opened)
    and header == last.file.header
    and header.at >= chunks_start
    and header.at + header.size == last.size
    and file.size() == last.size
}

fn main_header(file: io.File) -> Header? { Header.decode(read_start(file), header_at) }

fn is_same_file(a: io.File, b: io.File) -> Bool {
  file_details.metadata_of(a).is_same_file(file_details.metadata_of(b))
}
