// Reads an index's file, and never gives the bytes of another index that's been written over it, as
// by `cp`. The checksums of records and chunks can't tell one index from another.
import file_details
import io
import system { FileTime }
import ./headers { Header, read_header }
import ./unusable { Unusable }

// The system moves a file's times before it changes any bytes. So if they're the same after a read
// as they were before it, nothing was written in between.
data Version { size: Int, modified: FileTime, changed: FileTime }

fn Version.of(file: io.File) -> Version {
  found = file_details.metadata_of(file)
  Version { size: found.size, modified: found.modified, changed: found.changed }
}

// `first` is from before anything was read. An index in the first layout has no header.
pub type IndexFile { pub readonly opened: io.File, pub readonly header: Header?, first: Version }

pub fn IndexFile.new(take file: io.File) -> IndexFile {
  var found = IndexFile.without_header(file)
  found.header = read_header(found.opened)
  found
}

pub fn IndexFile.without_header(take file: io.File) -> IndexFile {
  first = Version.of(file)
  IndexFile { opened: file, header: none, first }
}

// Fills `into` with what the file had there when it was opened, or fails.
pub fn IndexFile.read(self, at: Int, edit into: [u8]) {
  var seen = @first
  loop {
    match Disk.read_at(@opened.handle, at, edit into) {
      :ok(count) => if count < into.size { fail Unusable.damaged }
      :failed(reason) => fail @opened.error(reason)
    }

    now = Version.of(@opened)
    if now == seen { return }

    // That may only have been a refresh or a `chmod`. It's read again even so, since the index may
    // have been written over and then put back.
    @check_same_index()
    seen = now
  }
}

// A root has the time of its scan, so no other index has the same one. A refresh leaves it where it
// is, and only adds a later one. The latest is checked too, in case a copy is still on its way.
pub fn IndexFile.check_same_index(self) {
  if @header is some(header) {
    latest = read_header(@opened) else fail Unusable.damaged
    if latest.at < header.at { fail Unusable.damaged }

    _ = latest.read_root(@opened)
    if latest != header { _ = header.read_root(@opened) }
  } else {
    now = Version.of(@opened)
    if now.size != @first.size or now.modified != @first.modified { fail Unusable.damaged }
  }
}
