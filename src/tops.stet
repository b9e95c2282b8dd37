// The folder that a refresh indexes. It's held open, so its handle follows it wherever it's moved.
import file_details
import io
import system { FileId }

// `path` is absolute and ends with a slash. Each result's path begins with it.
pub type Top { pub readonly handle: FileId, pub readonly path: List<u8>, given: Path }

// `folder` was opened by the path `given`, and has to stay open while this is used.
pub fn Top.new(folder: io.Folder, given: Path) -> Top {
  Top { handle: folder.handle.id(), path: absolute(given), given }
}

// Whether both the path that was given and the absolute one still lead to it. If a folder above the
// current one is renamed, only the absolute one changes.
pub fn Top.is_in_place(self) -> Bool {
  {
    absolute(@given) == @path
      and file_details.metadata(@given, follow: true) is some(found)
      and match FileInfo.stat_of(@handle) {
        :ok(held) => found.is_same_file(held)
        :failed(reason) => fail io.error(@given, reason)
      }
  } catch io.Error { reason: :missing | :not_folder, .. } {
    false
  }
}

// Whether a file that's saved at this path may be in the tree. A save follows a link even if it
// leads to nothing yet, but `is_within` doesn't.
pub fn Top.may_hold(self, path: Path) -> Bool {
  file_details.metadata(path, follow: false)?.kind == :link or io.is_within(path, @given)
}

fn absolute(folder: Path) -> List<u8> {
  system.raw_name_bytes("{io.real_path(folder).trim_suffix("/")}/")
}
