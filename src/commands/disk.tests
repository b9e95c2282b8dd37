// Changes the simulated machine's disk, and looks at it, as someone other than qfi would.
import file_details
import io
import server/scenarios { main_host, read_file_bytes, write_file }
import ../headers { chunks_start, header_at }

fn on_disk<R>(action: fn() -> R fails io.Error) -> R {
  main_host().run_function(() => action() catch e { panic("{e}") })
}

pub fn make_link(target: Path, at: Path) { on_disk(() => file_details.make_symlink(target, at)) }

pub fn rename(from: Path, to: Path) { on_disk(() => io.rename(from, to, durable: false)) }

// These are the only paths that can't be read from now on.
pub fn deny(paths: List<Text>) { main_host().edit_disk(disk => disk.denied = paths) }

// Leaves an empty folder in the share's place, and the share at "away".
pub fn unmount_share() {
  rename("share", "away")

  // A folder that's made in this way isn't dated now, so its first listing can be reused.
  main_host().edit_disk(disk => disk.folders["share"] = true)
}

// Enough of these keep most of an index good when something else changes, so that a refresh adds to
// it and doesn't replace it. A search for "long" finds them.
pub fn add_long_names(folder: Str, count: Int) {
  for number in 0..count { write_file("{folder}/{number} {"long".repeat(20)}", "") }
}

pub fn index_bytes() -> List<u8> {
  read_file_bytes("index") else panic("a refresh has saved it")
}

// An offset in an index that's past its headers, and before its root.
pub const among_chunks = chunks_start + 40

pub fn cut_index_short() { write_file("index", index_bytes()[..among_chunks]) }

// Writes over the file itself, as `cp` does.
pub fn copy_over_index(contents: [u8]) {
  on_disk(() => {
    file = io.open_to_write("index", create: false)
    file.resize(0)
    file.write_at(0, contents)
  })
}

pub data Access { mode: Int, user: Int = 0, group: Int = 0 }

pub fn set_index_access(access: Access) {
  on_disk(() => {
    file_details.chown("index", access.user, access.group)
    file_details.chmod("index", access.mode)
  })
}

pub fn index_access() -> Access? {
  found = try on_disk(() => file_details.metadata("index", follow: true))
  Access { mode: found.mode, user: found.user, group: found.group }
}

// Its header is filled in last.
pub fn has_whole_temporary_file() -> Bool {
  main_host().edit_disk(disk => {
    disk.files.any(
      (path, saved) => path.ends_with(".saving~") and (saved.le64(header_at) else 0) > 0
    )
  })
}
