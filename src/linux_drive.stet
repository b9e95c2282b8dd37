// The real Drive. It goes down from an open handle on the top, so no link can lead it elsewhere.
import file_details
import io
import system
import unix
import ./drive { Drive }
import ./mounts { MountKey }
import ./names { Entry, Names }
import ./reuse { Stamp, Timekeeper }

// Linux opens a path of up to about 4 KB in one call. `subfolder` takes a longer one too, but then
// makes several calls for each name in it.
const max_step_bytes = 4000

pub type LinuxDrive {
  top: io.Folder,
  opened: io.Folder? = none,  // none stands for the top
  timekeepers: Map<MountKey, Timekeeper> = Map(),
}

pub fn LinuxDrive.new(top: Path) -> LinuxDrive { LinuxDrive { top: io.Folder.open_to_read(top) } }

pub LinuxDrive is Drive {
  fn open(edit self, path: [u8]) -> Drive.open {
    (stamp, mount) = @open_folder(path) catch e { return :failed(e.reason) }
    :ok(stamp, @timekeeper_of(mount))
  }

  fn list(self) -> Drive.list {
    :ok(list_folder(@current()) catch e { return :failed(e.reason) })
  }
}

fn LinuxDrive.current(self) -> read io.Folder {
  if @opened is some(folder) { folder } else { @top }
}

// A `stat` by name would be cheaper than an open. But opening shows that this user may still list
// the folder, makes NFS ask its server afresh, and ties the stamp to the folder that gets listed.
fn LinuxDrive.open_folder(edit self, path: [u8]) -> (Stamp, MountKey) {
  @opened = none
  var rest = path
  while not rest.is_empty() {
    end = rest.first_items(max_step_bytes).find_last('/') else fail @top.error("", :invalid)
    @opened = @current().subfolder(system.decode_file_name(rest[..end]))
    rest = rest[end + 1..]
  }

  unix.Metadata { device, inode, modified, changed, .. } = file_details.metadata_of(@current())
  mount: MountKey = match FileInfo.id_of(@current().handle) {
    :ok(identity) => :id(identity.mount)
    :unsupported => :device(device)
    :failed(reason) => fail @current().error("", reason)
  }

  (Stamp { device, inode, modified, changed }, mount)
}

// The table is read again for a mount that's new to us, since opening a folder can mount it.
fn LinuxDrive.timekeeper_of(edit self, mount: MountKey) -> Timekeeper {
  if not @timekeepers.has(mount) {
    mountinfo = io.read("/proc/self/mountinfo") catch e {
      Log.line("qfi: {e}, so no listing on this mount can be reused")
      []
    }

    for key, timekeeper in mounts.parse(mountinfo) { @timekeepers[key] = timekeeper }
  }

  @timekeepers.get_or_insert(mount, :unreliable)
}

fn list_folder(folder: io.Folder) -> Names {
  var entries = List<unix.Entry>()
  loop {
    match FileInfo.read_names(folder.handle, entries.is_empty()) {
      :ok(batch) if batch.is_empty() => break
      :ok(batch) => entries.append(batch)
      :failed(reason) => fail folder.error("", reason)
    }
  }

  // A name that's removed and added again during the listing can come twice.
  entries.sort_by(entry => entry.name[..])
  entries.dedup_by(entry => entry.name[..])

  var names = Names {}
  for entry in entries {
    kind = kind_of(folder, entry) else continue
    names.add(Entry { name: entry.name, is_folder: kind is :folder })
  }

  names
}

// Some drives leave kinds out of a listing. Returns none if the name has gone since.
fn kind_of(folder: io.Folder, entry: unix.Entry) -> system.FileKind? {
  if entry.kind is not :unknown { return entry.kind }

  file_details.metadata_in(folder, entry.text())?.kind
}
