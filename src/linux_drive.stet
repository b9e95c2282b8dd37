// The real Drive. It goes down from an open handle on the top, so no link can lead it elsewhere.
import system { FileId, FsError, OpenFile }
import unix
import ./drive { Drive }
import ./mounts { MountKey, Mounts }
import ./names { Entry, Exclusions, Names, is_whole }
import ./reuse { Stamp, Timekeeper }
import ./tops { Top }

// Linux opens a path of up to about 4 KB in one call.
const max_step_bytes = 4000

// It's cheap to make, so each core can have its own. The top has to stay open while it's used.
pub type LinuxDrive {
  top: Top,
  top_seen_in: Int? = none,  // the second in which it was last found in its place
  excluded: Frozen<Exclusions>,
  opened: OpenFile? = none,  // none stands for the top
  had_links: Bool = false,  // whether that folder did when it was opened, as some drives count none
  last_device: (Int, Timekeeper)? = none,
  waypoint: Waypoint? = none,
}

// A folder on the way to the last one that took several steps to open. Without it, each folder of a
// deep tree would take all those steps again. The first of them was taken as of `second`.
data Waypoint { path: List<u8>, folder: OpenFile, second: Int }

pub fn LinuxDrive.new(top: Top, excluded: Frozen<Exclusions> = Frozen.of(Set())) -> LinuxDrive {
  LinuxDrive { top, excluded }
}

pub LinuxDrive is Drive {
  fn open(edit self, path: [u8], as_of: Moment) -> Drive.open {
    // Results are dated to the second, so once in each is enough.
    if @top_seen_in != as_of.seconds() {
      is_in_place = @top.is_in_place() catch error { return :failed(error.reason) }
      if not is_in_place { return :top_moved }
      @top_seen_in = as_of.seconds()
    }

    {
      stamp = @open_folder(path, as_of)
      :ok(stamp, @timekeeper_of(stamp.device))
    } catch reason {
      :failed(reason)
    }
  }

  fn list(self) -> Drive.list {
    names = list_folder(@current(), is_top: @opened is none, @excluded) catch reason {
      // A server can say "no such file" of a folder that's still there.
      return :failed(if reason is :missing and not @was_deleted() { :other } else { reason })
    }

    if @was_deleted() { :failed(:missing) } else { :ok(names) }
  }

  fn has_gone(self, path: [u8]) -> Bool {
    // The waypoint may have gone too, and NFS answers nothing but ESTALE below such a handle.
    var fresh = LinuxDrive { top: @top, excluded: @excluded }
    _ = fresh.open_folder(path, Clock.now()) catch reason {
      return reason is :missing | :not_folder | :link
    }

    false
  }
}

fn LinuxDrive.current(self) -> FileId {
  if @opened is some(folder) { folder.id() } else { @top.handle }
}

fn LinuxDrive.was_deleted(self) -> Bool {
  @had_links and FileInfo.stat_of(@current()) is :ok(now) and now.links == 0
}

// A `stat` by name would be cheaper than an open. But opening shows that this user may still list
// the folder, makes NFS ask its server afresh, and ties the stamp to the folder that gets listed.
fn LinuxDrive.open_folder(edit self, path: [u8], as_of: Moment) -> Stamp {
  @opened = none
  if path.size > max_step_bytes {
    @open_in_steps(path, as_of.seconds())
  } else if not path.is_empty() {
    @opened = open_below(@top.handle, path)
  }

  match FileInfo.stat_of(@current()) {
    :ok(unix.Metadata { device, inode, modified, changed, links, .. }) => {
      @had_links = links > 0
      Stamp { device, inode, modified, changed }
    }
    :failed(reason) => fail reason
  }
}

fn LinuxDrive.open_in_steps(edit self, path: [u8], second: Int) {
  // A waypoint may have moved since it was opened. But results are dated to the second, so one from
  // this second can't make a path look fresher than it is.
  if @waypoint is some(last) and (last.second != second or not last.is_above(path)) {
    @waypoint = none
  }

  loop {
    (from, done) = if @waypoint is some(last) {
      (last.folder.id(), last.path.size)
    } else {
      (@top.handle, 0)
    }

    size = path[done..].first_items(max_step_bytes).find_last('/') else fail FsError.invalid
    end = done + size + 1
    folder = open_below(from, path[done..end])
    if end == path.size {
      @opened = folder
      return
    }

    @waypoint = Waypoint { path: path[..end], folder, second }
  }
}

fn Waypoint.is_above(self, path: [u8]) -> Bool {
  path.size > @path.size and path.starts_with(@path)
}

// The slash at the end of `path` asks for a folder.
fn open_below(folder: OpenFile, path: [u8]) -> OpenFile {
  // Nothing is created, but `:default` would take a lock that all the cores share.
  match Disk.open(folder.below(path), :read, :private) {
    :ok(opened) => opened
    :failed(:denied) if has_link(folder, path) => fail FsError.link
    :failed(reason) => fail reason
  }
}

fn has_link(folder: OpenFile, path: [u8]) -> Bool {
  for end, byte in path {
    if byte == '/' and FileInfo.stat(folder.below(path[..end]), false) is :ok(found) {
      if found.kind is :link { return true }
    }
  }

  false
}

// A device has one file system, so the mount only has to be asked for when the device changes.
fn LinuxDrive.timekeeper_of(edit self, device: Int) -> Timekeeper {
  if @last_device is some((last, timekeeper)) and last == device { return timekeeper }

  mount: MountKey = match FileInfo.id_of(@current()) {
    :ok(identity) => :id(identity.mount)
    :unsupported => :device(device)
    :failed(reason) => fail reason
  }

  timekeeper = mounts.timekeeper_of_mount(mount)
  @last_device = (device, timekeeper)
  timekeeper
}

fn list_folder(folder: OpenFile, is_top: Bool, excluded: Exclusions) -> Names {
  // A name that's left out isn't in the listing, and the drive isn't asked about it.
  claim if succeeds { result.has_none_of(excluded) }
  claim before kind_of(_, entry) { not excluded.has(entry.name) }
  claim never uses files except [entries_of, kind_of]

  var names = Names {}
  for entry in entries_of(folder, is_top) {
    invariant is_whole(names.packed) and names.has_none_of(excluded)

    // Even asking for a snapshot's kind could fail, or make a server mount it.
    if excluded.has(entry.name) { continue }

    kind = kind_of(folder, entry) else continue
    names.add(Entry { name: entry.name, is_folder: kind is :folder })
  }

  names
}

// The folder is read twice. `read_names` gives kinds, but takes "no such file" for the end of the
// folder. `Fs.list` reports that error, so it decides what the listing has to have.
fn entries_of(folder: OpenFile, is_top: Bool) -> List<unix.Entry> {
  claim never uses files except [Fs.list, FileInfo.read_names]

  all_names: List<Text> = match take Fs.list(folder.below("")) {
    :ok(names) => names
    :failed(:denied) => []  // It can't list a folder that may be read but not entered.
    :failed(reason) => fail reason
    :timed_out | :canceled | :malformed => fail FsError.busy
  }

  // Any handle but the top's has just been opened, so it needn't be rewound.
  var entries = List<unix.Entry>()
  loop {
    match FileInfo.read_names(folder, is_top and entries.is_empty()) {
      :ok(batch) if batch.is_empty() => break
      :ok(batch) => entries.append(batch)
      :failed(reason) => fail reason
    }
  }

  // Nearly always, the two have the same names.
  entries.sort_by(entry => entry.name[..])
  given_count = entries.size
  for at, text in all_names {
    name = system.raw_name_bytes(text)
    if at >= given_count or entries[at].name != name {
      entries.push(unix.Entry { name, kind: :unknown })
    }
  }

  // The sort is stable, so a name that's here twice keeps its kind if that was given.
  if entries.size > given_count { entries.sort_by(entry => entry.name[..]) }
  entries.dedup_by(entry => entry.name[..])
  entries
}

// Some drives leave kinds out of a listing. Returns none if the name has gone since. NFS may only
// say so when it's asked again, and one "no such file" may be a server's slip.
fn kind_of(folder: OpenFile, entry: unix.Entry) -> system.FileKind? {
  if entry.kind is not :unknown { return entry.kind }

  match FileInfo.stat(folder.entry(entry.name), false) {
    :ok(found) => found.kind
    :failed(_) if FileInfo.stat(folder.entry(entry.name), false) is :failed(:missing) => none
    :failed(reason) => fail reason
  }
}
