// A drive in memory that's as unhelpful as a real one may be. Its clock ticks every 2 s and may be
// wrong, it reuses inode numbers at once, and modification times never move.
import sim
import system { FileTime, FsError }
import ./drive { Drive }
import ./names { Entry, Names }
import ./reuse { Stamp, Timekeeper }

// Each child is a folder's inode number, or none for a file.
data Node { changed: Int, children: Map<Text, Int?> = Map(), is_denied: Bool = false }

// One call for the folder at `path` fails, and then the folder meets its fate.
pub data Mishap { path: Text, call: Call, reason: FsError, fate: Fate }
pub type Call = open | list

pub table Fate      | is_known_gone: Bool {
  removed           | true
  parent_removed    | true
  moved             | true
  stays             | false
  removed_in_outage | false
}

pub shared type FakeDrive {
  timekeeper: Timekeeper,
  skew: Duration,
  nodes: Map<Int, Node> = Map(),
  opened: Map<Int, (Text, Int)> = Map(),  // by core, since each has its own real drive
  pub delay_ms: u16 = 0,                  // how long the answer to `open` takes to arrive
  pub listed: List<Text> = [],
  pub mishap: Mishap? = none,
  is_down: Bool = false,
}

pub fn FakeDrive.new(timekeeper: Timekeeper = :this_machine, skew: Duration = 0s) -> FakeDrive {
  FakeDrive { timekeeper, skew, nodes: Map.of_pairs([(0, Node { changed: drive_time(skew) })]) }
}

fn drive_time(skew: Duration) -> Int { (Clock.now() + skew - 10ms).seconds() / 2 * 2 }

pub FakeDrive is Drive {
  fn open(edit self, path: [u8], _as_of: Moment) -> Drive.open {
    if @meet_mishap(path.utf8_lossy(), :open) is some(reason) { return :failed(reason) }

    inode = @find(path.utf8_lossy()) else return :failed(:missing)
    if @nodes[inode].is_denied { return :failed(:denied) }

    @opened[ThisCore.me()] = (path.utf8_lossy(), inode)
    Sim.delay(Int(@delay_ms))
    changed = FileTime.from_seconds(@nodes[inode].changed)
    :ok(Stamp { device: 1, inode, modified: FileTime.from_seconds(0), changed }, @timekeeper)
  }

  fn list(edit self) -> Drive.list {
    (path, inode) = copy @opened[ThisCore.me()]
    if @meet_mishap(path, :list) is some(reason) { return :failed(reason) }

    @listed.push(path)
    children = @nodes[inode].children
    var names = Names {}
    for name in children.keys().sorted() {
      names.add(Entry { name: name.bytes, is_folder: children[name] is not none })
    }

    :ok(names)
  }

  fn has_gone(self, path: [u8]) -> Bool { not @is_down and @find(path.utf8_lossy()) is none }
}

fn FakeDrive.meet_mishap(edit self, path: Str, call: Call) -> FsError? {
  if @is_down { return :other }
  if @mishap?.path != path or @mishap?.call != call { return none }

  mishap = try @mishap.take()
  match mishap.fate {
    :stays => {}
    :moved => @rename(path, "moved/")
    :parent_removed => @remove(path.trim_suffix("/").cut_last('/').0)
    :removed | :removed_in_outage => @remove(path)
  }

  @is_down = mishap.fate is :removed_in_outage

  mishap.reason
}

fn FakeDrive.find(self, path: Str) -> Int? {
  var inode = 0
  for name in path.split('/') {
    if name != "" { inode = try (try @nodes[inode].children.get(name)) }
  }

  inode
}

fn FakeDrive.touch(edit self, inode: Int) { @nodes[inode].changed = drive_time(@skew) }

// Returns the folder that holds this path, if there is one, and the path's last name.
fn FakeDrive.place_of(self, path: Str) -> (Int, Text)? {
  (front, last) = path.trim_suffix("/").cut_last('/')
  if last is some(name) { (try @find(front), name) } else { (0, front) }
}

// Each change below does nothing if the system would refuse it. A folder's path ends with a slash.
pub fn FakeDrive.add(edit self, paths: [Str]) {
  for path in paths {
    (parent, name) = @place_of(path) else continue
    if @nodes[parent].children.has(name) { continue }

    var inode = 0
    while @nodes.has(inode) { inode += 1 }
    if path.ends_with("/") { @nodes[inode] = Node { changed: drive_time(@skew) } }
    @nodes[parent].children[name] = if path.ends_with("/") { inode } else { none }
    @touch(parent)
  }
}

pub fn FakeDrive.remove(edit self, path: Str) {
  (parent, name) = @place_of(path) else return
  child = @nodes[parent].children.swap_remove(name) else return
  if child is some(inode) { _ = @nodes.swap_remove(inode) }
  @touch(parent)
}

pub fn FakeDrive.rename(edit self, from: Str, to: Str) {
  (from_parent, from_name) = @place_of(from) else return
  (to_parent, to_name) = @place_of(to) else return
  if to.starts_with(from) or @nodes[to_parent].children.has(to_name) { return }

  child = @nodes[from_parent].children.swap_remove(from_name) else return
  @nodes[to_parent].children[to_name] = child
  @touch(from_parent)
  @touch(to_parent)
  if child is some(inode) { @touch(inode) }
}

// Like a change to the user's groups, this doesn't move the folder's times.
pub fn FakeDrive.toggle_access(edit self, path: Str) {
  inode = @find(path) else return
  @nodes[inode].is_denied = not @nodes[inode].is_denied
}

pub fn FakeDrive.mount(edit self, folder: Str, at: Str) {
  (parent, name) = @place_of(at) else return
  inode = @find(folder) else return
  @nodes[parent].children[name] = inode
  @touch(parent)
}

// The paths that an index should have, sorted.
pub fn FakeDrive.visible_paths(self) -> List<Text> { @paths_in(0, "").sorted() }

fn FakeDrive.paths_in(self, inode: Int, path: Str) -> List<Text> {
  var paths = List<Text>()
  if @nodes[inode].is_denied { return paths }
  for name, child in @nodes[inode].children {
    if child is some(folder) {
      paths.push("{path}{name}/")
      paths.append(@paths_in(folder, "{path}{name}/"))
    } else {
      paths.push("{path}{name}")
    }
  }

  paths
}
