// The plain walk, on one core, which tests compare the real one with.
import system { FsError }
import ../drive { Drive }
import ../names { Names }
import ../reuse { Basis, Check, Stamp }
import ./index { Folder }

pub type Obstacle = failed(FsError) | contains_itself

// False if it says something about the folder, as when it's private or has just been removed. If
// the drive itself is failing, an index without the folder would be worse than the old index.
fn Obstacle.is_drive_failure(self) -> Bool {
  self is not (:contains_itself | :failed(:denied | :missing | :not_folder | :link))
}

// A folder that couldn't be listed. If it's skipped, its name is indexed, but nothing inside it.
pub data Unread { path: List<u8>, obstacle: Obstacle }

// The folders are in order of depth, and then of their paths' names. Search breaks ties by that.
pub data Scan { folders: List<Folder> = [], skipped: List<Unread> = [], reused: Int = 0 }

// The last scan's folders. They're looked up by stamp and never by path, so a listing is found
// again wherever its folder has moved.
type Previous { folders: [Folder], by_stamp: Map<Stamp, Size?> }

fn Previous.new(folders: [Folder]) -> Previous {
  var by_stamp = Map<Stamp, Size?>()
  for number, folder in folders {
    // A stamp that has been seen with two different listings identifies neither.
    edit known = by_stamp.get_or_insert(folder.basis.stamp, number)
    if known is some(first) and folders[first].names != folder.names { known = none }
  }

  Previous { folders, by_stamp }
}

fn Previous.find(self, stamp: Stamp) -> read Folder? { @folders[try (try @by_stamp.get(stamp))] }

// Checks every folder, and lists those whose listings from the last scan can't be reused. Fails
// with an Unread if the top can't be listed, or if the drive fails and `keeps_going` is false.
pub fn scan(last_folders: [Folder], keeps_going: Bool = false) -> Scan {
  previous = Previous(last_folders)
  var found = Scan {}, parent = 0
  found.visit(previous, none, [], []) catch obstacle { fail Unread { path: [], obstacle } }
  while parent < found.folders.size {
    found.visit_subfolders(previous, parent, keeps_going)
    parent += 1
  }

  found
}

// A change in a subfolder leaves its parent's times alone, so it makes no difference here whether
// the parent was listed or reused.
fn Scan.visit_subfolders(edit self, previous: Previous, parent: Size, keeps_going: Bool) {
  parent_path = path_of(@folders, parent)
  for name in subfolders_in(@folders[parent].names) {
    path = concat([parent_path, name, "/"])
    @visit(previous, parent, name, path) catch obstacle {
      if obstacle.is_drive_failure() and not keeps_going { fail Unread { path, obstacle } }

      @skipped.push(Unread { path, obstacle })
    }
  }
}

fn Scan.visit(edit self, previous: Previous, parent: Size?, name: [u8], path: [u8]) {
  confirmed_at = Clock.now()
  check = match Drive.open(path, Clock.now()) {
    :ok(stamp, timekeeper) => Check { stamp, timekeeper, at: Clock.now() }
    :top_moved => panic("the fake drive's top stays where it is")
    :failed(reason) => fail Obstacle.failed(reason)
    :timed_out | :canceled | :malformed => panic("a scan has no time limit, and isn't canceled")
  }

  if is_ancestor(@folders, parent, check.stamp) { fail Obstacle.contains_itself }

  earlier = previous.find(check.stamp)
  if earlier is some(folder) and folder.basis.allows_reuse(check) {
    @folders.push(Folder { ..folder, parent, name, confirmed_at })
    @reused += 1
  } else {
    basis = Basis(check, earlier?.basis)
    @folders.push(Folder { parent, name, names: list(), basis, confirmed_at })
  }
}

fn subfolders_in(names: Names) -> List<List<u8>> {
  names.entries().filter(entry => entry.is_folder).map(entry => copy entry.name)
}

fn list() -> Names {
  match Drive.list() {
    :ok(names) => names
    :failed(reason) => fail Obstacle.failed(reason)
    :timed_out | :canceled | :malformed => panic("a scan has no time limit, and isn't canceled")
  }
}

// A mount or a file server can put a folder inside itself. Whole stamps are compared because a
// server can also give two different folders one inode number.
fn is_ancestor(folders: [Folder], parent: Size?, stamp: Stamp) -> Bool {
  var above = parent
  while above is some(number) {
    if folders[number].basis.stamp == stamp { return true }
    above = folders[number].parent
  }

  false
}

// Returns a folder's path below the top, such as a/b/.
pub fn path_of(folders: [Folder], number: Size) -> List<u8> {
  var upward = List<[u8]>(), at = number
  while folders[at].parent is some(parent) {
    upward.push(folders[at].name)
    at = parent
  }

  var path = List<u8>()
  for name in reverse upward {
    path.extend(name)
    path.push('/')
  }

  path
}
