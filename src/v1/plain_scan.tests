// The plain walk, on one core, which tests compare the real one with. It lists every folder.
import system { FsError }
import ../drive { Drive }
import ../names { Names }
import ../reuse { Basis, Check, Stamp }
import ./index { Folder }

pub type Obstacle = failed(FsError) | contains_itself

// False if it says something about the folder, as when it's private or has just been removed. If
// the drive itself is failing, an index without the folder would be worse than the old index.
fn Obstacle.is_drive_failure(self) -> Bool {
  self is not (:contains_itself | :failed(:denied | :missing | :not_folder | :link))
}

// A folder that couldn't be listed. If it's skipped, its name is indexed, but nothing inside it.
pub data Unread { path: List<u8>, obstacle: Obstacle }

// The folders are in order of depth, and then of their paths' names. Search breaks ties by that.
pub data Scan { folders: List<Folder> = [], skipped: List<Unread> = [] }

// Fails with an Unread if the top can't be listed, or if the drive fails.
pub fn scan() -> Scan {
  var found = Scan {}, parent = 0
  found.visit(none, [], []) catch obstacle { fail Unread { path: [], obstacle } }
  while parent < found.folders.size {
    found.visit_subfolders(parent)
    parent += 1
  }

  found
}

fn Scan.visit_subfolders(edit self, parent: Size) {
  parent_path = path_of(@folders, parent)
  for name in subfolders_in(@folders[parent].names) {
    path = concat([parent_path, name, "/"])
    @visit(parent, name, path) catch obstacle {
      if obstacle.is_drive_failure() { fail Unread { path, obstacle } }

      @skipped.push(Unread { path, obstacle })
    }
  }
}

fn Scan.visit(edit self, parent: Size?, name: [u8], path: [u8]) {
  confirmed_at = Clock.now()
  check = match Drive.open(path, Clock.now()) {
    :ok(stamp, timekeeper) => Check { stamp, timekeeper, at: Clock.now() }
    :top_moved => panic("the fake drive's top stays where it is")
    :failed(reason) => fail Obstacle.failed(reason)
    :timed_out | :canceled | :malformed => panic("a scan has no time limit, and isn't canceled")
  }

  if is_ancestor(@folders, parent, check.stamp) { fail Obstacle.contains_itself }

  @folders.push(Folder { parent, name, names: list(), basis: Basis(check, none), confirmed_at })
}

fn subfolders_in(names: Names) -> List<List<u8>> {
  names.entries().filter(entry => entry.is_folder).map(entry => copy entry.name)
}

fn list() -> Names {
  match Drive.list() {
    :ok(names) => names
    :failed(reason) => fail Obstacle.failed(reason)
    :timed_out | :canceled | :malformed => panic("a scan has no time limit, and isn't canceled")
  }
}

// A mount or a file server can put a folder inside itself. Whole stamps are compared because a
// server can also give two different folders one inode number.
fn is_ancestor(folders: [Folder], parent: Size?, stamp: Stamp) -> Bool {
  var above = parent
  while above is some(number) {
    if folders[number].basis.stamp == stamp { return true }
    above = folders[number].parent
  }

  false
}

// Returns a folder's path below the top, such as a/b/.
fn path_of(folders: [Folder], number: Size) -> List<u8> {
  var upward = List<[u8]>(), at = number
  while folders[at].parent is some(parent) {
    upward.push(folders[at].name)
    at = parent
  }

  var path = List<u8>()
  for name in reverse upward {
    path.extend(name)
    path.push('/')
  }

  path
}
