// Walks a tree, and collects the names in each of its folders.
import system { FsError }
import ./drive { Drive }
import ./names { Names }
import ./reuse { Basis, Check, Stamp }

pub data Folder {
  parent: Size?,  // its parent's position in the list of folders, or none for the top
  name: List<u8>,
  names: Names,
  basis: Basis,
  confirmed_at: Moment,  // when these were last known to be its names
}

pub type Obstacle = failed(FsError) | contains_itself

// A folder whose own name is in the index, but nothing that's inside it.
pub data Skipped { path: List<u8>, obstacle: Obstacle }

// The folders are in order of depth, and then of their paths' names. Search breaks ties by that.
pub data Scan { folders: List<Folder> = [], skipped: List<Skipped> = [] }

// Fails with an Obstacle only if the top can't be read.
pub fn scan() -> Scan {
  var found = Scan { folders: [visit([], none, [], [])] }, parent = 0
  while parent < found.folders.size {
    found.visit_subfolders(parent)
    parent += 1
  }

  found
}

fn Scan.visit_subfolders(edit self, parent: Size) {
  parent_path = path_of(@folders, parent)
  for name in @folders[parent].names.subfolders() {
    path = concat([parent_path, name, "/"])
    folder = visit(@folders, parent, name, path) catch obstacle {
      @skipped.push(Skipped { path, obstacle })
      continue
    }

    @folders.push(folder)
  }
}

fn visit(folders: [Folder], parent: Size?, name: [u8], path: [u8]) -> Folder {
  check = match Drive.open(path) {
    :ok(stamp, timekeeper) => Check { stamp, timekeeper, at: Clock.now() }
    :failed(reason) => fail Obstacle.failed(reason)
  }

  if is_ancestor(folders, parent, check.stamp) { fail Obstacle.contains_itself }

  Folder { parent, name, names: list(), basis: Basis(check, none), confirmed_at: check.at }
}

fn list() -> Names {
  match Drive.list() {
    :ok(names) => names
    :failed(reason) => fail Obstacle.failed(reason)
  }
}

// A mount or a file server can put a folder inside itself. Whole stamps are compared because a
// server can also give two different folders one inode number.
fn is_ancestor(folders: [Folder], parent: Size?, stamp: Stamp) -> Bool {
  var above = parent
  while above is some(number) {
    if folders[number].basis.stamp == stamp { return true }
    above = folders[number].parent
  }

  false
}

// Returns a folder's path below the top, such as a/b/.
pub fn path_of(folders: [Folder], number: Size) -> List<u8> {
  var upward = List<[u8]>(), at = number
  while folders[at].parent is some(parent) {
    upward.push(folders[at].name)
    at = parent
  }

  var path = List<u8>()
  for name in reverse upward {
    path.extend(name)
    path.push('/')
  }

  path
}
