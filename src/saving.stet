// Saves a scan as the index. Every reason for which a save is refused or begun again is here:
// - `Destination.open` refuses a file that isn't an index, before the scan.
// - `Destination.check_may_replace` has the rest, and is asked just before the file is replaced.
import file_changes { Writer }
import file_details
import io
import system
import ./appending { try_append }
import ./escaping { escape }
import ./indexing { Scan }
import ./last_scan { LastScan }
import ./names { Exclusions }
import ./unusable { Unusable }
import ./writing

// The index as a refresh found it. Refreshes don't wait for one another, so it may change before
// this one saves.
pub type Destination {
  pub readonly path: Path,
  pub readonly last: LastScan,  // as much of it as the scan may reuse
  pub readonly was_damaged: Bool,
  rebuilds: Bool,
  stat: system.Stat?,  // from before `last` was read
}

pub fn Destination.open(path: Path, excluded: Exclusions, rebuilds: Bool) -> Destination {
  stat = io.stat(path)
  var was_damaged = false
  var last = LastScan.load(path) catch Unusable(problem) {
    if problem is :not_an_index { fail problem }

    was_damaged = true
    LastScan.empty()
  }

  // A listing made with other exclusions may have a name that it shouldn't, or lack one, though its
  // folder hasn't changed.
  if rebuilds or not last.leaves_out(excluded) { last = LastScan.empty() }

  Destination { path, last, was_damaged, rebuilds, stat }
}

type Abandoned {}

// A scan can take an hour, so this starts a save and abandons it, to find any trouble first.
pub fn Destination.check_can_save(self) {
  file_changes.save_by_writer(@path, (edit _) => fail Abandoned {}) catch Abandoned(_) {}
}

// Adds to the index if it can, and otherwise replaces it. `held` has the chunks that the scan gave
// to Output.
pub fn Destination.save(self, scan: Scan, held: [List<u8>]) {
  // An addition needs none of `check_may_replace`. It has names, it only goes into the very index
  // that was read, and it leaves the file's access alone.
  may_append = not scan.purges and scan.name_count > 0
  if may_append and @last.index is some(opened) and try_append(@path, scan.root, opened, held) {
    return
  }

  _ = @replace((edit out) => {
    Scan { ..scan, root: writing.copy_chunks(edit out, scan.root, @last.index, held) }
  })
}

// Puts a new file in the index's place, all at once. `add_chunks` writes a scan's chunks to it, and
// returns that scan, as this does.
pub fn Destination.replace<E>(
  self,
  add_chunks: fn(edit Writer) -> Scan fails E | io.Error,
) -> Scan {
  var saved: Scan? = none
  given_access = access_of(@path)
  file_changes.save_by_writer(@path, (edit out) => {
    writing.begin(edit out)
    scan = add_chunks(edit out)
    writing.finish(edit out, scan.root)

    // This comes after the sync, which is slow, so that little can happen before the rename.
    @check_may_replace(scan, given_access)
    saved = scan
  })

  saved else panic("the save has succeeded")
}

// The save is refused, since the folder has lost all its names, as when its drive isn't mounted.
pub type Emptied { top: List<u8>, has_exclusions: Bool }

pub fn Emptied.message(self) -> Text {
  path = escape(@top).utf8_lossy()
  or_left_out = if @has_exclusions { " or all left out" } else { "" }
  "{path}: the folder is empty{or_left_out}, so the old index is kept (--rebuild replaces it)"
}

// The new file would undo what has happened to the index, so the refresh has to begin again.
pub type Outdated =
  | overtaken       // It has been made anew, as by a rebuild, and the scan reused old listings.
  | access_changed  // Its mode, owner or group is no longer what the new file was given.

// Fails with Emptied or Outdated. `given_access` is the index's from when the new file was begun.
fn Destination.check_may_replace(self, scan: Scan, given_access: Access?) {
  if not @rebuilds and scan.name_count == 0 and @saved_by_now().has_names_of(scan.root.top) {
    fail Emptied { top: scan.root.top, has_exclusions: not scan.root.excluded.is_empty() }
  }

  if scan.reused_count > 0
      and io.stat(@path) != @stat
      and not @saved_by_now().shares_listing_with(@last) {
    fail Outdated.overtaken
  }

  if access_of(@path) is some(now) and now != given_access { fail Outdated.access_changed }
}

// What's in the index now, whoever saved it. One that can't be used has nothing to lose.
fn Destination.saved_by_now(self) -> LastScan {
  LastScan.load(@path) catch Unusable(_) { LastScan.empty() }
}

data Access { mode: Int, user: Int, group: Int }

fn access_of(path: Path) -> Access? {
  found = try file_details.metadata(path, follow: true)
  Access { mode: found.mode, user: found.user, group: found.group }
}
