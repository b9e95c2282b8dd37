// The refresh command, which also makes an index in the first place.
import file_changes { Writer }
import file_details
import io
import system
import ./appending
import ./drive { Drive }
import ./escaping { escape }
import ./index { AccessChanged, output_start }
import ./indexing { Scan, Sizes }
import ./last_scan { LastScan }
import ./linux_drive { LinuxDrive }
import ./mounts { MountTable, Mounts }
import ./names { Exclusions }
import ./opening { open_index }
import ./output { Outbox, Output }
import ./scanning { Unread }
import ./tops { Top }
import ./unusable { Unusable }

// Returns false if the index was saved without the contents of some folder.
pub fn refresh(
  index_path: Path,
  top_path: Path,
  excluded: Exclusions,
  keeps_going: Bool,
  rebuilds: Bool,
) -> Bool {
  // It changes no file but the index. Only these two calls give it something to write to.
  claim before file_changes.save_by_writer(saved, _, _) { identical(saved, index_path) }
  claim before io.open_to_write(opened, _, _) { identical(opened, index_path) }

  // Only `replace_file` puts a new file in place, and it looks for a change of access first.
  claim never uses file_changes.save_by_writer except [index.replace_file, check_can_save]

  // Only `try_append` writes in place, and its claims say where, and in what order.
  claim never uses io.open_to_write except [appending.try_append]
  claim never uses files except [
    files.read,
    file_changes.save_by_writer,
    Writer.add,
    Writer.rewrite,
    Writer.sync,
    io.open_to_write,
    io.File.lock,
    io.File.write_at,
    io.File.sync,
    io.sync_parent,
  ]

  // A rebuild scans as if there were no index, and writes a whole new file without reading the old.
  claim before indexing.scan(_, _, from, _, _) { not rebuilds or from.is_empty() }
  claim before index.save(_, _, from, _, _) { not rebuilds or from is none }
  claim if rebuilds { appending.try_append never called }

  // New listings and old ones leave out just the same names, and those are what the index records.
  claim before LinuxDrive.new(_, given) { given.value == excluded }
  claim before indexing.scan(_, recorded, from, _, _) {
    recorded == excluded
      and if from.index is some(opened) {
        opened.root.excluded == excluded
      } else {
        from.is_empty() or excluded.is_empty()
      }
  }

  folder = io.Folder.open_to_read(top_path)
  tree = Tree { top: Top(folder, top_path), excluded: Frozen.of(excluded), keeps_going, rebuilds }
  loop {
    scan = scan_and_save(index_path, top_path, tree) catch Overtaken(_) | AccessChanged(_) {
      continue
    }

    for skipped in scan.skipped {
      io.print_error("qfi: skipped {describe(tree.top.path, skipped)}")
    }

    Console.print(summary_of(scan))
    return scan.skipped.is_empty()
  }
}

fn scan_and_save(index_path: Path, top_path: Path, tree: Tree) -> Scan {
  stat = io.stat(index_path)
  var last = read_last_scan(index_path)

  // A listing made with other exclusions may have a name that it shouldn't, or lack one, though its
  // folder hasn't changed.
  if tree.rebuilds or not last.leaves_out(tree.excluded) { last = LastScan.empty() }

  // A new file is written under a temporary name, which a scan of its own folder would index.
  if last.index is none and not may_be_within(index_path, top_path) {
    scan_while_saving(index_path, tree, last, stat)
  } else {
    scan_and_then_save(index_path, tree, last, stat)
  }
}

// A save follows a link even if it leads to nothing yet, but `is_within` doesn't.
fn may_be_within(path: Path, folder: Path) -> Bool {
  file_details.metadata(path, follow: false)?.kind == :link or io.is_within(path, folder)
}

// What's to be scanned.
data Tree { top: Top, excluded: Frozen<Exclusions>, keeps_going: Bool, rebuilds: Bool }

fn Tree.scan(self, last: LastScan) -> Scan {
  scan = with Mounts = MountTable() {
    indexing.scan(@top.path, @excluded, last, Sizes {}, (job, max_folders) => {
      with Drive = LinuxDrive(@top, @excluded) {
        scanning.walk(job, last.previous, @keeps_going, max_folders)
      }
    }) catch Unread(unread) {
      fail Stopped { top: @top.path, unread }
    }
  }

  // The drive only looks before it opens a folder, and the last listing may have been slow.
  if not @top.is_in_place() {
    fail Stopped { top: @top.path, unread: Unread { path: [], obstacle: :top_moved } }
  }

  scan
}

// Every name is new, so this saves holding them all in memory.
fn scan_while_saving(index_path: Path, tree: Tree, last: LastScan, stat: system.Stat?) -> Scan {
  var found: Scan? = none
  index.replace_file(index_path, (edit out) => {
    index.begin(edit out)
    with Output = Outbox.writing_to(out.take()) {
      scan = tree.scan(last)
      out = Output.take_writer() else panic("the Outbox was given one")
      index.finish(edit out, scan.root, () => check_may_replace(index_path, tree, last, stat, scan))
      found = scan
    }
  })

  found else panic("the save has succeeded")
}

fn scan_and_then_save(index_path: Path, tree: Tree, last: LastScan, stat: system.Stat?) -> Scan {
  check_can_save(index_path)
  with Output = Outbox(output_start(last.index)) {
    scan = tree.scan(last)
    scan.save(
      index_path,
      last.index,
      Output.take_held(),
      () => check_may_replace(index_path, tree, last, stat, scan),
    )
    scan
  }
}

// `stat` is the index's from before `last` was read. Another refresh may have saved it since.
fn check_may_replace(index_path: Path, tree: Tree, last: LastScan, stat: system.Stat?, scan: Scan) {
  if tree.rebuilds { return }
  if scan.name_count == 0 and read_again(index_path).has_names_of(tree.top.path) {
    fail Emptied { top: tree.top.path, has_exclusions: not tree.excluded.is_empty() }
  }

  if scan.reused_count > 0 and io.stat(index_path) != stat {
    if not read_again(index_path).shares_listing_with(last) { fail Overtaken {} }
  }
}

fn read_again(path: Path) -> LastScan {
  load_last_scan(path) catch Unusable(_) { LastScan.empty() }
}

// The index has been made anew, as by a rebuild, so the old listings mustn't be saved over it.
type Overtaken {}

// The folder has lost all its names, as when its drive isn't mounted.
pub type Emptied { top: List<u8>, has_exclusions: Bool }

pub fn Emptied.message(self) -> Text {
  path = escape(@top).utf8_lossy()
  or_left_out = if @has_exclusions { " or all left out" } else { "" }
  "{path}: the folder is empty{or_left_out}, so the old index is kept (--rebuild replaces it)"
}

// The scan couldn't go on, so the index is as it was.
pub type Stopped { top: List<u8>, unread: Unread }

pub fn Stopped.message(self) -> Text {
  advice = if @unread.path.is_empty() { "" } else { " (--keep-going skips such folders)" }
  "{describe(@top, @unread)}{advice}"
}

fn describe(top: [u8], unread: Unread) -> Text {
  reason = match unread.obstacle {
    :failed(error) => "{error}"
    :contains_itself => "it's inside itself"
    :top_moved => "it was moved or replaced during the refresh, so the old index is kept"
  }

  "{escape(concat([top, unread.path])).utf8_lossy()}: {reason}"
}

// Fails if the file is anything but an index, since the refresh is about to replace it.
fn read_last_scan(path: Path) -> LastScan {
  load_last_scan(path) catch Unusable(problem) {
    if problem is :not_an_index { fail problem }

    io.print_error("qfi: the index is damaged, so every folder will be listed")
    LastScan.empty()
  }
}

fn load_last_scan(path: Path) -> LastScan {
  stat = io.stat(path) else return LastScan.empty()
  if stat.kind is :file and stat.size == 0 { return LastScan.empty() }

  match take open_index(path) {
    :current(opened) => LastScan.of(opened)
    :v1(opened) => LastScan.of_v1(opened)
  }
}

type Abandoned {}

// A scan can take an hour, so this starts a save and abandons it, to find any trouble first.
fn check_can_save(path: Path) {
  file_changes.save_by_writer(path, (edit _) => fail Abandoned {}) catch Abandoned(_) {}
}

fn summary_of(scan: Scan) -> Text {
  names = scan.name_count.with_noun("name", "names")
  folders = scan.folder_count.with_noun("folder", "folders")
  listed = scan.folder_count - scan.reused_count
  "{names} in {folders}: {listed} listed, {scan.reused_count} reused, {scan.skipped.size} skipped"
}
