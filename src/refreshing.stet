// The refresh command, which also makes an index in the first place.
import io
import system
import ./drive { Drive }
import ./escaping { escape }
import ./v1/index { Index }
import ./linux_drive { LinuxDrive }
import ./mounts { MountTable, Mounts }
import ./v1/scanning { Folder, Scan, Unread }
import ./unusable

// Returns false if the index was saved without the contents of some folder.
pub fn refresh(index_path: Path, top_path: Path, keeps_going: Bool) -> Bool {
  // It changes no file but the index.
  claim before io.save_with(saved, _, _) { identical(saved, index_path) }
  claim never uses files except [files.read, io.save_with]

  top_folder = io.Folder.open_to_read(top_path)
  top = system.raw_name_bytes("{io.real_path(top_path).trim_suffix("/")}/")
  last_folders = read_last_folders(index_path)
  check_can_save(index_path)

  scan = with Mounts = MountTable(), Drive = LinuxDrive(top_folder) {
    scanning.scan(last_folders, keeps_going) catch unread { fail Stopped { top, unread } }
  }

  index.save(index_path, top, scan)
  for skipped in scan.skipped { io.print_error("qfi: skipped {describe(top, skipped)}") }

  Console.print(summary_of(scan))
  scan.skipped.is_empty()
}

// The scan couldn't go on, so the index is as it was.
pub type Stopped { top: List<u8>, unread: Unread }

pub fn Stopped.message(self) -> Text {
  advice = if @unread.path.is_empty() { "" } else { " (--keep-going skips such folders)" }
  "{describe(@top, @unread)}{advice}"
}

fn describe(top: [u8], unread: Unread) -> Text {
  reason = match unread.obstacle {
    :failed(error) => "{error}"
    :contains_itself => "it's inside itself"
  }

  "{escape(concat([top, unread.path])).utf8_lossy()}: {reason}"
}

// Fails if the file is anything but an index, since the refresh is about to replace it.
fn read_last_folders(path: Path) -> List<Folder> {
  stat = io.stat(path) else return []
  if stat.kind is :file and stat.size == 0 { return [] }

  Index.open(path).folders() catch unusable.Unusable(problem) {
    if problem is :not_an_index { fail problem }

    io.print_error("qfi: the index is damaged, so every folder will be listed")
    []
  }
}

type Abandoned {}

// A scan can take an hour, so this starts a save and abandons it, to find any trouble first.
fn check_can_save(path: Path) {
  io.save_with(path, _ => fail Abandoned {}) catch Abandoned(_) {}
}

fn summary_of(scan: Scan) -> Text {
  names = scan.folders.sum(folder => folder.names.count()).with_noun("name", "names")
  folders = scan.folders.size.with_noun("folder", "folders")
  listed = scan.folders.size - scan.reused
  "{names} in {folders}: {listed} listed, {scan.reused} reused, {scan.skipped.size} skipped"
}
