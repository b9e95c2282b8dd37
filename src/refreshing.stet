// The refresh command, which also makes an index in the first place.
import file_changes { Writer }
import io
import ./appending
import ./drive { Drive }
import ./escaping { escape }
import ./index { output_start }
import ./indexing { Scan, Sizes }
import ./last_scan { LastScan }
import ./linux_drive { LinuxDrive }
import ./mounts { MountTable, Mounts }
import ./names { Exclusions }
import ./output { Outbox, Output }
import ./saving { Destination, Outdated }
import ./scanning { Obstacle, Stop, Unread }
import ./tops { Top }
import ./writing

pub data Options { excluded: Frozen<Exclusions>, keeps_going: Bool, rebuilds: Bool }

// Returns false if the index was saved without the contents of some folder.
pub fn refresh(index_path: Path, top_path: Path, options: Options) -> Bool {
  // It changes no file but the index. Only these two calls give it something to write to.
  claim before file_changes.save_by_writer(saved, _, _) { identical(saved, index_path) }
  claim before io.open_to_write(opened, _, _) { identical(opened, index_path) }

  // Only `replace` puts a new file in place, and it looks for a change of access first.
  claim never uses file_changes.save_by_writer except [
    Destination.replace,
    Destination.check_can_save,
  ]

  // Only `try_append` writes in place, and its claims say where, and in what order.
  claim never uses io.open_to_write except [appending.try_append]
  claim never uses files except [
    files.read,
    file_changes.save_by_writer,
    Writer.add,
    Writer.rewrite,
    Writer.sync,
    io.open_to_write,
    io.File.lock,
    io.File.write_at,
    io.File.sync,
    io.sync_parent,
  ]

  // A rebuild scans as if there were no index, and writes a whole new file without reading the old.
  claim before indexing.scan(_, _, from, _, _) { not options.rebuilds or from.is_empty() }
  claim before writing.copy_chunks(_, _, from, _) { not options.rebuilds or from is none }
  claim if options.rebuilds { appending.try_append never called }

  // New listings and old ones leave out just the same names, and those are what the index records.
  claim before LinuxDrive.new(_, given) { given.value == options.excluded.value }
  claim before indexing.scan(_, recorded, from, _, _) {
    recorded == options.excluded.value
      and if from.index is some(opened) {
        opened.root.excluded == options.excluded.value
      } else {
        from.is_empty() or options.excluded.is_empty()
      }
  }

  folder = io.Folder.open_to_read(top_path)
  top = Top(folder, top_path)
  loop {
    destination = Destination.open(index_path, options.excluded, options.rebuilds)
    if destination.was_damaged {
      io.print_error("qfi: the index is damaged, so every folder will be listed")
    }

    // Saving would undo a rebuild or a `chmod` made since, so start from the index as it is now.
    scan = scan_and_save(top, options, destination) catch Outdated(_) { continue }

    for skipped in scan.skipped { io.print_error("qfi: skipped {describe(top.path, skipped)}") }

    Console.print(summary_of(scan))
    return scan.skipped.is_empty()
  }
}

fn scan_and_save(top: Top, options: Options, destination: Destination) -> Scan {
  // A new file is written under a temporary name, which a scan of its own folder would index.
  if destination.last.index is none and not top.may_hold(destination.path) {
    scan_while_saving(top, options, destination)
  } else {
    scan_and_then_save(top, options, destination)
  }
}

// Every name is new, so this saves holding them all in memory.
fn scan_while_saving(top: Top, options: Options, destination: Destination) -> Scan {
  destination.replace((edit out) => with Output = Outbox.writing_to(out.take()) {
    scan = scan_tree(top, options, destination.last)
    out = Output.take_writer() else panic("the Outbox was given one")
    scan
  })
}

fn scan_and_then_save(top: Top, options: Options, destination: Destination) -> Scan {
  destination.check_can_save()
  with Output = Outbox(output_start(destination.last.index)) {
    scan = scan_tree(top, options, destination.last)
    destination.save(scan, Output.take_held())
    scan
  }
}

fn scan_tree(top: Top, options: Options, last: LastScan) -> Scan {
  scan = with Mounts = MountTable() {
    indexing.scan(top.path, options.excluded, last, Sizes {}, (job, max_folders) => {
      with Drive = LinuxDrive(top, options.excluded) {
        scanning.walk(job, last.previous, options.keeps_going, max_folders)
      }
    }) catch Stop(stop) {
      fail Stopped { top: top.path, stop }
    }
  }

  // The drive only looks before it opens a folder, and the last listing may have been slow.
  if not top.is_in_place() { fail Stopped { top: top.path, stop: :top_moved } }

  scan
}

// The scan couldn't go on, so the index is as it was.
pub type Stopped { top: List<u8>, stop: Stop }

pub fn Stopped.message(self) -> Text {
  top = escape(@top).utf8_lossy()
  match @stop {
    :top_moved => "{top}: it was moved or replaced during the refresh, so the old index is kept"
    :top_unread(obstacle) => "{top}: {reason_for(obstacle)}"
    :drive_failed(unread) => "{describe(@top, unread)} (--keep-going skips such folders)"
  }
}

fn describe(top: [u8], unread: Unread) -> Text {
  "{escape(concat([top, unread.path])).utf8_lossy()}: {reason_for(unread.obstacle)}"
}

fn reason_for(obstacle: Obstacle) -> Text {
  match obstacle {
    :failed(error) => "{error}"
    :contains_itself => "it's inside itself"
  }
}

fn summary_of(scan: Scan) -> Text {
  names = scan.name_count.with_noun("name", "names")
  folders = scan.folder_count.with_noun("folder", "folders")
  listed = scan.folder_count - scan.reused_count
  "{names} in {folders}: {listed} listed, {scan.reused_count} reused, {scan.skipped.size} skipped"
}
