import file_details
import io
import system { FakeDisk }
import tasks
import ./mounts { MountTable }

with Fs, Disk, FileInfo, FileControl = FakeDisk.new(), Mounts = MountTable()

fn top_with(files: [Str]) -> io.Folder {
  for file in files { Fs.write_file("top/{file}", []) }
  Fs.write_file("/proc/self/mountinfo", "7 1 0:50 / /srv rw - nfs4 server:/ rw\n")
  io.Folder.open_to_read("top")
}

fn listing(path: Str) -> Text {
  if Drive.open(path, Clock.now()) is :failed(reason) { fail reason }
  :ok(names) = Drive.list() else panic("a folder that opens can be listed")
  names.packed.utf8_lossy().replace("\0", " ")
}

test "names are sorted, and a link to a folder is only a name" {
  top = top_with(["b", "a/x", "c/d/y"])
  file_details.make_symlink("a", "top/link")
  with Drive = LinuxDrive(Top(top, "top")) {
    expect listing("c/d/") == "y "
    expect listing("") == "a/b c/link "
    expect listing("link/") fails :link
    expect listing("b/") fails :not_folder
    expect listing("gone/") fails :missing
  }
}

test "kinds are looked up if the listing doesn't give them" {
  top = top_with(["a/x", "b"])
  with Drive = LinuxDrive(Top(top, "top")) {
    unknown = ["b", "gone", "a", "b"].map(name => unix.Entry { name: name.bytes, kind: :unknown })
    FileInfo.read_names.answer_next(:ok(unknown))
    FileInfo.read_names.answer_next(:ok([]))
    expect listing("") == "a/b "
  }
}

test "a name whose kind can't be looked up is left out only if it has gone" {
  top = top_with(["there/x"])
  (name, reason) = (each("gone", "there"), each(FsError.other, :busy, :missing))
  with Drive = LinuxDrive(Top(top, "top")) {
    expect Drive.open("", Clock.now()) is :ok(_, _)
    Fs.list.answer_next(:ok([name]))
    FileInfo.read_names.answer_next(:ok([unix.Entry { name: name.bytes, kind: :unknown }]))
    FileInfo.read_names.answer_next(:ok([]))
    FileInfo.stat.answer_next(:failed(reason))
    reported: FsError = if reason is :missing { :other } else { reason }
    expect Drive.list() == if name == "gone" { :ok(Names {}) } else { :failed(reported) }
  }
}

test "a name that's left out isn't listed, whatever its kind" {
  top = top_with(["a/x", "a/file", "a/X", "a/xx", "file", "x/y"])
  file_details.make_symlink("a", "top/link")
  excluded = Frozen.of(Set.of(["x", "file", "link"].map(name => copy name.bytes)))
  with Drive = LinuxDrive(Top(top, "top"), excluded) {
    expect listing("") == "a/" and listing("a/") == "X xx "
  }
}

test "the kind of a name that's left out isn't looked up" {
  top = top_with([".snapshot/x", "b"])
  excluded = Frozen.of(Set.of([copy ".snapshot".bytes]))
  with Drive = LinuxDrive(Top(top, "top"), excluded) {
    unknown = [".snapshot", "b"].map(name => unix.Entry { name: name.bytes, kind: :unknown })
    FileInfo.read_names.answer_next(:ok(unknown))
    FileInfo.read_names.answer_next(:ok([]))
    expect Drive.open("", Clock.now()) is :ok(_, _)
    calls_before = FileInfo.stat.calls.size
    expect Drive.list() == :ok(Names { packed: "b\0".bytes })
    expect FileInfo.stat.calls.size == calls_before + 1
  }
}

test "a listing that fails partway isn't taken to be whole" {
  top = top_with(["a"])
  with Drive = LinuxDrive(Top(top, "top")) {
    FileInfo.read_names.answer_next(:ok([unix.Entry { name: "a".bytes, kind: :file }]))
    FileInfo.read_names.answer_next(:failed(:other))
    expect Drive.open("", Clock.now()) is :ok(_, _)
    expect Drive.list() == :failed(:other)
  }
}

test "wherever the kinds run out, the listing is whole" {
  names = ["a", "b", "odd\u{ff}", "z"]
  top = top_with(["a/x", "b", "odd\u{ff}/x", "z"])
  given = names[each(0..=4)..].map(name => unix.Entry { name: name.bytes, kind: :unknown })
  with Drive = LinuxDrive(Top(top, "top")) {
    if not given.is_empty() { FileInfo.read_names.answer_next(:ok(given)) }
    FileInfo.read_names.answer_next(:ok([]))
    expect listing("") == "a/b odd\u{ff}/z "
  }
}

test "a folder that may be read but not entered is listed" {
  top = top_with(["a/x", "a/y/z"])
  file_details.chmod("top/a", 0o444)
  with Drive = LinuxDrive(Top(top, "top")) { expect listing("a/") == "x y/" }
}

// Linux fails to list it with ENOENT, which `read_names` takes for the end of the listing.
test "a folder that's deleted once it's open isn't taken to be empty" {
  top = top_with(["a/x"])
  with Drive = LinuxDrive(Top(top, "top")) {
    expect Drive.open("a/", Clock.now()) is :ok(_, _)
    io.remove("top/a/x")
    is_deleted = each(true, false)
    if is_deleted { io.remove("top/a") }
    FileInfo.read_names.answer_next(:ok([]))
    expect Drive.list() == if is_deleted { :failed(:missing) } else { :ok(Names {}) }
  }
}

test "a mount is trusted only if the table has it, even if it's added during the scan" {
  top = top_with(["a/x"])
  with Drive = LinuxDrive(Top(top, "top")) {
    expect Drive.open("", Clock.now()) is :ok(_, :unreliable)

    Fs.write_file("/proc/self/mountinfo", "8 1 0:51 / /top/a rw - nfs4 server:/ rw\n")
    mounted = unix.Metadata { ..file_details.metadata_of(top), device: 51 }
    FileInfo.stat_of.answer_next(:ok(mounted))
    FileInfo.id_of.answer_next(:ok(unix.FileIdentity { mount: 8, created: none }))
    expect Drive.open("a/", Clock.now()) is :ok(_, :server)
  }
}

test "a path may be longer than the system takes in one call" {
  deep = "{"d".repeat(200)}/".repeat(45)
  top = top_with(["x"])
  io.Folder.open_to_edit("top").make_folders("{deep}last")
  with Drive = LinuxDrive(Top(top, "top")) { expect listing(deep) == "last/" }
}

test "a long path isn't confirmed in a later second than it last led to its folder" {
  deep = "{"d".repeat(200)}/".repeat(45)
  top = top_with(["x"])
  editable = io.Folder.open_to_edit("top")
  for path in ["a/{deep}one", "b/{deep}two"] { editable.make_folders(path) }
  with Drive = LinuxDrive(Top(top, "top")) {
    expect listing("b/{deep}") == "two/"
    expect listing("a/{deep}") == "one/"
    io.rename("top/a", "top/moved")
    _ = tasks.sleep(1s)
    expect listing("a/{deep}one/") fails :missing
  }
}

test "no path is confirmed while the top is away, though it comes back" {
  top = top_with(["a/x"])
  with Drive = LinuxDrive(Top(top, "top")) {
    expect listing("a/") == "x "
    io.rename("top", "away")
    _ = tasks.sleep(1s)
    expect Drive.open(each("", "a/"), Clock.now()) is :top_moved
    io.rename("away", "top")
    expect listing("a/") == "x "
  }
}

test "a folder has gone only if the drive says that there's none at its path" {
  top = top_with(["a/x", "file"])
  file_details.make_symlink("a", "top/link")
  with Drive = LinuxDrive(Top(top, "top")) {
    for path in ["gone/", "gone/below/", "file/", "link/"] { expect Drive.has_gone(path) }
    expect not Drive.has_gone("a/")
    Disk.open.answer_next(:failed(each(FsError.other, :busy, :denied, :too_many)))
    expect not Drive.has_gone("gone/")
  }
}

test "a long path is followed from the top to see whether it has gone" {
  deep = "{"d".repeat(200)}/".repeat(45)
  top = top_with(["x"])
  io.Folder.open_to_edit("top").make_folders("a/{deep}last")
  with Drive = LinuxDrive(Top(top, "top")) {
    expect listing("a/{deep}") == "last/" and not Drive.has_gone("a/{deep}")
    io.rename("top/a", "top/moved")
    expect Drive.has_gone("a/{deep}")
  }
}
