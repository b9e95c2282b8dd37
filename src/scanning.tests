import tasks
import ./fake_drive { Call, FakeDrive, Fate, Mishap }
import ./reuse { Timekeeper }

with Drive = FakeDrive()

data Scanned { path: List<u8>, depth: Size, names: Names, basis: Basis, confirmed_at: Moment }
data Scan { folders: List<Scanned> = [], skipped: List<Unread> = [], reused: Int = 0 }

// Walks the whole tree, one leg after another, and puts the folders in order of depth.
fn scan(last: [Scanned], keeps_going: Bool = false, leg_size: Int = 2) -> Scan {
  var previous = Previous(last.size), found = Scan {}, jobs: List<Job> = [Job {}]
  for folder in last {
    previous.add(folder.basis, folder.names.count(), folder.names.packed_subfolders())
  }

  previous.offer_all(List.filled(last.size, false), (_, number) => last[number].names)
  while jobs.pop() is some(job) {
    leg = walk(job, previous, keeps_going, leg_size)
    var path = copy job.path
    for folder in leg.folders {
      Folder { depth, name_start, name, contents, confirmed_at, .. } = folder
      path = concat([path[..name_start], name])
      found.reused += Int(contents is :reused(_))
      found.folders.push(match contents {
        :listed(basis, names) => Scanned { path, depth, names, basis, confirmed_at }
        :reused(number) => Scanned { ..last[number], path, depth, confirmed_at }
      })
    }

    found.skipped.extend(leg.skipped)
    jobs.append(leg.rest.reversed())
  }

  found.folders.sort_by(folder => folder.depth)
  found
}

fn Scan.paths(self) -> List<Text> {
  var paths = List<Text>()
  for folder in @folders {
    for entry in folder.names.entries() {
      ending = if entry.is_folder { "/" } else { "" }
      paths.push(concat([folder.path, entry.name, ending]).utf8_lossy())
    }
  }

  paths
}

test "a scan finds every name, nearest the top first" {
  Drive.add(["z", "b/", "b/y", "a/", "a/c/", "a/c/x", "a/w"])
  expect scan([], leg_size: each(1..=5)).paths() == ["a/", "b/", "z", "a/c/", "a/w", "b/y", "a/c/x"]
}

test "a folder's many subfolders are shared out, and keep their order" {
  subfolders = List.filled_by(20, number => "{number.zero_pad(2)}/")
  for subfolder in subfolders { Drive.add([subfolder]) }
  expect walk(Job {}, Previous(0), keeps_going: false, max_folders: 3).rest.size == 2
  expect scan([], leg_size: each(1..=4)).folders[1..].map(it => it.path.utf8_lossy()) == subfolders
}

test "folders with long paths keep their order, though their jobs are joined" (
  branches: [(u8, u8); 12],
  leg_size: u8,
) {
  var path = ""
  for (before, after) in branches {
    for number in 0..before % 3 { Drive.add(["{path}a{number}/", "{path}a{number}/x"]) }
    for number in 0..after % 6 { Drive.add(["{path}z{number}/", "{path}z{number}/x"]) }
    path.add("{"m".repeat(250)}/")
    Drive.add([path])
  }

  found = scan([], leg_size: 1 + leg_size % 12).paths()
  expect found == scan([], leg_size: 999).paths() and found.sorted() == Drive.visible_paths()
}

test "a leg ends early after a large listing" {
  Drive.add(["a/", "b/", "c/"])
  Drive.list.answer_next(:ok(Names { packed: concat(["a/b/c/", "x\0".repeat(max_listed_size)]) }))
  leg = walk(Job {}, Previous(0), keeps_going: false, max_folders: 9)
  expect leg.folders.size == 1
  expect leg.rest.map(job => job.backlogs.map(it => it.subfolders.utf8_lossy()))
    == [["a/b/"], ["c/"]]
}

test "a folder that can't be opened is reported, and the scan goes on" {
  Drive.add(["a/", "a/x", "b/", "b/y"])
  Drive.toggle_access("a/")
  found = scan([])
  expect found.paths() == ["a/", "b/", "b/y"]
  expect found.skipped == [Unread { path: "a/".bytes, obstacle: :failed(:denied) }]
}

test "a scan fails if the top can't be listed" {
  Drive.list.answer_next(:failed(:denied))
  expect scan([]) fails Stop.top_unread(:failed(:denied))
}

test "a scan stops as soon as the top has moved, even if it's told to keep going" {
  Drive.add(["a/", "b/"])
  leg = walk(Job {}, Previous(0), keeps_going: true, max_folders: 1)
  Drive.open.answer_next(:top_moved)
  expect walk(
    each(Job {}, leg.rest[0]),
    Previous(0),
    keeps_going: true,
    max_folders: 9,
  ) fails Stop.top_moved
}

test "a folder that goes away during the scan is skipped" {
  Drive.add(["b/", "b/x"])
  Drive.list.answer_next(:ok(Names { packed: "a/b/".bytes }))
  found = scan([])
  expect found.paths() == ["a/", "b/", "b/x"]
  expect found.skipped == [Unread { path: "a/".bytes, obstacle: :failed(:missing) }]
}

// NFS fails with ESTALE, which the runtime doesn't tell from a failing disk.
test "a folder that's deleted while it's listed is skipped" {
  Drive.add(["gone/", "gone/x", "kept/", "kept/y"])
  Drive.mishap = Mishap { path: "gone/", call: :list, reason: :other, fate: :removed }
  found = scan([])
  expect found.paths() == ["gone/", "kept/", "kept/y"]
  expect found.skipped == [Unread { path: "gone/".bytes, obstacle: :failed(:missing) }]
}

test "whatever the error, a folder is skipped if the drive then says that it has gone" {
  Drive.add(["a/", "a/x", "b/", "b/c/", "b/c/y"])
  (call, reason, fate) = (each(Call.all), each(FsError.all), each(Fate.all))
  (keeps_going, leg_size) = (each(false, true), each(1, 9))
  Drive.mishap = Mishap { path: "b/c/", call, reason, fate }
  is_about_the_folder = reason is :denied | :missing | :not_folder | :link
  if fate.is_known_gone or is_about_the_folder or keeps_going {
    found = scan([], keeps_going, leg_size)
    expect found.paths() == ["a/", "b/", "a/x", "b/c/"]
    reported: FsError = if fate.is_known_gone and not is_about_the_folder {
      :missing
    } else {
      reason
    }

    expect found.skipped == [Unread { path: "b/c/".bytes, obstacle: :failed(reported) }]
  } else {
    expect scan([], keeps_going, leg_size) fails Stop.drive_failed(unread)
      and unread == Unread { path: "b/c/".bytes, obstacle: :failed(reason) }
  }
}

test "a failing drive stops the scan, unless it's told to keep going" {
  Drive.add(["a/", "a/x", "b/", "b/y"])
  reason = each(FsError.other, :busy, :too_many)
  unread = Unread { path: "a/".bytes, obstacle: :failed(reason) }
  for keeps_going in [false, true] {
    Drive.list.answer_next(:ok(Names { packed: "a/b/".bytes }))
    Drive.list.answer_next(:failed(reason))
    if keeps_going {
      found = scan([], keeps_going)
      expect found.paths() == ["a/", "b/", "b/y"] and found.skipped == [unread]
    } else {
      expect scan([], keeps_going) fails Stop.drive_failed(failure) and failure == unread
    }
  }
}

test "a folder that's inside itself isn't entered again" {
  Drive.add(["a/"])
  Drive.mount("", at: "a/again/")
  found = scan([])
  expect found.paths() == ["a/", "a/again/"]
  expect found.skipped == [Unread { path: "a/again/".bytes, obstacle: :contains_itself }]
}

fn wait(time: Duration) { _ = tasks.sleep(time) }

// Makes these paths, and scans them once their tick is over.
fn settled_scan(paths: [Str]) -> Scan {
  Drive.add(paths)
  wait(1m)
  found = scan([])
  Drive.listed = []
  found
}

test "a still tree isn't listed again, but is confirmed again" {
  before = settled_scan(["a/", "a/b/", "a/b/x"])
  wait(1h)
  start = Clock.now()
  after = scan(before.folders)
  expect Drive.listed == [] and after.reused == 3
  expect after.paths() == before.paths()
  expect after.folders.all(folder => start <= folder.confirmed_at <= Clock.now())
}

test "a folder is confirmed as of when the drive was asked, and not when it answered" {
  before = settled_scan([])
  Drive.delay_ms = 10_000
  start = Clock.now()
  after = scan(before.folders)
  expect Clock.now() - start >= 10s
  expect after.folders[0].confirmed_at - start < 1s
}

test "a change is found below unchanged parents" {
  before = settled_scan(["a/", "a/b/", "a/b/x"])
  Drive.add(["a/b/y"])
  expect scan(before.folders).paths() == ["a/", "a/b/", "a/b/x", "a/b/y"]
  expect Drive.listed == ["a/b/"]
}

test "the listings inside a renamed branch are reused" {
  before = settled_scan(["a/", "a/b/", "a/b/c/", "a/b/c/x", "d/"])
  Drive.rename("a/", "d/e/")
  expect scan(before.folders).paths() == ["d/", "d/e/", "d/e/b/", "d/e/b/c/", "d/e/b/c/x"]
  expect Drive.listed == ["", "d/", "d/e/"]
}

test "a change in the same tick as the listing is found, however long after" {
  Drive.add(["x"])
  before = scan([])
  Drive.add(["y"])
  wait(24h)
  after = scan(before.folders)
  expect after.folders[0].basis.stamp == before.folders[0].basis.stamp
  expect after.paths() == ["x", "y"]
}

test "a new folder with an old one's inode number doesn't get its names" {
  before = settled_scan(["a/", "a/x"])
  Drive.remove("a/")
  Drive.add(["a/"])
  after = scan(before.folders)
  expect after.folders[1].basis.stamp.inode == before.folders[1].basis.stamp.inode
  expect after.paths() == ["a/"]
}

test "two folders that a drive gave the same stamp are both listed again" {
  var before = settled_scan(["a/", "a/x", "b/", "b/y"])
  (twin, other) = each((1, 2), (2, 1))
  before.folders[twin].basis = before.folders[other].basis
  expect scan(before.folders).paths() == ["a/", "b/", "a/x", "b/y"]
  expect Drive.listed == ["a/", "b/"]
}

table Place | path: Str {
  a         | "a/"
  b         | "b/"
  a_a       | "a/a/"
  a_b       | "a/b/"
  b_a       | "b/a/"
  a_a_a     | "a/a/a/"
  file      | "x"
  a_file    | "a/x"
  a_a_file  | "a/a/x"
}

table Pause | time: Duration {
  instant   | 0s
  brief     | 700ms
  long      | 4s
}

type Change = add(Place) | remove(Place) | rename(Place, Place) | toggle_access(Place) | nothing

table Setup   | timekeeper: Timekeeper | skew: Duration {
  local       | :this_machine          | 0s
  slow_server | :server                | -1h
  fast_server | :server                | 1h
}

test "after any changes, a refresh finds what's there, as a new scan does" (
  setup: Setup,
  steps: List<(Change, Pause, Bool)>,
) with Drive = FakeDrive(setup.timekeeper, setup.skew) {
  var latest = settled_scan(["a/", "a/a/", "a/a/x", "b/"])
  for (change, pause, refreshes) in steps {
    match change {
      :add(place) => Drive.add([place.path])
      :remove(place) => Drive.remove(place.path)
      :rename(from, to) => Drive.rename(from.path, to.path)
      :toggle_access(place) => Drive.toggle_access(place.path)
      :nothing => {}
    }

    wait(pause.time)
    if not refreshes { continue }

    latest = scan(latest.folders)
    fresh = scan([])
    expect latest.paths().sorted() == Drive.visible_paths()
    expect latest.paths() == fresh.paths() and latest.skipped == fresh.skipped
  }
}
