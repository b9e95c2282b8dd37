import io
import system { FakeDisk }
import tasks
import ./drive { Drive }
import ./fake_drive { FakeDrive }
import ./segments { Segment }
import ./small_index { refresh_index, saved_index }
import ./v1/plain_save
import ./v1/plain_scan

with Fs, Disk, FileInfo, FileControl = FakeDisk.new(), Drive = FakeDrive()

fn Scan.counts(self) -> (Int, Int, Int) { (@name_count, @folder_count, @reused_count) }

// Makes these paths, and indexes them once their tick is over.
fn settled_index(paths: [Str]) -> Scan {
  Drive.add(paths)
  _ = tasks.sleep(1m)
  refresh_index()
}

fn segments_of(root: Root) -> List<Segment> { root.segments.map(owned => owned.segment) }

test "a refresh of a still tree keeps its segments" {
  expect settled_index(["a/", "a/b/", "a/b/x", "a/y", "c/", "z"]).counts() == (6, 4, 0)
  before = segments_of(saved_index().root)
  scan = refresh_index()
  expect scan.counts() == (6, 4, 4)

  // A segment says where its chunks are, and a scan puts any new ones past the old file's end.
  expect segments_of(scan.root) == before and not before.is_empty()
  expect segments_of(saved_index().root).map(segment => segment.listings.chunks[0].checksum)
    == before.map(segment => segment.listings.chunks[0].checksum)
}

test "a refreshed index shares a listing with the old one, and a new index doesn't" {
  _ = settled_index(["a/", "a/x", "b/"])
  first = LastScan.load("index")
  Drive.add(["b/y"])
  _ = settled_index([])
  expect LastScan.load("index").shares_listing_with(first)
  io.remove("index")
  _ = settled_index([])
  expect not LastScan.load("index").shares_listing_with(first)
}

test "an index in the first layout has left nothing out" {
  Drive.add(["a/", "a/x"])
  plain_save.save("index", "/", plain_scan.scan())
  last = LastScan.load("index")
  expect last.index is none and last.has_names_of("/")
  expect last.leaves_out(Set()) and not last.leaves_out(Set.of([copy "x".bytes]))
}

test "a listing that has gone isn't reused" {
  _ = settled_index(["a/", "a/x", "b/", "y", "z"])
  Drive.toggle_access("a/")
  expect refresh_index().counts() == (4, 2, 2)
  Drive.toggle_access("a/")
  expect refresh_index().counts() == (5, 3, 2)
}

test "the segments that refreshes add are merged" {
  _ = settled_index([])
  for number in 0..16 {
    Drive.add(["{number}/", "{number}/x"])
    _ = tasks.sleep(1m)
    expect refresh_index(sizes: Sizes {}).name_count == 2 * (number + 1)
    expect saved_index().root.segments.size <= 4
  }
}

test "a folder that becomes private leaves none of its names in the file" {
  Drive.add(["a/", "a/secret"])
  for number in 0..20 { Drive.add(["{number}"]) }
  _ = tasks.sleep(1m)
  _ = refresh_index(sizes: Sizes {})
  expect io.read("index").contains("secret")
  Drive.toggle_access("a/")
  _ = refresh_index(sizes: Sizes {})
  expect not io.read("index").contains("secret")
}

test "a folder's names leave the file even if another stops being private at the same time" {
  Drive.add(["a/", "a/secret", "b/"])
  for number in 0..20 { Drive.add(["{number}"]) }
  Drive.toggle_access("b/")
  _ = tasks.sleep(1m)
  _ = refresh_index(sizes: Sizes {})
  expect io.read("index").contains("secret")
  for path in ["a/", "b/"] { Drive.toggle_access(path) }
  _ = refresh_index(sizes: Sizes {})
  expect not io.read("index").contains("secret")

  // That's slow, so it isn't done again while the folder stays private.
  expect not refresh_index(sizes: Sizes {}).purges
}

test "skipped folders are in order of depth, and then of path" {
  denied: List<Str> = ["z/", "a/b/", "a b/a/"]
  Drive.add(["a/", "a b/"])
  Drive.add(denied)
  for path in denied { Drive.toggle_access(path) }
  expect refresh_index().skipped.map(unread => unread.path) == denied.map(path => copy path.bytes)
}

test "a scan fails as its first failing leg does" {
  Drive.list.answer_next(:failed(:other))
  expect refresh_index() fails Stop.top_unread(:failed(:other))
}
