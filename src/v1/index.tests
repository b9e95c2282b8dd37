import io
import system { FakeDisk }
import ../drive { Drive }
import ../fake_drive { FakeDrive }
import ./plain_save { save, save_records }
import ./plain_scan
import ../unusable

with Fs, Disk, FileInfo, FileControl = FakeDisk.new(), Drive = FakeDrive()

fn saved_v1_index() -> Index { Index(IndexFile(io.open("index"))) }

test "a scan is read back as it was saved, wherever its pages end" {
  Drive.add(["a/", "a/empty/", "a/x", "a/y", "a/z", "b/", "b/c/", "b/c/x", "locked/", "x"])
  Drive.toggle_access("locked/")
  scan = plain_scan.scan()
  save("index", "/top/", scan, page_size: each(1..=12))

  index = saved_v1_index()
  expect index.folders() == scan.folders
  expect index.summary.top == "/top/".bytes and index.summary.skipped_count == 1
}

test "an empty tree can be saved" {
  scan = plain_scan.scan()
  save("index", "/", scan)
  expect saved_v1_index().folders() == scan.folders
}

test "records that aren't an index's are damaged" (contents: List<List<u8>>) {
  save_records("index", add => for record in contents { add(record) })
  expect saved_v1_index() fails unusable.Unusable.damaged
}

test "a folder that's its own parent is damaged" {
  var scan = plain_scan.scan()
  scan.folders[0].parent = 0
  save("index", "/", scan)
  expect saved_v1_index().folders() fails unusable.Unusable.damaged
}
