import system { FakeDisk }
import tasks
import ./page_index { large, save_page, saved_pages, twin }
import ./small_index { saved_index }

with Fs, Disk, FileInfo, FileControl = FakeDisk.new()

test "an open index never gives the bytes of one that's written over it, wholly or in part" {
  save_page(none, large)
  first = saved_index()
  other = twin(large.size + each(-200, -1, 0, 1, 200))
  file = io.open_to_write("index")
  if each(false, true) { file.resize(0) }
  file.write_at(0, other[..each(500, other.size)])
  expect saved_pages(first) fails Unusable.damaged
}

test "an open index gives its own bytes if it's written over and put back during a read" {
  save_page(none, large)
  (first, contents) = (saved_index(), io.read("index"))
  _ = tasks.sleep(1s)
  io.open_to_write("index").write_at(0, contents)

  // This leaves the buffer with other bytes than the file has now.
  Disk.read_at.answer_next(:ok(first.root.chunks()[0].size))
  expect saved_pages(first) == [large]
}

test "an open index can still be read after a chmod, a rename or an append" {
  save_page(none, large)
  first = saved_index()
  _ = tasks.sleep(1s)
  match each(0..3) {
    0 => file_details.chmod("index", 0o640)
    1 => io.rename("index", "moved")
    else => expect save_page(first, "two", appends: true)
  }

  expect saved_pages(first) == [large]
}
