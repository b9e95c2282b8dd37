import file_changes
import io
import system { FakeDisk }
import ./headers { header_at, signature }
import ./page_index { read_back, save_page, saved_pages }
import ./small_index { saved_index }
import ./writing

with Fs, Disk, FileInfo, FileControl = FakeDisk.new()

test "a save has the chunks that it keeps and the new ones, and an open index stays as it was" {
  save_page(none, "one")
  first = saved_index()
  save_page(first, "two")
  expect read_back() == ["one", "two"]
  expect saved_pages(first) == ["one"]
}

test "any flipped bit is noticed, or made up for by the other header" {
  save_page(none, "one")
  whole = io.read("index")
  for at in 0..whole.size {
    for bit in 0..8 {
      var changed = copy whole
      changed[at] ^= 1 << bit
      Fs.write_file("index", changed)
      if header_at <= at < chunks_start {
        expect read_back() == ["one"]
        continue
      }

      expected = if at < signature.size { Unusable.not_an_index } else { :damaged }
      expect read_back() fails Unusable(reason) and reason == expected
    }
  }
}

test "a file that's cut short is noticed" {
  save_page(none, "one")
  whole = io.read("index")
  Fs.write_file("index", whole[..each(signature.size..whole.size)])
  expect saved_index() fails Unusable.damaged
}

test "a root whose chunks can't be in the file is damaged" {
  save_page(none, "one")
  var root = copy saved_index().root
  (size, count) = each((1 << 40, 1), (12, 1 << 40))
  root.folder_pages.chunks = [Chunk { at: 0, size, count, checksum: 0 }]
  file_changes.save_by_writer("index", (edit out) => {
    writing.begin(edit out)
    writing.finish(edit out, root)
  })

  expect saved_index() fails Unusable.damaged
}
