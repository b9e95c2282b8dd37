import system { FakeDisk }
import ./output { Outbox, Output }
import ./tables { TableWriter }

with Fs, Disk, FileInfo, FileControl = FakeDisk.new()

fn open_index() -> Index {
  file = io.open("index")
  root = read_root(file) else fail Unusable.not_an_index
  Index(file, root)
}

// Saves a root whose folder pages are those of `last`, and then a chunk with `page`.
fn save_page(last: read Index?, page: [u8]) {
  with Output = Outbox(output_start(last)) {
    var writer = TableWriter()
    writer.add(page)
    chunks = (last?.root.folder_pages.chunks else []) + writer.finish().chunks
    root = Root {
      top: "/top/".bytes,
      started_at: Moment.epoch(),
      skipped_count: 0,
      folder_pages: Table { chunks },
      segments: [],
    }

    save("index", root, last, Output.take_held())
  }
}

// The one record in each chunk is followed by a checksum and two offsets.
fn saved_pages(index: Index) -> List<Text> {
  var reader = Reader(index.file)
  index.root.chunks().map(chunk => reader.chunk(chunk)[..chunk.size - 20].utf8_lossy())
}

fn read_back() -> List<Text> { saved_pages(open_index()) }

test "a save has the chunks that it keeps and the new ones, and an open index stays as it was" {
  save_page(none, "one")
  first = open_index()
  save_page(first, "two")
  expect read_back() == ["one", "two"]
  expect saved_pages(first) == ["one"]
}

test "any flipped bit is noticed" {
  save_page(none, "one")
  whole = io.read("index")
  for at in 0..whole.size {
    for bit in 0..8 {
      var changed = copy whole
      changed[at] ^= 1 << bit
      Fs.write_file("index", changed)
      expected = if at < signature.size { Unusable.not_an_index } else { :damaged }
      expect read_back() fails Unusable(reason) and reason == expected
    }
  }
}

test "a file that's cut short is noticed" {
  save_page(none, "one")
  whole = io.read("index")
  Fs.write_file("index", whole[..each(signature.size..whole.size)])
  expect open_index() fails Unusable.damaged
}

test "a root whose chunks can't be in the file is damaged" {
  save_page(none, "one")
  var root = copy open_index().root
  (size, count) = each((1 << 40, 1), (12, 1 << 40))
  root.folder_pages.chunks = [Chunk { at: 0, size, count, checksum: 0 }]
  file_changes.save_by_writer("index", (edit out) => {
    begin(edit out)
    finish(edit out, root)
  })

  expect open_index() fails Unusable.damaged
}
