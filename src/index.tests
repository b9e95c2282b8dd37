import system { FakeDisk }
import tasks
import ./output { Outbox, Output }
import ./tables { TableWriter }

with Fs, Disk, FileInfo, FileControl = FakeDisk.new()

fn open_index() -> Index { Index(IndexFile(io.open("index"))) }

// Saves a root whose folder pages are those of `last`, and then a chunk with `page`. Returns false
// if it was to be appended, and wasn't.
fn save_page(
  last: read Index?,
  page: [u8],
  appends: Bool = false,
  at: Path = "index",
) -> ignorable Bool {
  with Output = Outbox(output_start(last)) {
    var writer = TableWriter()
    writer.add(page)
    chunks = (last?.root.folder_pages.chunks else []) + writer.finish().chunks
    root = Root {
      top: "/top/".bytes,
      started_at: Clock.now(),
      skipped_count: 0,
      folder_pages: Table { chunks },
      segments: [],
    }

    held = Output.take_held()
    if appends and last is some(opened) { return try_append(at, root, opened, held) }

    save(at, root, last, held, () => {})
    true
  }
}

// The one record in each chunk is followed by a checksum and two offsets.
fn saved_pages(index: Index) -> List<Text> {
  var reader = Reader(index.file)
  index.root.chunks().map(chunk => reader.chunk(chunk)[..chunk.size - 20].utf8_lossy())
}

fn read_back() -> List<Text> { saved_pages(open_index()) }

test "a save has the chunks that it keeps and the new ones, and an open index stays as it was" {
  save_page(none, "one")
  first = open_index()
  save_page(first, "two")
  expect read_back() == ["one", "two"]
  expect saved_pages(first) == ["one"]
}

test "any flipped bit is noticed, or made up for by the other header" {
  save_page(none, "one")
  whole = io.read("index")
  for at in 0..whole.size {
    for bit in 0..8 {
      var changed = copy whole
      changed[at] ^= 1 << bit
      Fs.write_file("index", changed)
      if header_at <= at < chunks_start {
        expect read_back() == ["one"]
        continue
      }

      expected = if at < signature.size { Unusable.not_an_index } else { :damaged }
      expect read_back() fails Unusable(reason) and reason == expected
    }
  }
}

test "a file that's cut short is noticed" {
  save_page(none, "one")
  whole = io.read("index")
  Fs.write_file("index", whole[..each(signature.size..whole.size)])
  expect open_index() fails Unusable.damaged
}

test "a root whose chunks can't be in the file is damaged" {
  save_page(none, "one")
  var root = copy open_index().root
  (size, count) = each((1 << 40, 1), (12, 1 << 40))
  root.folder_pages.chunks = [Chunk { at: 0, size, count, checksum: 0 }]
  file_changes.save_by_writer("index", (edit out) => {
    begin(edit out)
    finish(edit out, root, () => {})
  })

  expect open_index() fails Unusable.damaged
}

// It's large enough that an older root is only a small part of the file.
const large = "x".repeat(1000)

test "an append leaves what was there, and an open index stays as it was" {
  save_page(none, large)
  (first, before) = (open_index(), io.read("index"))
  expect save_page(first, "two", appends: true)
  expect read_back() == [large, "two"] and saved_pages(first) == [large]
  expect io.read("index")[chunks_start..].starts_with(before[chunks_start..])
}

// Returns the bytes of a later index, whose page has this size.
fn twin(size: Int) -> List<u8> {
  _ = tasks.sleep(1s)
  save_page(none, "y".repeat(size), at: "twin")
  io.read("twin")
}

test "an open index never gives the bytes of one that's written over it, wholly or in part" {
  save_page(none, large)
  first = open_index()
  other = twin(large.size + each(-200, -1, 0, 1, 200))
  file = io.open_to_write("index")
  if each(false, true) { file.resize(0) }
  file.write_at(0, other[..each(500, other.size)])
  expect saved_pages(first) fails Unusable.damaged
}

test "an open index gives its own bytes if it's written over and put back during a read" {
  save_page(none, large)
  (first, contents) = (open_index(), io.read("index"))
  _ = tasks.sleep(1s)
  io.open_to_write("index").write_at(0, contents)

  // This leaves the buffer with other bytes than the file has now.
  Disk.read_at.answer_next(:ok(first.root.chunks()[0].size))
  expect saved_pages(first) == [large]
}

test "an open index can still be read after a chmod, a rename or an append" {
  save_page(none, large)
  first = open_index()
  _ = tasks.sleep(1s)
  match each(0..3) {
    0 => file_details.chmod("index", 0o640)
    1 => io.rename("index", "moved")
    else => expect save_page(first, "two", appends: true)
  }

  expect saved_pages(first) == [large]
}

type Doubt = replaced | appended | linked | locked | torn_header | torn_end | copied_over

test "nothing is appended to a file that there's any doubt about" {
  save_page(none, large)
  var last = open_index(), contents = io.read("index")
  other = io.open_to_write("index")
  match each(Doubt.all) {
    :replaced => save_page(none, large)
    :appended => expect save_page(last, "other", appends: true)
    :linked => file_details.make_hard_link("index", "backup")
    :locked => other.lock()
    :torn_header => other.write_at(header_at, [~contents[header_at]])
    :torn_end => {
      other.add("torn")
      last = open_index()
    }
    :copied_over => other.write_at(0, twin(large.size))
  }

  contents = io.read("index")
  expect not save_page(last, "two", appends: true)
  expect io.read("index") == contents
}

test "nothing is appended to a file that would be mostly waste" {
  save_page(none, "one")
  expect not save_page(open_index(), "two", appends: true)
}
