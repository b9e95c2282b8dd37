// Keeps an index in the file "index" that has nothing but a few pages of text, to test how it's
// written and read.
import io
import tasks
import ./appending { try_append }
import ./index { Index, Root, output_start }
import ./output { Outbox, Output }
import ./small_index { saved_index }
import ./tables { Reader, Table, TableWriter }
import ./writing { write_index }

// Saves a root whose folder pages are those of `last`, and then a chunk with `page`. Returns false
// if it was to be appended, and wasn't.
pub fn save_page(
  last: read Index?,
  page: [u8],
  appends: Bool = false,
  at: Path = "index",
) -> ignorable Bool {
  with Output = Outbox(output_start(last)) {
    var writer = TableWriter()
    writer.add(page)
    chunks = (last?.root.folder_pages.chunks else []) + writer.finish().chunks
    root = Root {
      top: "/top/".bytes,
      started_at: Clock.now(),
      skipped_count: 0,
      folder_pages: Table { chunks },
      segments: [],
    }

    held = Output.take_held()
    if appends and last is some(opened) { return try_append(at, root, opened, held) }

    write_index(at, root, last, held)
    true
  }
}

// The one record in each chunk is followed by a checksum and two offsets.
pub fn saved_pages(index: Index) -> List<Text> {
  var reader = Reader(index.file)
  index.root.chunks().map(chunk => reader.chunk(chunk)[..chunk.size - 20].utf8_lossy())
}

pub fn read_back() -> List<Text> { saved_pages(saved_index()) }

// It's large enough that an older root is only a small part of the file.
pub const large = "x".repeat(1000)

// Returns the bytes of a later index, whose page has this size.
pub fn twin(size: Int) -> List<u8> {
  _ = tasks.sleep(1s)
  save_page(none, "y".repeat(size), at: "twin")
  io.read("twin")
}
