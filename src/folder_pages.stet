// A folder page says where the folders of one leg of a scan are, and when each was confirmed. It
// has the path that the leg started from, and then for each folder:
// - how much of the last path to keep, and the name to add to that
// - the microseconds since the last folder's time
import leb128
import ./fields { put_bytes, put_size, read_bytes, read_size }
import ./scanning { Folder }
import ./unusable { Unusable }

pub fn page_of(start: [u8], folders: [Folder]) -> List<u8> {
  var page = List<u8>(), last_micros = 0
  put_bytes(edit page, start)
  for folder in folders {
    put_size(edit page, folder.name_start)
    put_bytes(edit page, folder.name)
    leb128.put_zigzag(edit page, folder.confirmed_at.micros() - last_micros)
    last_micros = folder.confirmed_at.micros()
  }

  page
}

// Reads a page's folders in order. `path` is below the top, such as a/b/, and the folder's own name
// begins at `name_start`.
pub type PageCursor {
  page: [u8],
  at: Int,
  read_count: Size = 0,
  pub readonly path: List<u8>,
  pub readonly name_start: Size = 0,
  pub readonly confirmed_at: Moment = Moment.epoch(),
}

pub fn PageCursor.new(page: [u8]) -> PageCursor {
  var at = 0
  path = copy read_bytes(page, edit at)
  PageCursor { page, at, path }
}

// Moves on to the folder with this position in the page.
pub fn PageCursor.move_to(edit self, position: Size) {
  require position + 1 >= @read_count

  while @read_count <= position {
    @path.truncate(read_size(@page, edit @at))
    @name_start = @path.size
    @path.extend(read_bytes(@page, edit @at))
    step = leb128.from_zigzag(leb128.read(@page, edit @at) else fail Unusable.damaged)
    micros = @confirmed_at.micros().checked_add(step) else fail Unusable.damaged
    @confirmed_at = Moment.checked_from_micros(micros) else fail Unusable.damaged
    @read_count += 1
  }
}

// Moves on to the next folder, and returns false if there's none.
pub fn PageCursor.move_on(edit self) -> Bool {
  if @at == @page.size { return false }

  @move_to(@read_count)
  true
}

test "each folder's path and time are read back" (times: [Moment; 4]) {
  rows = [("a/b/", 2), ("a/b/c/", 4), ("a/b/c/d/", 6), ("a/e/", 2)]
  page = page_of("a/", List.filled_by(4, at => {
    (path, name_start) = rows[at]
    name = path.bytes[name_start..]
    Folder { depth: 0, name_start, name, contents: :reused(0), confirmed_at: times[at] }
  }))

  var cursor = PageCursor(page)
  for position in [1, 1, 3] {
    cursor.move_to(position)
    expect cursor.path == rows[position].0.bytes and cursor.confirmed_at == times[position]
  }

  expect cursor.name_start == 2 and not cursor.move_on()
  expect cursor.move_to(4) fails Unusable.damaged
}
