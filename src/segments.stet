// A segment holds the listings of some folders, and a dictionary of their names. It doesn't say
// where the folders are, so it stays good when they move, and is never changed once it's written.
// Its names are numbered from 0, one listing after another.
import system { FileTime }
import ./dictionary { Dictionary, DictionaryWriter }
import ./fields { put_bytes, put_size, read_bytes, read_size }
import ./matching { KeyMaker, current_folding }
import ./names { Entry, Names, size_of_entries }
import ./reuse { Basis, Stamp }
import ./tables { Reader, Table, TableWriter }
import ./unusable { Unusable }

const names_per_page = 32
const listings_record_size = 32 * 1024

// `listings` has all that a refresh needs, so that it doesn't have to read `names`.
pub data Segment {
  name_count: Size,
  listing_count: Size,
  names: Table,
  listings: Table,
  dictionary: Dictionary,
  folding: u32? = none,  // that of the dictionary's words, which older versions didn't record
}

// If so, its listings are still good, but its dictionary isn't.
pub fn Segment.needs_refolding(self) -> Bool { @folding != current_folding }

pub type SegmentWriter {
  pub readonly name_count: Size = 0,
  pub readonly listing_count: Size = 0,
  names: TableWriter = TableWriter(),
  listings: TableWriter = TableWriter(),
  dictionary: DictionaryWriter,
  keys: KeyMaker = KeyMaker(),
  page: List<u8> = [],
  listings_record: List<u8> = [],
  key: List<u8> = [],
  subfolders: List<u8> = [],
}

pub fn SegmentWriter.new() -> SegmentWriter { SegmentWriter { dictionary: DictionaryWriter() } }

// `packed` is as in Names.
pub fn SegmentWriter.add(edit self, basis: Basis, packed: [u8]) {
  first_name = @name_count
  @subfolders.clear()
  var rest = packed
  while size_of_entries(rest, 1) is some(size) {
    if rest[size - 1] == '/' { @subfolders.extend(rest[..size]) }
    @keys.make(rest[..size - 1], edit @key)
    @dictionary.add(@name_count, @key)
    @page.extend(rest[..size])
    @name_count += 1
    if @name_count % names_per_page == 0 { flush(edit @page, edit @names) }
    rest = rest[size..]
  }

  put_basis(edit @listings_record, basis)
  put_size(edit @listings_record, @name_count - first_name)
  put_bytes(edit @listings_record, @subfolders)
  @listing_count += 1
  if @listings_record.size >= listings_record_size { flush(edit @listings_record, edit @listings) }
}

pub fn SegmentWriter.word_count(self) -> Size { @dictionary.word_count() }

fn flush(edit record: List<u8>, edit table: TableWriter) {
  if not record.is_empty() { table.add(record) }
  record.clear()
}

pub fn SegmentWriter.finish(take self) -> Segment {
  flush(edit @page, edit @names)
  flush(edit @listings_record, edit @listings)
  Segment {
    name_count: @name_count,
    listing_count: @listing_count,
    names: (take @names).finish(),
    listings: (take @listings).finish(),
    dictionary: (take @dictionary).finish(),
    folding: current_folding,
  }
}

const basis_size = 56

fn put_basis(edit record: List<u8>, basis: Basis) {
  Stamp { device, inode, modified, changed } = basis.stamp
  for number in [device, inode, modified.seconds, changed.seconds] { record.put_le_i64(number) }
  for time in [modified, changed] { record.put_le32(u32(time.subsecond_nanos)) }
  for moment in [basis.stamped_by, basis.listed_at] { record.put_le_i64(moment.micros()) }
}

fn read_basis(record: [u8], at: Int) -> Basis? {
  row = try record.slice(at, at + basis_size)
  modified = FileTime { seconds: try row.le_i64(16), subsecond_nanos: row.load_le32(32) }
  changed = FileTime { seconds: try row.le_i64(24), subsecond_nanos: row.load_le32(36) }
  Basis {
    stamp: Stamp { device: try row.le_i64(0), inode: try row.le_i64(8), modified, changed },
    stamped_by: try Moment.checked_from_micros(try row.le_i64(40)),
    listed_at: try Moment.checked_from_micros(try row.le_i64(48)),
  }
}

// Passes on each listing's basis, its count of names, and its subfolders, packed as in Names.
pub fn Segment.each_listing(self, edit reader: Reader, handle: fn(Basis, Size, [u8])) {
  var name_count = 0, listing_count = 0
  reader.each_of_all(@listings, (_, record) => {
    var at = 0
    while at < record.size {
      basis = read_basis(record, at) else fail Unusable.damaged
      at += basis_size
      count = read_size(record, edit at)
      name_count += count
      listing_count += 1
      if name_count > @name_count or listing_count > @listing_count { fail Unusable.damaged }
      handle(basis, count, read_bytes(record, edit at))
    }
  })

  if name_count != @name_count or listing_count != @listing_count { fail Unusable.damaged }
}

// Returns `count` names, from the one that's numbered `first`.
pub fn Segment.names_from(self, edit reader: Reader, first: Size, count: Size) -> Names {
  first_page = first / names_per_page
  page_count = (first + count).ceil_div(names_per_page) - first_page
  var packed = List<u8>()
  reader.each(@names, List.filled_by(page_count, at => Size(first_page + at)), (_, page) => {
    packed.extend(page)
  })

  start = size_of_entries(packed, first % names_per_page) else fail Unusable.damaged
  packed.remove_range(0, start)
  packed.truncate(size_of_entries(packed, count) else fail Unusable.damaged)
  Names { packed }
}

// Passes on the names with these numbers, which have to rise, each with its position in `numbers`.
pub simd fn Segment.each_name(self, edit reader: Reader, numbers: [Size], handle: fn(Size, Entry)) {
  var pages = numbers.map(number => Size(number / names_per_page)), done: Size = 0
  pages.dedup()
  reader.each(@names, pages, (page_number, page) => {
    var rest = page, next = page_number * names_per_page
    while done < numbers.size and numbers[done] / names_per_page == page_number {
      rest = rest[size_of_entries(rest, numbers[done] - next) else fail Unusable.damaged..]
      size = size_of_entries(rest, 1) else fail Unusable.damaged
      handle(done, Entry { name: rest[..size - 1], is_folder: rest[size - 1] == '/' })
      next = numbers[done]
      done += 1
    }
  })
}
