// A segment holds the listings of some folders, and a dictionary of their names. It doesn't say
// where the folders are, so it stays good when they move, and is never changed once it's written.
// Its names are numbered from 0, one listing after another.
import system { FileTime }
import ./dictionary { Dictionary, DictionaryWriter }
import ./fields { put_bytes, put_size, read_bytes, read_size }
import ./matching { KeyMaker, current_folding }
import ./names {
  Entry, Names, entries_in, entries_join, is_whole, size_of_entries, split_entries, subfolders_in,
}
import ./reuse { Basis, Stamp }
import ./tables { Reader, Saved, Table, TableWriter }
import ./unusable { Unusable }

const names_per_page = 32
const listings_record_size = 32 * 1024

// `listings` has all that a refresh needs, so that it doesn't have to read `names`.
pub data Segment {
  name_count: Size,
  listing_count: Size,
  names: Table,
  listings: Table,
  dictionary: Dictionary,
  folding: u32? = none,  // that of the dictionary's words, which older versions didn't record
}

// If so, its listings are still good, but its dictionary isn't.
pub fn Segment.needs_refolding(self) -> Bool { @folding != current_folding }

pub type SegmentWriter {
  pub readonly name_count: Size = 0,
  pub readonly listing_count: Size = 0,
  names: TableWriter = TableWriter(),
  listings: TableWriter = TableWriter(),
  dictionary: DictionaryWriter,
  keys: KeyMaker = KeyMaker(),
  page: List<u8> = [],
  listings_record: List<u8> = [],
  key: List<u8> = [],
  subfolders: List<u8> = [],
}

pub fn SegmentWriter.new() -> SegmentWriter { SegmentWriter { dictionary: DictionaryWriter() } }

// `packed` is as in Names.
pub fn SegmentWriter.add(edit self, basis: Basis, packed: [u8]) {
  // A refresh that reuses the listing goes by this count and these subfolders.
  claim @name_count == old @name_count + entries_in(packed).size
  claim last put_listing(_, saved_basis, count, subfolders) returned _
    and saved_basis == basis
    and count == entries_in(packed).size
    and subfolders == subfolders_in(packed)

  first_name = @name_count
  @subfolders.clear()
  var rest = packed
  while size_of_entries(rest, 1) is some(size) {
    invariant @subfolders + subfolders_in(rest) == subfolders_in(packed)
    invariant @name_count + entries_in(rest).size == first_name + entries_in(packed).size

    if rest[size - 1] == '/' { @subfolders.extend(rest[..size]) }
    @keys.make(rest[..size - 1], edit @key)
    @dictionary.add(@name_count, @key)
    @page.extend(rest[..size])
    @name_count += 1
    if @name_count % names_per_page == 0 { flush(edit @page, edit @names) }
    rest = rest[size..]
  }

  put_listing(edit @listings_record, basis, @name_count - first_name, @subfolders)
  @listing_count += 1
  if @listings_record.size >= listings_record_size { flush(edit @listings_record, edit @listings) }
}

pub fn SegmentWriter.word_count(self) -> Size { @dictionary.word_count() }

fn flush(edit record: List<u8>, edit table: TableWriter) {
  if not record.is_empty() { table.add(record) }
  record.clear()
}

pub fn SegmentWriter.finish(take self) -> Segment {
  flush(edit @page, edit @names)
  flush(edit @listings_record, edit @listings)
  Segment {
    name_count: @name_count,
    listing_count: @listing_count,
    names: (take @names).finish(),
    listings: (take @listings).finish(),
    dictionary: (take @dictionary).finish(),
    folding: current_folding,
  }
}

fn put_listing(edit record: List<u8>, basis: Basis, name_count: Size, subfolders: [u8]) {
  put_basis(edit record, basis)
  put_size(edit record, name_count)
  put_bytes(edit record, subfolders)
}

const basis_size = 56

fn put_basis(edit record: List<u8>, basis: Basis) {
  Stamp { device, inode, modified, changed } = basis.stamp
  for number in [device, inode, modified.seconds, changed.seconds] { record.put_le_i64(number) }
  for time in [modified, changed] { record.put_le32(u32(time.subsecond_nanos)) }
  for moment in [basis.stamped_by, basis.listed_at] { record.put_le_i64(moment.micros()) }
}

fn read_basis(record: [u8], at: Int) -> Basis? {
  row = try record.slice(at, at + basis_size)
  modified = FileTime { seconds: try row.le_i64(16), subsecond_nanos: row.load_le32(32) }
  changed = FileTime { seconds: try row.le_i64(24), subsecond_nanos: row.load_le32(36) }
  Basis {
    stamp: Stamp { device: try row.le_i64(0), inode: try row.le_i64(8), modified, changed },
    stamped_by: try Moment.checked_from_micros(try row.le_i64(40)),
    listed_at: try Moment.checked_from_micros(try row.le_i64(48)),
  }
}

// Passes on each listing's basis, its count of names, and its subfolders, packed as in Names.
pub fn Segment.each_listing(self, edit reader: Reader, handle: fn(Basis, Size, [u8])) {
  var name_count = 0, listing_count = 0
  reader.each_of_all(@listings, (_, record) => {
    var at = 0
    while at < record.size {
      basis = read_basis(record, at) else fail Unusable.damaged
      at += basis_size
      count = read_size(record, edit at)
      name_count += count
      listing_count += 1
      if name_count > @name_count or listing_count > @listing_count { fail Unusable.damaged }
      handle(basis, count, read_bytes(record, edit at))
    }
  })

  if name_count != @name_count or listing_count != @listing_count { fail Unusable.damaged }
}

spec fn Segment.name_at(self, saved: Saved, number: Int) -> List<u8>? {
  entries_in(try saved.records(@names).get(number / names_per_page)).get(number % names_per_page)
}

// Whether `packed` is `count` of the segment's names, from the one that's numbered `first`.
pub spec fn Segment.has_names(self, saved: Saved, first: Int, count: Int, packed: [u8]) -> Bool {
  entries_in(packed).size == count
    and every at, entry in entries_in(packed) { @name_at(saved, first + at) == entry }
}

// Returns `count` names, from the one that's numbered `first`.
pub fn Segment.names_from(self, edit reader: Reader, first: Size, count: Size) -> Names {
  claim reader.follows(old reader)
  claim if succeeds and reader.is_intact { @has_names(reader.saved, first, count, result.packed) }

  (first_page, end) = (first / names_per_page, first + count)
  pages = List.filled_by(end.ceil_div(names_per_page) - first_page, at => Size(first_page + at))
  var packed = List<u8>(), next = first
  for at, page in pages {
    invariant reader.follows(old reader) and is_whole(packed)
    invariant next == ((first_page + at) * names_per_page).clamp(first, end)
    invariant if reader.is_intact { @has_names(reader.saved, first, next - first, packed) }

    reader.load(@names, pages, at)
    until = min((page + 1) * names_per_page, end)
    (_, rest) = split_entries(reader.record(), next % names_per_page) else fail Unusable.damaged
    (wanted, _) = split_entries(rest, until - next) else fail Unusable.damaged
    proof entries_join(packed, wanted)
    packed.extend(wanted)
    next = until
  }

  Names { packed }
}

// Passes on the names with these numbers, which have to rise, each with its position in `numbers`.
pub simd fn Segment.each_name(self, edit reader: Reader, numbers: [Size], handle: fn(Size, Entry)) {
  var pages = numbers.map(number => Size(number / names_per_page)), done: Size = 0
  pages.dedup()
  reader.each(@names, pages, (page_number, page) => {
    var rest = page, next = page_number * names_per_page
    while done < numbers.size and numbers[done] / names_per_page == page_number {
      rest = rest[size_of_entries(rest, numbers[done] - next) else fail Unusable.damaged..]
      size = size_of_entries(rest, 1) else fail Unusable.damaged
      handle(done, Entry { name: rest[..size - 1], is_folder: rest[size - 1] == '/' })
      next = numbers[done]
      done += 1
    }
  })
}
