// Says which folder each of a segment's listings belongs to now. Each refresh writes this anew.
import ./fields { put_size, read_size }
import ./number_sets { NumberSet }
import ./tables { Reader, Table, TableWriter }
import ./unusable { Unusable }

// A folder, by its page and its position there. The pages are in the order of a depth-first walk,
// so a lesser Owner is nearer the top, or else earlier by path.
pub data Owner { depth: u32, page: u32, position: u8 }

pub Owner is Ordered

// Folders are read from the pages in this order, which takes no account of depth.
pub fn Owner.order_in_pages(self) -> Int { (Int(@page) << 8) | Int(@position) }

// A listing has no owner once its folder has changed or gone.
pub data Holding { name_count: Size, owner: Owner? }

// Each record of `owners` is for `names_per_record` names. It has a row for each owned listing with
// any of those, which gives the offset where they end, and the Owner.
//
// `gone` has at most one record, with three numbers for each listing that has no owner: the counts
// of the listings and the names since the last such listing, and its own count of names.
pub data Ownership { owners: Table, gone: Table }

const names_per_record = 2048
const row_size = 11

// There's a holding for each of the segment's listings, in order.
pub fn Ownership.save(holdings: [Holding]) -> Ownership {
  var owners = TableWriter(), record = List<u8>(), offset = 0
  for holding in holdings {
    var left = holding.name_count
    while left > 0 {
      count = min(left, names_per_record - offset)
      (left, offset) = (left - count, offset + count)
      if holding.owner is some(owner) { put_row(edit record, offset, owner) }
      if offset == names_per_record {
        owners.add(record)
        record.clear()
        offset = 0
      }
    }
  }

  if offset > 0 { owners.add(record) }
  Ownership { owners: owners.finish(), gone: save_gone(holdings) }
}

fn put_row(edit record: List<u8>, end: Int, owner: Owner) {
  record.put_le16(u16(end))
  record.put_le32(owner.depth)
  record.put_le32(owner.page)
  record.push(owner.position)
}

inline fn read_row(record: [u8], at: Int) -> (Size, Owner) {
  row = record.slice(at, at + row_size) else fail Unusable.damaged
  (row.load_le16(0), Owner { depth: row.load_le32(2), page: row.load_le32(6), position: row[10] })
}

fn save_gone(holdings: [Holding]) -> Table {
  var record = List<u8>(), listings_since = 0, names_since = 0
  for holding in holdings {
    if holding.owner is none {
      for count in [listings_since, names_since, holding.name_count] {
        put_size(edit record, count)
      }

      (listings_since, names_since) = (0, 0)
    } else {
      (listings_since, names_since) = (listings_since + 1, names_since + holding.name_count)
    }
  }

  var gone = TableWriter()
  if not record.is_empty() { gone.add(record) }
  gone.finish()
}

// Passes on the number of each listing that has no owner, and where its names start and end.
pub fn Ownership.each_gone(
  self,
  edit reader: Reader,
  listing_count: Size,
  name_count: Size,
  handle: fn(Size, Size, Size),
) {
  reader.each_of_all(@gone, (_, record) => {
    var at = 0, listing = -1, end = 0
    while at < record.size {
      listing += 1 + read_size(record, edit at)
      start = end + read_size(record, edit at)
      end = start + read_size(record, edit at)
      if listing >= listing_count or end > name_count { fail Unusable.damaged }
      handle(listing, start, end)
    }
  })
}

pub fn Ownership.gone_names(
  self,
  edit reader: Reader,
  listing_count: Size,
  name_count: Size,
) -> NumberSet {
  claim reader.follows(old reader)

  var names = NumberSet(name_count)
  @each_gone(edit reader, listing_count, name_count, (_, start, end) => names.add_range(start, end))
  names
}

// Returns the owner of each of these names, which have to be in order, and not to have gone.
pub fn Ownership.owners_of(self, edit reader: Reader, names: [Size]) -> List<Owner> {
  var records = names.map(name => Size(name / names_per_record)), owners = List<Owner>()
  records.dedup()
  reader.each(@owners, records, (number, record) => {
    var at = 0
    while owners.size < names.size and names[owners.size] / names_per_record == number {
      offset = names[owners.size] % names_per_record
      while record.le16(at) is some(end) and end <= offset { at += row_size }
      owners.push(read_row(record, at).1)
    }
  })

  owners
}

// Passes on, in order, where each run of names starts and ends, and the owner of those in it that
// haven't gone. A listing may be cut into several runs.
pub fn Ownership.each_run<E>(
  self,
  edit reader: Reader,
  name_count: Size,
  handle: fn(Size, Size, Owner) fails E,
) {
  var start: Size = 0
  reader.each_of_all(@owners, (number, record) => {
    for at in 0..record.size by row_size {
      (offset, owner) = read_row(record, at)
      end = number * names_per_record + offset
      if end > name_count { fail Unusable.damaged }
      handle(start, end, owner)
      start = end
    }
  })
}
