// What an index holds. Its records are, in order:
// - one for each folder, in the order of the scan
// - the names, in that order too, in pages that may span several folders
// - for each three-byte piece of a name's search key, the pages that have it
// - a list of those pieces, in the same order
// - a summary
import bytes { Bytes }
import file_details
import ../matching { search_key }
import ../names { Entry, Names }
import ../pieces { PageList, Piece, common_pages, is_rising, pieces_of, read_pages }
import ./records
import ../reuse { Basis }
import ./scanning { Folder, Scan }
import ../unusable

// A search reads whole pages. Larger ones make the index smaller, and rare fragments slower.
pub const usual_page_size = 64

// A Folder without its names.
pub data FolderRecord { parent: Size?, name: List<u8>, basis: Basis, confirmed_at: Moment }

// Some of one folder's names.
pub data Run { folder: Size, names: Names }
pub data Page { runs: List<Run> = [] }

data PieceList { pieces: List<Piece> }

pub data Summary {
  top: List<u8>,  // the absolute path of the tree, ending with a slash
  folder_count: Size,
  page_count: Size,
  skipped_count: Size,
}

FolderRecord is Bytes { is_saved = true }
Page is Bytes { is_saved = true }
PieceList is Bytes { is_saved = true }
Summary is Bytes { is_saved = true }

pub fn save(path: Path, top: [u8], scan: Scan, page_size: Int = usual_page_size) {
  records.save(path, add => {
    for folder in scan.folders {
      Folder { parent, name, basis, confirmed_at, .. } = folder
      add(bytes.encode(FolderRecord { parent, name, basis, confirmed_at }))
    }

    var page_count = 0, pages_by_piece = Map<Piece, PageList>()
    each_page(scan.folders, page_size, page => {
      add(bytes.encode(page))
      note_pieces(edit pages_by_piece, page, page_count)
      page_count += 1
    })

    for _, pages in pages_by_piece { add(pages.gaps) }
    add(bytes.encode(PieceList { pieces: pages_by_piece.keys() }))

    (folder_count, skipped_count) = (scan.folders.size, scan.skipped.size)
    add(bytes.encode(Summary { top, folder_count, page_count, skipped_count }))
  })
}

fn each_page<E>(folders: [Folder], page_size: Int, handle: fn(Page) fails E) {
  var page = Page {}, size = 0
  for number, folder in folders {
    for entry in folder.names.entries() {
      page.add(number, entry)
      size += 1
      if size == page_size {
        handle(page)
        (page, size) = (Page {}, 0)
      }
    }
  }

  if size > 0 { handle(page) }
}

fn Page.add(edit self, folder: Size, entry: Entry) {
  if @runs.last()?.folder != folder { @runs.push(Run { folder, names: Names {} }) }
  @runs[@runs.size - 1].names.add(entry)
}

fn note_pieces(edit pages_by_piece: Map<Piece, PageList>, page: Page, number: Size) {
  for run in page.runs {
    for entry in run.names.entries() {
      for piece in pieces_of(search_key(entry.name)) {
        pages_by_piece.get_or_insert(piece, PageList()).add(number)
      }
    }
  }
}

// An open index. Its methods fail with Unusable if what they read is damaged.
pub type Index { reader: records.Reader, pub readonly summary: Summary }

pub fn Index.open(path: Path) -> Index {
  reader = records.Reader(file_details.open_regular_file(path))
  summary = decode<Summary>(reader.read(reader.count - 1))
  if summary.folder_count + summary.page_count >= reader.count { fail unusable.Unusable.damaged }

  Index { reader, summary }
}

pub fn Index.folder(self, number: Size) -> FolderRecord {
  // So following parents always leads to the top.
  claim if succeeds and result.parent is some(parent) { parent < number }

  record = decode<FolderRecord>(@reader.read(number))
  if record.parent is some(parent) and parent >= number { fail unusable.Unusable.damaged }

  record
}

pub fn Index.page(self, number: Size) -> Page {
  page = decode<Page>(@reader.read(@summary.folder_count + number))
  if page.runs.any(run => run.folder >= @summary.folder_count) { fail unusable.Unusable.damaged }

  page
}

// Returns the pages that have every piece of this search key, in order. A key of one or two bytes
// has no pieces, so it may be on any page.
pub fn Index.candidate_pages(self, key: [u8]) -> List<Size> {
  known = decode<PieceList>(@reader.read(@reader.count - 2)).pieces
  var candidates = List.filled_by(@summary.page_count, page => Size(page))
  for piece in pieces_of(key) {
    position = known.find(piece) else return []
    gaps = @reader.read(@summary.folder_count + @summary.page_count + position)
    pages = read_pages(gaps, @summary.page_count) else fail unusable.Unusable.damaged
    candidates = common_pages(candidates, pages)
  }

  candidates
}

// Returns the folders of the scan that was saved.
pub fn Index.folders(self) -> List<Folder> {
  var folders = List.filled_by(@summary.folder_count, number => {
    FolderRecord { parent, name, basis, confirmed_at } = @folder(number)
    Folder { parent, name, names: Names {}, basis, confirmed_at }
  })

  for number in 0..@summary.page_count {
    for run in @page(number).runs { folders[run.folder].names.append(run.names) }
  }

  folders
}

fn decode<T: Bytes<bytes.Anywhere>>(record: [u8]) -> T {
  bytes.try_decode<T>(record) else fail unusable.Unusable.damaged
}
