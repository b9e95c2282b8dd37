// The first layout of an index, which is still read but no longer written. Its records are, in
// order:
// - one for each folder, in the order of the scan
// - the names, in that order too, in pages that may span several folders
// - for each three-byte piece of a name's search key, the pages that have it
// - a list of those pieces, in the same order
// - a summary
import bytes { Bytes }
import io
import ../matching { current_folding }
import ../names { Names }
import ../pieces { Piece, common_pages, is_rising, pieces_of, read_pages }
import ./records
import ../reuse { Basis }
import ../unusable

pub data Folder {
  parent: Size?,  // its parent's position in the list of folders, or none for the top
  name: List<u8>,
  names: Names,
  basis: Basis,
  confirmed_at: Moment,  // when these were last known to be its names
}

// A Folder without its names.
pub data FolderRecord { parent: Size?, name: List<u8>, basis: Basis, confirmed_at: Moment }

// Some of one folder's names.
pub data Run { folder: Size, names: Names }
pub data Page { runs: List<Run> = [] }

internal data PieceList { pieces: List<Piece> }

pub data Summary {
  top: List<u8>,  // the absolute path of the tree, ending with a slash
  folder_count: Size,
  page_count: Size,
  skipped_count: Size,
}

FolderRecord is Bytes { is_saved = true }
Page is Bytes { is_saved = true }
PieceList is Bytes { is_saved = true }
Summary is Bytes { is_saved = true }

// An open index. Its methods fail with Unusable if what they read is damaged.
pub type Index { reader: records.Reader, pub readonly summary: Summary }

pub fn Index.new(take file: io.File) -> Index {
  reader = records.Reader(file)
  summary = decode<Summary>(reader.read(reader.count - 1))
  if summary.folder_count + summary.page_count >= reader.count { fail unusable.Unusable.damaged }

  Index { reader, summary }
}

pub fn Index.folder(self, number: Size) -> FolderRecord {
  // So following parents always leads to the top.
  claim if succeeds and result.parent is some(parent) { parent < number }

  record = decode<FolderRecord>(@reader.read(number))
  if record.parent is some(parent) and parent >= number { fail unusable.Unusable.damaged }

  record
}

pub fn Index.page(self, number: Size) -> Page {
  page = decode<Page>(@reader.read(@summary.folder_count + number))
  if page.runs.any(run => run.folder >= @summary.folder_count) { fail unusable.Unusable.damaged }

  page
}

// This folding differs from that of the saved pieces only in keeping some characters that aren't
// ASCII. Don't update it for a later one, unless that's true of it too.
const folding_with_same_ascii: u32 = 0x8c563c97

fn is_folded_as_saved(piece: Piece) -> Bool {
  current_folding == folding_with_same_ascii and piece & 0x80_8080 == 0
}

// Returns, in order, the pages that may have this search key. A key of one or two bytes has no
// pieces, so it may be on any page.
pub fn Index.candidate_pages(self, key: [u8]) -> List<Size> {
  known = decode<PieceList>(@reader.read(@reader.count - 2)).pieces
  var candidates = List.filled_by(@summary.page_count, page => Size(page))
  for piece in pieces_of(key).filter(is_folded_as_saved) {
    position = known.find(piece) else return []
    gaps = @reader.read(@summary.folder_count + @summary.page_count + position)
    pages = read_pages(gaps, @summary.page_count) else fail unusable.Unusable.damaged
    candidates = common_pages(candidates, pages)
  }

  candidates
}

// Returns the folders of the scan that was saved.
pub fn Index.folders(self) -> List<Folder> {
  var folders = List.filled_by(@summary.folder_count, number => {
    FolderRecord { parent, name, basis, confirmed_at } = @folder(number)
    Folder { parent, name, names: Names {}, basis, confirmed_at }
  })

  for number in 0..@summary.page_count {
    for run in @page(number).runs { folders[run.folder].names.append(run.names) }
  }

  folders
}

fn decode<T: Bytes<bytes.Anywhere>>(record: [u8]) -> T {
  bytes.try_decode<T>(record) else fail unusable.Unusable.damaged
}
