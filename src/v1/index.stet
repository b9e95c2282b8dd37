// The first layout of an index, which is still read but no longer written. Its records are, in
// order:
// - one for each folder, in the order of the scan
// - the names, in that order too, in pages that may span several folders
// - for each three-byte piece of a name's search key, the pages that have it
// - a list of those pieces, in the same order
// - a summary
//
// The pieces aren't read, since they come from keys that were folded in another way.
import bytes { Bytes }
import ../index_files { IndexFile }
import ../names { Names }
import ./records
import ../reuse { Basis }
import ../unusable

pub data Folder {
  parent: Size?,  // its parent's position in the list of folders, or none for the top
  name: List<u8>,
  names: Names,
  basis: Basis,
  confirmed_at: Moment,  // when these were last known to be its names
}

// A Folder without its names.
pub data FolderRecord { parent: Size?, name: List<u8>, basis: Basis, confirmed_at: Moment }

// Some of one folder's names.
pub data Run { folder: Size, names: Names }
pub data Page { runs: List<Run> = [] }

pub data Summary {
  top: List<u8>,  // the absolute path of the tree, ending with a slash
  folder_count: Size,
  page_count: Size,
  skipped_count: Size,
}

FolderRecord is Bytes { is_saved = true }
Page is Bytes { is_saved = true }
Summary is Bytes { is_saved = true }

// An open index. Its methods fail with Unusable if what they read is damaged.
pub type Index { reader: records.Reader, pub readonly summary: Summary }

pub fn Index.new(take file: IndexFile) -> Index {
  reader = records.Reader(file)
  summary = decode<Summary>(reader.read(reader.count - 1))
  if summary.folder_count + summary.page_count >= reader.count { fail unusable.Unusable.damaged }

  Index { reader, summary }
}

pub fn Index.folder(self, number: Size) -> FolderRecord {
  // So following parents always leads to the top.
  claim if succeeds and result.parent is some(parent) { parent < number }

  record = decode<FolderRecord>(@reader.read(number))
  if record.parent is some(parent) and parent >= number { fail unusable.Unusable.damaged }

  record
}

pub fn Index.page(self, number: Size) -> Page {
  page = decode<Page>(@reader.read(@summary.folder_count + number))
  if page.runs.any(run => run.folder >= @summary.folder_count) { fail unusable.Unusable.damaged }

  page
}

// Returns the folders of the scan that was saved.
pub fn Index.folders(self) -> List<Folder> {
  var folders = List.filled_by(@summary.folder_count, number => {
    FolderRecord { parent, name, basis, confirmed_at } = @folder(number)
    Folder { parent, name, names: Names {}, basis, confirmed_at }
  })

  for number in 0..@summary.page_count {
    for run in @page(number).runs { folders[run.folder].names.append(run.names) }
  }

  folders
}

fn decode<T: Bytes<bytes.Anywhere>>(record: [u8]) -> T {
  bytes.try_decode<T>(record) else fail unusable.Unusable.damaged
}
