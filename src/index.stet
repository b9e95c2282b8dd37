// What an index holds. Its records are, in order:
// - one for each folder, in the order of the scan
// - the names, in that order too, in pages that may span several folders
// - a summary
import bytes { Bytes }
import file_details
import ./names { Entry, Names }
import ./records { Unusable }
import ./reuse { Basis }
import ./scanning { Folder, Scan }

// A search reads whole pages. Larger ones make the index smaller, and rare fragments slower.
pub const usual_page_size = 64

// A Folder without its names.
pub data FolderRecord { parent: Size?, name: List<u8>, basis: Basis, confirmed_at: Moment }

// Some of one folder's names.
pub data Run { folder: Size, names: Names }
pub data Page { runs: List<Run> = [] }

pub data Summary {
  top: List<u8>,  // the absolute path of the tree, ending with a slash
  folder_count: Size,
  page_count: Size,
  skipped_count: Size,
}

FolderRecord is Bytes { is_saved = true }
Page is Bytes { is_saved = true }
Summary is Bytes { is_saved = true }

pub fn save(path: Path, top: [u8], scan: Scan, page_size: Int = usual_page_size) {
  records.save(path, add => {
    for folder in scan.folders {
      Folder { parent, name, basis, confirmed_at, .. } = folder
      add(bytes.encode(FolderRecord { parent, name, basis, confirmed_at }))
    }

    var page_count = 0
    each_page(scan.folders, page_size, page => {
      add(bytes.encode(page))
      page_count += 1
    })

    (folder_count, skipped_count) = (scan.folders.size, scan.skipped.size)
    add(bytes.encode(Summary { top, folder_count, page_count, skipped_count }))
  })
}

fn each_page<E>(folders: [Folder], page_size: Int, handle: fn(Page) fails E) {
  var page = Page {}, size = 0
  for number, folder in folders {
    for entry in folder.names.entries() {
      page.add(number, entry)
      size += 1
      if size == page_size {
        handle(page)
        (page, size) = (Page {}, 0)
      }
    }
  }

  if size > 0 { handle(page) }
}

fn Page.add(edit self, folder: Size, entry: Entry) {
  if @runs.last()?.folder != folder { @runs.push(Run { folder, names: Names {} }) }
  @runs[@runs.size - 1].names.add(entry)
}

// An open index. Its methods fail with Unusable if what they read is damaged.
pub type Index { reader: records.Reader, pub readonly summary: Summary }

pub fn Index.open(path: Path) -> Index {
  reader = records.Reader(file_details.open_regular_file(path))
  summary = decode<Summary>(reader.read(reader.count - 1))
  if summary.folder_count + summary.page_count >= reader.count { fail Unusable.damaged }

  Index { reader, summary }
}

pub fn Index.folder(self, number: Size) -> FolderRecord {
  // So following parents always leads to the top.
  claim if succeeds and result.parent is some(parent) { parent < number }

  record = decode<FolderRecord>(@reader.read(number))
  if record.parent is some(parent) and parent >= number { fail Unusable.damaged }

  record
}

pub fn Index.page(self, number: Size) -> Page {
  page = decode<Page>(@reader.read(@summary.folder_count + number))
  if page.runs.any(run => run.folder >= @summary.folder_count) { fail Unusable.damaged }

  page
}

// Returns the folders of the scan that was saved.
pub fn Index.folders(self) -> List<Folder> {
  var folders = List.filled_by(@summary.folder_count, number => {
    FolderRecord { parent, name, basis, confirmed_at } = @folder(number)
    Folder { parent, name, names: Names {}, basis, confirmed_at }
  })

  for number in 0..@summary.page_count {
    for run in @page(number).runs { folders[run.folder].names.append(run.names) }
  }

  folders
}

fn decode<T: Bytes<bytes.Anywhere>>(record: [u8]) -> T {
  bytes.try_decode<T>(record) else fail Unusable.damaged
}
