// Writes an index in the first layout, as the program once did.
import bytes
import io
import ../matching { search_key }
import ../names { Entry, Names }
import ../pieces { PageList, Piece, pieces_of }
import ./index { Folder, FolderRecord, Page, Run, Summary }
import ./plain_scan { Scan }
import ./records { checksum, signature, trailer_number }

// Replaces the file, all at once, with the records that `fill` adds.
pub fn save_records(path: Path, fill: fn(fn([u8]) fails io.Error) fails io.Error) {
  io.save_with(path, write => {
    write(signature)
    var offsets = List<u8>(), end = signature.size, count = 0
    offsets.put_le64(u64(end))
    fill(record => {
      write(record)
      write(checksum(count, record).le_bytes())
      end += record.size + 4
      count += 1
      offsets.put_le64(u64(end))
    })

    write(offsets)
    write(u64(count).le_bytes())
    write(checksum(trailer_number, u64(count).le_bytes()).le_bytes())
  })
}

data PieceList { pieces: List<Piece> }

PieceList is bytes.Bytes

pub fn save(path: Path, top: [u8], scan: Scan, page_size: Int = 64) {
  save_records(path, add => {
    for folder in scan.folders {
      Folder { parent, name, basis, confirmed_at, .. } = folder
      add(bytes.encode(FolderRecord { parent, name, basis, confirmed_at }))
    }

    var page_count = 0, pages_by_piece = Map<Piece, PageList>()
    each_page(scan.folders, page_size, page => {
      add(bytes.encode(page))
      note_pieces(edit pages_by_piece, page, page_count)
      page_count += 1
    })

    for _, pages in pages_by_piece { add(pages.gaps) }
    add(bytes.encode(PieceList { pieces: pages_by_piece.keys() }))

    (folder_count, skipped_count) = (scan.folders.size, scan.skipped.size)
    add(bytes.encode(Summary { top, folder_count, page_count, skipped_count }))
  })
}

fn each_page<E>(folders: [Folder], page_size: Int, handle: fn(Page) fails E) {
  var page = Page {}, size = 0
  for number, folder in folders {
    for entry in folder.names.entries() {
      add_to_page(edit page, number, entry)
      size += 1
      if size == page_size {
        handle(page)
        (page, size) = (Page {}, 0)
      }
    }
  }

  if size > 0 { handle(page) }
}

fn add_to_page(edit page: Page, folder: Size, entry: Entry) {
  if page.runs.last()?.folder != folder { page.runs.push(Run { folder, names: Names {} }) }
  page.runs[page.runs.size - 1].names.add(entry)
}

fn note_pieces(edit pages_by_piece: Map<Piece, PageList>, page: Page, number: Size) {
  for run in page.runs {
    for entry in run.names.entries() {
      for piece in pieces_of(search_key(entry.name)) {
        pages_by_piece.get_or_insert(piece, PageList()).add(number)
      }
    }
  }
}
