// Opens an index, whichever layout it has.
import file_details
import ./index { Index }
import ./index_files { IndexFile }
import ./v1/index as v1

pub type Opened = current(Index) | v1(v1.Index)

pub fn open_index(path: Path) -> Opened {
  file = IndexFile(file_details.open_regular_file(path))
  if file.header is not none { :current(Index(file)) } else { :v1(v1.Index(file)) }
}
