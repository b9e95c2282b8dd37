// Opens an index, whichever layout it has.
import file_details
import ./index { Index, read_root }
import ./v1/index as v1

pub type Opened = current(Index) | v1(v1.Index)

pub fn open_index(path: Path) -> Opened {
  file = file_details.open_regular_file(path)
  if read_root(file) is some(root) { :current(Index(file, root)) } else { :v1(v1.Index(file)) }
}
