// Opens an index, whichever layout it has.
import file_details
import ./headers { read_start, signature }
import ./index { Index }
import ./v1/index as v1

pub type Opened = current(Index) | v1(v1.Index)

pub fn open_index(path: Path) -> Opened {
  file = file_details.open_regular_file(path)
  if read_start(file).starts_with(signature) { :current(Index(file)) } else { :v1(v1.Index(file)) }
}
