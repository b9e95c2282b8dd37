// Keeps an index of the Drive in the file "index", with sizes that a small tree can exceed.
import io
import ./building { Weights }
import ./index { Index, output_start }
import ./index_files { IndexFile }
import ./indexing { Scan, Sizes }
import ./output { Outbox, Output }
import ./saving { Destination }
import ./scanning

pub const small_sizes = Sizes { leg: 2, weights: Weights { least: 4, most: 64 } }

pub fn saved_index() -> Index { Index(IndexFile(io.open("index"))) }

pub fn refresh_index(top: Str = "/", sizes: Sizes = small_sizes) -> Scan {
  destination = Destination.open("index", Set(), rebuilds: false)
  expect not destination.was_damaged

  last = destination.last
  with Output = Outbox(output_start(last.index)) {
    scan = indexing.scan(
      top,
      Set(),
      last,
      sizes,
      (job, size) => scanning.walk(job, last.previous, false, size),
    )
    destination.save(scan, Output.take_held())
    scan
  }
}
