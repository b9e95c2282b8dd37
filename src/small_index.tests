// Keeps an index of the Drive in the file "index", with sizes that a small tree can exceed.
import io
import ./building { Weights }
import ./index { Index, output_start }
import ./index_files { IndexFile }
import ./indexing { Scan, Sizes }
import ./last_scan { LastScan }
import ./opening
import ./output { Outbox, Output }
import ./scanning

pub const small_sizes = Sizes { leg: 2, weights: Weights { least: 4, most: 64 } }

pub fn open_index() -> Index { Index(IndexFile(io.open("index"))) }

pub fn refresh_index(top: Str = "/", sizes: Sizes = small_sizes) -> Scan {
  last = if not io.exists("index") {
    LastScan.empty()
  } else {
    match take opening.open_index("index") {
      :current(opened) => LastScan.of(opened)
      :v1(opened) => LastScan.of_v1(opened)
    }
  }

  with Output = Outbox(output_start(last.index)) {
    scan = indexing.scan(
      top,
      Set(),
      last,
      sizes,
      (job, size) => scanning.walk(job, last.previous, false, size),
    )
    scan.save("index", last.index, Output.take_held(), () => {})
    scan
  }
}
