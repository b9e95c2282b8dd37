import system { FileTime }
import ./names { Entry }
import ./output { Outbox, Output }
import ./reuse { Stamp }

// Adds 100 listings of 10 names, and returns each segment's count of names.
fn segment_sizes(weights: Weights, distinct_names: Int) -> List<Size> {
  time = FileTime.from_seconds(0)
  stamp = Stamp { device: 1, inode: 2, modified: time, changed: time }
  basis = Basis { stamp, stamped_by: time.moment(), listed_at: time.moment() }
  with Output = Outbox(0) {
    var builder = Builder(weights)
    for first in 0..1000 by 10 {
      var names = Names {}
      for at in first..first + 10 {
        names.add(Entry { name: "{at % distinct_names}", is_folder: false })
      }

      builder.add(Loose { basis, names, owner: Owner { depth: 0, page: 0, position: 0 } })
    }

    builder.finish().map(built => built.segment.name_count)
  }
}

test segment_sizes {
  Weights {}, 1000                            => [1000]
  Weights { least: 1, most: 440 }, 1000       => [400, 400, 200]
  Weights { least: 1, most_words: 384 }, 1000 => [390, 390, 220]
  Weights { least: 1, most_words: 384 }, 10   => [1000]
}
