// Puts new listings into segments.
import ./names { Names }
import ./owners { Holding, Owner }
import ./reuse { Basis }
import ./segments { Segment, SegmentWriter }

// A segment's weight is its count of names and listings. Each segment adds to the time of every
// search, and a heavier one takes more memory to write. So does one with more distinct words, as
// when the names are hashes.
pub data Weights { least: Size = 1 << 15, most: Size = 1 << 20, most_words: Size = 1 << 17 }

pub data Built { segment: Segment, holdings: List<Holding> }
pub data Loose { basis: Basis, names: Names, owner: Owner }

// Listings stay loose until there are enough for a segment, so that the few which each core finds
// in a refresh can share one.
pub type Builder {
  weights: Weights,
  loose: List<Loose> = [],
  pub readonly weight: Size = 0,  // of all that isn't in `built`
  writer: SegmentWriter,
  holdings: List<Holding> = [],
  built: List<Built> = [],
}

pub fn Builder.new(weights: Weights) -> Builder { Builder { weights, writer: SegmentWriter() } }

pub fn Builder.add(edit self, take listing: Loose) {
  @weight += 1 + listing.names.count()
  @loose.push(listing)
  if @weight >= @weights.least { @write_loose() }
  if @weight >= @weights.most or @writer.word_count() >= @weights.most_words { @end_segment() }
}

fn Builder.write_loose(edit self) {
  for listing in @loose {
    before = @writer.name_count
    @writer.add(listing.basis, listing.names.packed)
    @holdings.push(Holding { name_count: @writer.name_count - before, owner: listing.owner })
  }

  @loose.clear()
}

fn Builder.end_segment(edit self) {
  if @holdings.is_empty() { return }

  segment = replace(edit @writer, SegmentWriter()).finish()
  @built.push(Built { segment, holdings: @holdings.take() })
  @weight = 0
}

// Returns the segments, and any listings that were too few for one.
pub fn Builder.finish_heavy(take self) -> (List<Built>, List<Loose>) {
  @end_segment()
  (take @built, take @loose)
}

pub fn Builder.finish(take self) -> List<Built> {
  @write_loose()
  @end_segment()
  take @built
}
