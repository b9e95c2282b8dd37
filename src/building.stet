// Puts new listings into segments.
import ./names { Names, entries_in }
import ./owners { Holding, Owner }
import ./reuse { Basis }
import ./segments { Segment, SegmentWriter }

// A segment's weight is its count of names and listings. Each segment adds to the time of every
// search, and a heavier one takes more memory to write. So does one with more distinct words, as
// when the names are hashes.
pub data Weights { least: Size = 1 << 15, most: Size = 1 << 20, most_words: Size = 1 << 17 }

// `listings` is what was written to a new segment, for the claims.
pub data Built {
  segment: Segment,
  holdings: List<Holding>,
  listings: ProofOnly<List<Loose>> = proof_only([]),
}

pub data Loose { basis: Basis, names: Names, owner: Owner }

// Whether each listing's owner holds just as many names as it has.
pub spec fn are_holdings_of(holdings: [Holding], listings: [Loose]) -> Bool {
  holdings.size == listings.size and every at, listing in listings {
    holdings[at].owner == listing.owner
      and holdings[at].name_count == entries_in(listing.names.packed).size
  }
}

spec fn are_new(built: [Built]) -> Bool {
  every one in built {
    are_holdings_of(one.holdings, one.listings) and not one.segment.needs_refolding()
  }
}

// Listings stay loose until there are enough for a segment, so that the few which each core finds
// in a refresh can share one.
pub type Builder {
  pub readonly weights: Weights,
  loose: List<Loose> = [],
  pub readonly weight: Size = 0,  // of all that isn't in `built`
  writer: SegmentWriter,
  holdings: List<Holding> = [],
  built: List<Built> = [],
  written: ProofOnly<List<Loose>> = proof_only([]),
  pub readonly added: ProofOnly<List<Loose>> = proof_only([]),
}
  claim @added == @built.flat_map(one => one.listings) + @written + @loose
  claim are_holdings_of(@holdings, @written) and are_new(@built)

pub fn Builder.new(weights: Weights) -> Builder { Builder { weights, writer: SegmentWriter() } }

pub fn Builder.add(edit self, take listing: Loose) {
  claim @added == old @added + [listing]

  @added = proof_only(@added + [listing])
  @weight += 1 + listing.names.count()
  @loose.push(listing)
  if @weight >= @weights.least { @write_loose() }
  if @weight >= @weights.most or @writer.word_count() >= @weights.most_words { @end_segment() }
}

fn Builder.write_loose(edit self) {
  claim before SegmentWriter.add(_, basis, packed) {
    (old @loose).get(SegmentWriter.add.calls.size) is some(listing)
      and basis == listing.basis
      and packed == listing.names.packed
  }

  for at, listing in @loose {
    invariant are_holdings_of(@holdings, @written + @loose[..at])

    before = @writer.name_count
    @writer.add(listing.basis, listing.names.packed)
    @holdings.push(Holding { name_count: @writer.name_count - before, owner: listing.owner })
  }

  @written = proof_only(@written + @loose)
  @loose.clear()
}

fn Builder.end_segment(edit self) {
  if @holdings.is_empty() { return }

  segment = replace(edit @writer, SegmentWriter()).finish()
  @built.push(Built { segment, holdings: @holdings.take(), listings: @written })
  @written = proof_only([])
  @weight = 0
}

// Returns the segments, and any listings that were too few for one.
pub fn Builder.finish_heavy(take self) -> (List<Built>, List<Loose>) {
  claim are_new(result.0) and result.0.flat_map(one => one.listings) + result.1 == @added

  @end_segment()
  (take @built, take @loose)
}

pub fn Builder.finish(take self) -> List<Built> {
  claim are_new(result) and result.flat_map(one => one.listings) == @added

  @write_loose()
  @end_segment()
  take @built
}
