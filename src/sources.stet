// Leads from a listing's number in Previous to its names in the last index.
import ./index { OwnedSegment }
import ./names { Names }
import ./previous { Previous }
import ./segments { Segment }
import ./tables { Reader, Saved }

// A segment of the last index. `first` is the number in Previous of its first listing.
pub data Source { segment: Segment, first: Size }

pub fn sources_of(segments: [OwnedSegment]) -> List<Source> {
  claim result.size == segments.size and are_numbered(result)
  claim every at, source in result { source.segment == segments[at].segment }

  var sources = List<Source>(), first: Size = 0
  for owned in segments {
    sources.push(Source { segment: owned.segment, first })
    first += owned.segment.listing_count
  }

  sources
}

pub spec fn count_listings(sources: [Source]) -> Int {
  if sources.last() is some(source) { source.first + source.segment.listing_count } else { 0 }
}

// Whether each one's listings come just after those of the one before.
pub spec fn are_numbered(sources: [Source]) -> Bool {
  every at, source in sources { source.first == count_listings(sources[..at]) }
}

pub fn Source.holds(self, listing: Int) -> Bool {
  @first <= listing < @first + @segment.listing_count
}

// Whether these are the names of that listing. They follow those of the segment's earlier listings.
pub spec fn Source.has_listing(
  self,
  previous: Previous,
  saved: Saved,
  listing: Int,
  names: Names,
) -> Bool {
  (start, end) = (previous.names_start(listing), previous.names_start(listing + 1))
  @first <= listing < @first + @segment.listing_count
    and @segment.has_names(saved, start - previous.names_start(@first), end - start, names.packed)
}

pub fn names_of(
  sources: [Source],
  previous: Previous,
  edit reader: Reader,
  listing: Size,
) -> Names {
  claim reader.follows(old reader)
  claim if succeeds and reader.is_intact {
    any source in sources { source.has_listing(previous, reader.saved, listing, result) }
  }

  source = sources.first_where(it => it.holds(listing)) else panic("every listing is in a segment")
  start = previous.names_before(listing) - previous.names_before(source.first)
  source.segment.names_from(edit reader, start, previous.name_count_of(listing))
}
