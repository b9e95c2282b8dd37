// The terms of carrying's claims.
part of carrying

spec fn Carried.gives(self, reuse: Reuse) -> Bool {
  @holdings.get(reuse.listing - @source.first) is some(holding) and holding.owner == reuse.owner
}

spec fn any_gives(all: [Carried], reuse: Reuse) -> Bool {
  any carried in all { carried.gives(reuse) }
}

// Owners are found by these counts, so a wrong one would give a folder its neighbor's names.
spec fn Carried.has_counts_of(self, previous: Previous) -> Bool {
  @holdings.size == @source.segment.listing_count and every number, holding in @holdings {
    holding.name_count
      == previous.names_start(@source.first + number + 1)
        - previous.names_start(@source.first + number)
  }
}

spec fn Carried.is_sound(self, sources: [Source], previous: Previous, reused: [Reuse]) -> Bool {
  sources.has(@source) and @has_counts_of(previous) and every number, holding in @holdings {
    holding.owner is none or any reuse in reused {
      reuse.listing == @source.first + number and holding.owner == reuse.owner
    }
  }
}

spec fn is_from(
  loose: Loose,
  source: Source,
  previous: Previous,
  saved: Saved,
  listing: Int,
) -> Bool {
  opaque

  previous.listings.get(listing)?.basis == loose.basis
    and source.has_listing(previous, saved, listing, loose.names)
}

spec fn is_copy(
  loose: Loose,
  sources: [Source],
  previous: Previous,
  saved: Saved,
  reuse: Reuse,
) -> Bool {
  loose.owner == reuse.owner
    and any source in sources { is_from(loose, source, previous, saved, reuse.listing) }
}

spec fn adds_only_copies(
  before: [Loose],
  after: [Loose],
  sources: [Source],
  previous: Previous,
  saved: Saved,
  reused: [Reuse],
) -> Bool {
  before.is_prefix_of(after) and every at in before.size..after.size {
    any reuse in reused { is_copy(after[at], sources, previous, saved, reuse) }
  }
}

// Whether these are copies of just the owned listings among the first `count`.
spec fn Carried.are_copies(
  self,
  copies: [Loose],
  count: Int,
  previous: Previous,
  saved: Saved,
) -> Bool {
  (every loose in copies {
    any number, holding in @holdings {
      holding.owner == loose.owner
        and is_from(loose, @source, previous, saved, @source.first + number)
    }
  })
    and every number, holding in @holdings {
      number >= count or holding.owner is none or any loose in copies {
        holding.owner == loose.owner
          and is_from(loose, @source, previous, saved, @source.first + number)
      }
    }
}
