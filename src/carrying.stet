// Gives each folder whose listing was reused that listing's names. They stay in their old segment
// if it's kept, and are otherwise copied to a new one.
part proofs/carrying

import ./building { Builder, Loose }
import ./merging { Load, choose_merged }
import ./names { Names, split_entries }
import ./owners { Holding, Owner }
import ./previous { Previous }
import ./sources { Source, names_of }
import ./tables { Reader, Saved }

// `listing` is a number in Previous.
pub data Reuse { listing: u32, owner: Owner }

// An old segment, with the new owners of its listings.
pub data Carried { source: Source, holdings: List<Holding> }

// Returns the segments that are kept, and adds the other reused listings to the builder.
pub fn carry_over(
  sources: [Source],
  previous: Previous,
  edit reader: Reader,
  reused: [Reuse],
  edit builder: Builder,
  purges: Bool,
) -> List<Carried> {
  // Each of these folders owns its listing where that is, or else gets a copy of its names.
  claim if succeeds and reader.is_intact {
    every reuse in reused {
      any_gives(result, reuse)
        or any loose in builder.added { is_copy(loose, sources, previous, reader.saved, reuse) }
    }
  }

  // No other old names are given to any folder, and no words are kept that were folded otherwise.
  claim if succeeds {
    every kept in result {
      kept.is_sound(sources, previous, reused) and not kept.source.segment.needs_refolding()
    }
  }

  claim if succeeds and reader.is_intact {
    adds_only_copies(old builder.added, builder.added, sources, previous, reader.saved, reused)
  }

  (all, twins) = give_out(sources, previous, reused)
  copy_each(twins, sources, previous, edit reader, edit builder)
  loads = all.map(carried => Load.of(carried.source.segment, carried.holdings))
  is_merged = choose_merged(loads, builder.weight, builder.weights, purges)

  var kept = List<Carried>()
  for at, carried in all {
    invariant every one in kept {
      one.is_sound(sources, previous, reused) and not one.source.segment.needs_refolding()
    }

    invariant if reader.is_intact {
      adds_only_copies(old builder.added, builder.added, sources, previous, reader.saved, reused)
    }

    invariant if reader.is_intact {
      every reuse in reused {
        any_gives(kept, reuse)
          or any_gives(all[at..], reuse)
          or any loose in builder.added { is_copy(loose, sources, previous, reader.saved, reuse) }
      }
    }

    if is_merged[at] {
      carried.merge(previous, edit reader, edit builder)
    } else {
      kept.push(carried)
    }
  }

  kept
}

// Also returns those whose listings already had an owner, as when a folder is mounted in two
// places.
fn give_out(
  sources: [Source],
  previous: Previous,
  reused: [Reuse],
) -> (List<Carried>, List<Reuse>) {
  claim every carried in result.0 { carried.is_sound(sources, previous, reused) }
  claim every twin in result.1 { reused.has(twin) }
  claim every reuse in reused { any_gives(result.0, reuse) or result.1.has(reuse) }

  var all = sources.map(source => Carried.unowned(source, previous)), twins = List<Reuse>()
  for done, reuse in reused {
    invariant every earlier in reused[..done] { any_gives(all, earlier) or twins.has(earlier) }

    if not try_give(edit all, reuse) { twins.push(reuse) }
  }

  (all, twins)
}

fn Carried.unowned(source: Source, previous: Previous) -> Carried {
  claim result.source == source and result.has_counts_of(previous)
  claim every holding in result.holdings { holding.owner is none }

  holdings = List.filled_by(source.segment.listing_count, number => {
    Holding { name_count: previous.name_count_of(source.first + number), owner: none }
  })

  Carried { source, holdings }
}

inline fn try_give(edit all: List<Carried>, reuse: Reuse) -> Bool {
  at = all.find_where(carried => carried.source.holds(reuse.listing))
    else panic("every listing is in a segment")
  number = reuse.listing - all[at].source.first
  if all[at].holdings[number].owner is not none { return false }

  all[at].holdings[number].owner = reuse.owner
  true
}

fn copy_each(
  twins: [Reuse],
  sources: [Source],
  previous: Previous,
  edit reader: Reader,
  edit builder: Builder,
) {
  claim reader.follows(old reader)
  claim if succeeds and reader.is_intact {
    adds_only_copies(old builder.added, builder.added, sources, previous, reader.saved, twins)
      and every twin in twins {
        any loose in builder.added { is_copy(loose, sources, previous, reader.saved, twin) }
      }
  }

  for twin in twins {
    names = names_of(sources, previous, edit reader, twin.listing)
    builder.add(Loose { basis: previous.listings[twin.listing].basis, names, owner: twin.owner })
  }
}

// Copies each listing that has an owner.
fn Carried.merge(self, previous: Previous, edit reader: Reader, edit builder: Builder) {
  proved require @has_counts_of(previous)
  claim reader.follows(old reader) and (old builder.added).is_prefix_of(builder.added)
  claim if succeeds and reader.is_intact {
    @are_copies(builder.added[old builder.added.size..], @holdings.size, previous, reader.saved)
  }

  if @holdings.all(holding => holding.owner is none) { return }

  Source { segment, first } = @source
  names = segment.names_from(edit reader, 0, segment.name_count)
  var rest = names.packed[..]
  for number, holding in @holdings {
    spec start = previous.names_start(first + number) - previous.names_start(first)

    invariant if reader.is_intact {
      segment.has_names(reader.saved, start, segment.name_count - start, rest)
        and @are_copies(builder.added[old builder.added.size..], number, previous, reader.saved)
    }

    (packed, later) = split_entries(rest, holding.name_count)
      else panic("the listings' counts were checked as they were loaded")
    prove if reader.is_intact {
      @source.has_listing(previous, reader.saved, first + number, Names { packed })
    }

    rest = later
    owner = holding.owner else continue
    builder.add(Loose {
      basis: previous.listings[first + number].basis,
      names: Names { packed },
      owner,
    })
  }
}
