// What a refresh starts from: the listings of the index that's already there.
import cores
import io
import ./building { Builder, Loose }
import ./carrying { Carried, Reuse }
import ./index { Index, OwnedSegment }
import ./names { Exclusions }
import ./opening { open_index }
import ./previous { Previous }
import ./sources { Source, sources_of }
import ./tables { Chunk, Reader }
import ./v1/index as v1

// The listings in `previous` are those of the index's segments, one segment after another. An index
// in the first layout has no segments, so its names are loaded instead.
pub type LastScan {
  pub readonly previous: Previous,
  pub readonly index: Index? = none,
  top: List<u8> = [],
  v1_folders: List<v1.Folder> = [],
}

pub fn LastScan.empty() -> LastScan { LastScan { previous: Previous(0) } }

pub spec fn LastScan.is_empty(self) -> Bool {
  @previous.listings.is_empty() and @index is none and @v1_folders.is_empty()
}

// Whether its listings were made without just these names. The first layout left none out.
pub fn LastScan.leaves_out(self, excluded: Exclusions) -> Bool {
  if @index is some(index) { index.root.excluded == excluded } else { excluded.is_empty() }
}

// This counts names that have gone too, but an index that has no others keeps none of those.
pub fn LastScan.has_names_of(self, top: [u8]) -> Bool {
  @top == top and @previous.names_before(@previous.listings.size) > 0
}

// A basis has the time of its listing, so only an index that descends from the same one can share
// it.
pub fn LastScan.shares_listing_with(self, other: LastScan) -> Bool {
  @previous.listings.any(listing => {
    other.previous.find(listing.basis.stamp) is some(number)
      and other.previous.listings[number].basis == listing.basis
  })
}

// A file that's missing or empty has no listings. Any other has to be a sound index, or this fails
// with Unusable.
pub fn LastScan.load(path: Path) -> LastScan {
  stat = io.stat(path) else return LastScan.empty()
  if stat.kind is :file and stat.size == 0 { return LastScan.empty() }

  match take open_index(path) {
    :current(opened) => LastScan.of(opened)
    :v1(opened) => LastScan.of_v1(opened)
  }
}

fn LastScan.of_v1(index: v1.Index) -> LastScan {
  folders = index.folders()
  var previous = Previous(folders.size)
  for folder in folders {
    previous.add(folder.basis, folder.names.count(), folder.names.packed_subfolders())
  }

  previous.offer_all(List.filled(folders.size, false), (_, number) => folders[number].names)
  LastScan { previous, top: index.summary.top, v1_folders: folders }
}

// A smaller index is read in less time than it takes to start the cores.
const size_worth_sharing = 1 << 20

type Chore = load | check([Chunk])

// Checks the whole index, since the next one may keep any part of it.
fn LastScan.of(take index: Index) -> LastScan {
  chunks = index.root.chunks()
  if index.size < size_worth_sharing {
    check_chunks(index, chunks)
    return LastScan { previous: load_listings(index), top: index.root.top, index }
  }

  var chores: List<Chore> = [:load]
  for batch in chunks.chunks(16) { chores.push(:check(batch)) }

  var results = cores.map(chores, chore => do_chore(index, chore))
  previous = results.swap_remove(0) else panic("the first chore loads the listings")
  LastScan { previous, top: index.root.top, index }
}

fn do_chore(index: Index, chore: Chore) -> Previous? {
  :check(chunks) = chore else return load_listings(index)
  check_chunks(index, chunks)
  none
}

fn check_chunks(index: Index, chunks: [Chunk]) {
  var reader = Reader(index.file)
  for chunk in chunks { _ = reader.chunk(chunk) }
}

fn load_listings(index: Index) -> Previous {
  var previous = Previous(index.root.segments.sum(owned => owned.segment.listing_count))
  var reader = Reader(index.file), is_gone = List<Bool>()
  all = sources_of(index.root.segments)
  for at, source in all {
    load_rows(source, edit reader, edit previous)
    OwnedSegment { segment, ownership } = index.root.segments[at]
    is_gone.grow_by(segment.listing_count, false)
    ownership.each_gone(edit reader, segment.listing_count, segment.name_count, (number, _, _) => {
      is_gone[source.first + number] = true
    })
  }

  previous.offer_all(
    is_gone,
    (listings, number) => sources.names_of(all, listings, edit reader, number),
  )
  previous
}

fn load_rows(source: Source, edit reader: Reader, edit previous: Previous) {
  // So the numbers that a walk reuses are those that the sources go by.
  require previous.listings.size == source.first

  source.segment.each_listing(edit reader, (basis, name_count, subfolders) => {
    previous.add(basis, name_count, subfolders)
  })
}

// Returns the segments that are kept, and adds the other reused listings to the builder.
pub fn LastScan.carry_over(
  self,
  reused: [Reuse],
  edit builder: Builder,
  purges: Bool,
) -> List<Carried> {
  if @index is some(index) {
    var reader = Reader(index.file)
    return carrying.carry_over(
      sources_of(index.root.segments),
      @previous,
      edit reader,
      reused,
      edit builder,
      purges,
    )
  }

  @copy_from_v1(reused, edit builder)
  []
}

fn LastScan.copy_from_v1(self, reused: [Reuse], edit builder: Builder) {
  claim every reuse in reused {
    any loose in builder.added {
      loose.owner == reuse.owner and @v1_folders.get(reuse.listing)?.names == loose.names
    }
  }

  for reuse in reused {
    basis = @previous.listings[reuse.listing].basis
    builder.add(Loose { basis, names: @v1_folders[reuse.listing].names, owner: reuse.owner })
  }
}
