// Scans a tree on several cores, and makes the root of its index. New chunks go to Output.
import cores
import ./building { Builder, Built, Loose, Weights }
import ./folder_pages { page_of }
import ./index { OwnedSegment, Root }
import ./jobs { JobPool, Jobs, next_job }
import ./last_scan { LastScan }
import ./owners { Holding, Owner, Ownership }
import ./scanning { Job, Leg, Unread }
import ./tables { Table, TableWriter }

// Opening and closing a folder takes a lock in the runtime, so more cores would mostly wait for it.
const max_cores = 4

// An Owner has a byte for its position in a leg.
type LegSize = Int where 1 <= it <= 256

// Tests make these small, to reach every case with a small tree.
pub data Sizes { leg: LegSize = 128, weights: Weights = Weights {} }

// `skipped` is in order of depth, and then of path.
pub data Scan {
  root: Root,
  skipped: List<Unread>,
  name_count: Int,
  folder_count: Int,
  reused_count: Int,
}

// What one core has found. Until the scan is over, an Owner's page is the number of its job.
data Share {
  pages: List<(Size, List<u8>)> = [],
  reused: List<(u32, Owner)> = [],
  built: List<Built> = [],
  loose: List<Loose> = [],
  skipped: List<Unread> = [],
  started_at: Moment? = none,
}

// `walk` does a job's first leg, of up to so many folders. `top` is the tree's absolute path.
pub fn scan(
  top: [u8],
  last: LastScan,
  sizes: Sizes,
  walk: concurrent fn(Job, Int) -> Leg fails Unread,
) -> Scan {
  var (shares, page_by_job) = with Jobs = JobPool() {
    workers = List.filled(min(cores.count(), max_cores), sizes)
    (cores.map(workers, its_sizes => do_jobs(its_sizes, walk)), Jobs.pages())
  }

  built = gather_segments(last, edit shares, sizes.weights)
  var skipped = shares.flat_map(share => share.skipped)
  skipped.sort_by(
    unread => (unread.path.count(byte => byte == '/'), unread.path.replace("/", "\0"))
  )

  root = Root {
    top,
    started_at: shares.filter_map(share => share.started_at)[0],
    skipped_count: skipped.size,
    folder_pages: save_pages(shares, page_by_job),
    segments: built.map(one => with_ownership(one, page_by_job)),
  }

  Scan {
    root,
    skipped,
    name_count: built.sum(one => one.holdings.sum(it => it.name_count * Int(it.owner is not none))),
    folder_count: built.sum(one => one.holdings.count(it => it.owner is not none)),
    reused_count: shares.sum(share => share.reused.size),
  }
}

// It doesn't fail, since that would cancel the other cores' calls to the drive.
fn do_jobs(sizes: Sizes, walk: fn(Job, Int) -> Leg fails Unread) -> Share {
  var share = Share {}, builder = Builder(sizes.weights)
  while next_job() is some((number, job)) {
    leg = walk(job, sizes.leg) catch unread {
      Jobs.stop(unread)
      break
    }

    Leg { folders, skipped, rest } = take leg
    Jobs.finish(number, rest)
    if number == 0 { share.started_at = folders[0].confirmed_at }
    share.pages.push((number, page_of(job.path, folders)))
    share.skipped.append(skipped)
    for position, folder in take folders {
      owner = Owner { depth: u32(folder.depth), page: u32(number), position: u8(position) }
      match take folder.contents {
        :reused(listing) => share.reused.push((u32(listing), owner))
        :listed(basis, names) => builder.add(Loose { basis, names, owner })
      }
    }
  }

  (share.built, share.loose) = builder.finish_heavy()
  share
}

// Returns the segments that have every folder's listing: old ones that are still of use, and new.
fn gather_segments(last: LastScan, edit shares: List<Share>, weights: Weights) -> List<Built> {
  var holdings = List.filled_by(last.previous.listings.size, listing => {
    Holding { name_count: last.previous.name_count_of(listing), owner: none }
  })

  var builder = Builder(weights), built = List<Built>()
  for edit share in shares {
    built.append(share.built.take())
    for listing in take share.loose.take() { builder.add(listing) }
    for (listing, owner) in share.reused {
      if last.index is not none and holdings[listing].owner is none {
        holdings[listing].owner = owner
      } else {
        // It's in no segment, or else it's mounted in two places, and needs a second listing.
        basis = last.previous.listings[listing].basis
        builder.add(Loose { basis, names: last.names_of(listing), owner })
      }
    }
  }

  var first = 0
  for owned in last.index?.root.segments else [] {
    its_holdings = holdings[first..first + owned.segment.listing_count]
    if its_holdings.any(holding => holding.owner is not none) {
      built.push(Built { segment: owned.segment, holdings: its_holdings })
    }

    first += its_holdings.size
  }

  built + builder.finish()
}

fn with_ownership(take built: Built, page_by_job: [u32]) -> OwnedSegment {
  for edit holding in built.holdings {
    if edit holding.owner is some(owner) { owner.page = page_by_job[owner.page] }
  }

  OwnedSegment { segment: built.segment, ownership: Ownership.save(built.holdings) }
}

fn save_pages(shares: [Share], page_by_job: [u32]) -> Table {
  var pages = List<[u8]>.filled(page_by_job.size, []), table = TableWriter()
  for share in shares {
    for (job, page) in share.pages { pages[page_by_job[job]] = page }
  }

  for page in pages { table.add(page) }
  table.finish()
}
