// Scans a tree on several cores, and makes the root of its index. New chunks go to Output.
import cores
import crc
import ./building { Builder, Built, Loose, Weights }
import ./carrying { Reuse }
import ./folder_pages { page_of }
import ./index { OwnedSegment, Root }
import ./jobs { JobPool, Jobs, next_job }
import ./last_scan { LastScan }
import ./names { Exclusions }
import ./owners { Owner, Ownership }
import ./scanning { Folder, Job, Leg, Stop, Unread }
import ./tables { Table, TableWriter }

// Opening and closing a folder takes a lock in the runtime, so more cores would mostly wait for it.
const max_cores = 4

// An Owner has a byte for its position in a leg.
type LegSize = Int where 1 <= it <= 256

// Tests make these small, to reach every case with a small tree.
pub data Sizes { leg: LegSize = 128, weights: Weights = Weights {} }

// `skipped` is in order of depth, and then of path.
pub data Scan {
  root: Root,
  skipped: List<Unread>,
  name_count: Int,
  folder_count: Int,
  reused_count: Int,
  purges: Bool,  // whether names that have gone must leave the file
}

// What one core has found. Until the scan is over, an Owner's page is the number of its job.
data Share {
  pages: List<(Size, List<u8>)> = [],
  reused: List<Reuse> = [],
  built: List<Built> = [],
  loose: List<Loose> = [],
  skipped: List<Unread> = [],
  started_at: Moment? = none,
}

// `walk` does a job's first leg, of up to so many folders, on a drive that leaves out `excluded`.
// `top` is the tree's absolute path.
pub fn scan(
  top: [u8],
  excluded: Exclusions,
  last: LastScan,
  sizes: Sizes,
  walk: concurrent fn(Job, Int) -> Leg fails Stop,
) -> Scan {
  claim if succeeds { result.root.excluded == excluded }

  var (shares, page_by_job) = with Jobs = JobPool() {
    // A small tree is done in one leg, which takes less time than starting the cores.
    var found: List<Share> = [do_jobs(sizes, max_jobs: 1, walk)]
    if not Jobs.is_over() {
      workers = List.filled(min(cores.count(), max_cores), Int.max_value())
      found.append(cores.map(workers, max_jobs => do_jobs(sizes, max_jobs, walk)))
    }

    (found, Jobs.pages())
  }

  var skipped = shares.flat_map(share => share.skipped)
  skipped.sort_by(
    unread => (unread.path.count(byte => byte == '/'), unread.path.replace("/", "\0"))
  )

  // The index may be shared, so the names of a folder that has become private mustn't linger in it.
  private_checksum = checksum_of_private(skipped)
  purges = last.index is some(opened)
    and (opened.root.top != top
      or (private_checksum is not none and private_checksum != opened.root.private_checksum))
  reused_count = shares.sum(share => share.reused.size)
  built = gather_segments(last, edit shares, sizes.weights, purges)

  root = Root {
    top,
    started_at: shares.filter_map(share => share.started_at)[0],
    skipped_count: skipped.size,
    folder_pages: save_pages(shares, page_by_job),
    segments: built.map(one => with_ownership(one, page_by_job)),
    private_checksum,
    excluded,
  }

  Scan {
    root,
    skipped,
    name_count: built.sum(one => one.holdings.sum(it => it.name_count * Int(it.owner is not none))),
    folder_count: built.sum(one => one.holdings.count(it => it.owner is not none)),
    reused_count,
    purges,
  }
}

fn checksum_of_private(skipped: [Unread]) -> u32? {
  private = skipped.filter(unread => unread.obstacle is :failed(:denied))
  if private.is_empty() { return none }

  crc.crc32c(0, private.flat_map(unread => concat([unread.path, [0]])))
}

// It doesn't fail, since that would cancel the other cores' calls to the drive.
fn do_jobs(sizes: Sizes, max_jobs: Int, walk: fn(Job, Int) -> Leg fails Stop) -> Share {
  // A job is only finished once it has been walked, and all that its leg left goes to the pool.
  claim before Jobs.finish(number, rest) {
    last next_job returned offer
      and offer is some((taken, job))
      and taken == number
      and last walk_leg(walked, _, _) returned leg
      and walked == job
      and leg.rest == rest
  }

  var share = Share {}, builder = Builder(sizes.weights)
  while share.pages.size < max_jobs and next_job() is some((number, job)) {
    leg = walk_leg(job, sizes.leg, walk) catch stop {
      Jobs.stop(stop)
      break
    }

    Leg { folders, skipped, rest } = take leg
    Jobs.finish(number, rest)
    if number == 0 { share.started_at = folders[0].confirmed_at }
    share.pages.push((number, page_of(job.path, folders)))
    share.skipped.append(skipped)
    hand_out(folders, u32(number), edit share.reused, edit builder)
  }

  (share.built, share.loose) = builder.finish_heavy()
  share
}

fn hand_out(
  take folders: List<Folder>,
  page: u32,
  edit reused: List<Reuse>,
  edit builder: Builder,
) {
  // Each folder becomes the owner of its own listing.
  claim every position, folder in folders {
    is_handed_out(folder, page, position, reused, builder.added)
  }

  for position, folder in take folders {
    owner = Owner { depth: u32(folder.depth), page, position: u8(position) }
    match take folder.contents {
      :reused(listing) => reused.push(Reuse { listing: u32(listing), owner })
      :listed(basis, names) => builder.add(Loose { basis, names, owner })
    }
  }
}

spec fn is_handed_out(
  folder: Folder,
  page: u32,
  position: Int,
  reused: [Reuse],
  added: [Loose],
) -> Bool {
  match folder.contents {
    :reused(listing) => any it in reused {
      it.owner.page == page and it.owner.position == position and it.listing == listing
    }
    :listed(basis, names) => any it in added {
      it.owner.page == page
        and it.owner.position == position
        and it.basis == basis
        and it.names == names
    }
  }
}

// A claim can name this call, but not a parameter's.
fn walk_leg(job: Job, size: Int, walk: fn(Job, Int) -> Leg fails Stop) -> Leg { walk(job, size) }

// Returns the segments that have every folder's listing: old ones that are still of use, and new.
fn gather_segments(
  last: LastScan,
  edit shares: List<Share>,
  weights: Weights,
  purges: Bool,
) -> List<Built> {
  var builder = Builder(weights), new = List<Built>(), reused = List<Reuse>()
  for edit share in shares {
    new.append(share.built.take())
    reused.append(share.reused.take())
    for listing in take share.loose.take() { builder.add(listing) }
  }

  var kept = List<Built>()
  for carried in take last.carry_over(reused, edit builder, purges) {
    kept.push(Built { segment: carried.source.segment, holdings: take carried.holdings })
  }

  kept + new + builder.finish()
}

fn with_ownership(take built: Built, page_by_job: [u32]) -> OwnedSegment {
  for edit holding in built.holdings {
    if edit holding.owner is some(owner) { owner.page = page_by_job[owner.page] }
  }

  OwnedSegment { segment: built.segment, ownership: Ownership.save(built.holdings) }
}

fn save_pages(shares: [Share], page_by_job: [u32]) -> Table {
  var pages = List<[u8]>.filled(page_by_job.size, []), table = TableWriter()
  for share in shares {
    for (job, page) in share.pages { pages[page_by_job[job]] = page }
  }

  for page in pages { table.add(page) }
  table.finish()
}
