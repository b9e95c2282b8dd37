// Walks a tree depth first, and collects the names in each of its folders. The walk is cut into
// short legs, so that several cores can share it.
part proofs/scanning, proofs/whole_scan

import system { FsError }
import ./drive { Drive }
import ./names { Names, subfolders_in }
import ./previous { Previous }
import ./reuse { Basis, Check, Stamp }

// A leg ends once it has listed this many bytes of names, so that large folders are shared out too.
const max_listed_size = 256 * 1024

// A job has a copy of its path, which is opened afresh and saved in the index. So past this size,
// a few subfolders aren't worth a job of their own.
const max_cheap_path_size = 1024

// A reused listing is given by its number in Previous.
pub type Contents = listed(Basis, Names) | reused(Size)

pub data Folder {
  depth: Size,
  name_start: Size,  // the size of its parent's path
  name: List<u8>,    // with a slash at the end, or empty for the top
  contents: Contents,
  confirmed_at: Moment,                        // when these were last known to be its names
  path: ProofOnly<List<u8>> = proof_only([]),  // the one that was opened
}

pub type Obstacle = failed(FsError) | contains_itself

// False if it says something about the folder, as when it's private or has just been removed. If
// the drive itself is failing, an index without the folder would be worse than the old index.
fn Obstacle.is_drive_failure(self) -> Bool {
  self is not (:contains_itself | :failed(:denied | :missing | :not_folder | :link))
}

// A folder that couldn't be listed. If it's skipped, its name is indexed, but nothing inside it.
pub data Unread { path: List<u8>, obstacle: Obstacle }

// A folder that's deleted at just the wrong time can give any error, such as NFS's ESTALE.
fn Unread.of(path: [u8], obstacle: Obstacle) -> Unread {
  has_gone = obstacle.is_drive_failure() and Drive.has_gone(path)
  Unread { path, obstacle: if has_gone { :failed(:missing) } else { obstacle } }
}

// Why a scan can't go on.
pub type Stop =
  | top_moved             // Its path no longer leads to it, so no other path can be confirmed.
  | top_unread(Obstacle)  // It couldn't be listed, and it can't be skipped.
  | drive_failed(Unread)  // This subfolder would have been skipped with `keeps_going`.

// What's still to be walked of the folder at `path`, such as a/b/, and perhaps of its ancestors,
// with the deepest first. `above` has the stamps of them all. `Job {}` stands for the whole tree.
pub data Job { path: List<u8> = [], above: List<Stamp> = [], backlogs: List<Backlog> = [] }

// Some subfolders of one folder, whose path is the start of its job's.
pub data Backlog { path_size: Size, depth: Size, subfolders: List<u8> }

// The start of a job's walk. The jobs in `rest` carry on from where it stopped, in order.
pub data Leg { folders: List<Folder> = [], skipped: List<Unread> = [], rest: List<Job> = [] }

// A folder on the way to the one that's being visited. `done` is an offset in `subfolders`.
data Level {
  path_size: Size,
  depth: Size,
  subfolders: List<u8>,
  done: Size = 0,
  path: ProofOnly<List<u8>>,
}

type Walk {
  path: List<u8>,
  above: List<Stamp>,
  levels: List<Level> = [],
  leg: Leg = Leg {},
  listed_size: Int = 0,
}
  claim every level in @levels {
    level.depth > 0
      and level.done <= level.subfolders.size
      and level.path_size <= @path.size
      and level.path == @path[..level.path_size]
  }
  claim every deeper in 0..@levels.size {
    every at in 0..deeper { @levels[at].path_size <= @levels[deeper].path_size }
  }

// Checks up to `max_folders` folders, and lists those whose old listings can't be reused. Fails
// with a Stop.
pub fn walk(job: Job, previous: Previous, keeps_going: Bool, max_folders: Int) -> Leg {
  // The job's folders, and the subfolders of each folder that's listed or reused, are all checked
  // or left to another job. No other folder is.
  claim if succeeds { result.carries_out(job, previous) }

  // To be checked, a folder has to be opened, and no other is.
  claim if succeeds {
    every path: List<u8> { result.has_checked(path) == (Drive.open(path, _) called) }
  }

  // Below the top, only a folder that the drive doesn't say has gone can stop the scan.
  claim if fails Stop(stop) {
    match stop {
      :top_moved => true
      :top_unread(_) => job.above.is_empty()
      :drive_failed(unread) => Drive.has_gone(unread.path) returned false
    }
  }

  var walk = Walk { path: job.path, above: job.above }
  if job.above.is_empty() {
    stamp = walk.visit(previous, 0) catch Obstacle(obstacle) { fail Stop.top_unread(obstacle) }
    walk.enter(previous, stamp)
  } else {
    for backlog in reverse job.backlogs { walk.resume(backlog) }
  }

  while walk.leg.folders.size < max_folders and walk.listed_size < max_listed_size {
    invariant every path: List<u8> {
      (walk.leg.has_checked(path) or is_ahead(walk.levels, path))
        == (job.has(path) or walk.leg.has_found(previous, path))
    }

    invariant every path: List<u8> { walk.leg.has_checked(path) == (Drive.open(path, _) called) }

    name_start = walk.advance() else break
    stamp = walk.visit(previous, name_start) catch Obstacle(obstacle) {
      unread = Unread.of(walk.path, obstacle)
      if unread.obstacle.is_drive_failure() and not keeps_going { fail Stop.drive_failed(unread) }

      walk.leg.skipped.push(unread)
      continue
    }

    walk.enter(previous, stamp)
  }

  walk.leg.rest = walk.remaining_jobs()
  take walk.leg
}

fn Walk.resume(edit self, backlog: Backlog) {
  require backlog.depth > 0, (@levels.last()?.path_size else 0) <= backlog.path_size <= @path.size
  claim every path: List<u8> {
    is_ahead(@levels, path) == (is_ahead(old @levels, path) or backlog.has(@path, path))
  }

  Backlog { path_size, depth, subfolders } = backlog
  @levels.push(Level { path_size, depth, subfolders, path: proof_only(@path[..path_size]) })
}

// Moves to the next folder, and returns where its name starts in the path.
fn Walk.advance(edit self) -> Size? {
  claim every path: List<u8> {
    is_ahead(old @levels, path)
      == (is_ahead(@levels, path) or (result is not none and path == @path))
  }

  loop {
    edit level = try @levels.last()
    if level.subfolders[level.done..].find('/') is some(size) {
      @above.truncate(level.depth)
      @path.truncate(level.path_size)
      @path.extend(level.subfolders[level.done..level.done + size + 1])
      level.done += size + 1
      return level.path_size
    }

    @levels.pop()
  }
}

// Goes into the folder that was just visited. A change in a subfolder leaves its parent's times
// alone, so it makes no difference here whether the parent was listed or reused.
fn Walk.enter(edit self, previous: Previous, stamp: Stamp) {
  claim every path: List<u8> {
    is_ahead(@levels, path)
      == (is_ahead(old @levels, path)
        or is_below(@path, @leg.folders[@leg.folders.size - 1].subfolders(previous), path))
  }

  subfolders = match @leg.folders[@leg.folders.size - 1].contents {
    :listed(_, names) => {
      @listed_size += names.packed.size
      names.packed_subfolders()
    }
    :reused(number) => copy previous.subfolders_of(number)
  }

  @above.push(stamp)
  @levels.push(Level {
    path_size: @path.size,
    depth: @above.size,
    subfolders,
    path: proof_only(@path),
  })
}

fn Walk.remaining_jobs(self) -> List<Job> {
  claim every path: List<u8> { any_has(result, path) == is_ahead(@levels, path) }

  var jobs = List<Job>()
  for level in reverse @levels {
    // A long list is cut in two, or else only one core at a time could work on it.
    rest = level.subfolders[level.done..]
    is_long = rest.count(byte => byte == '/') > @leg.folders.size
    cut = if is_long { rest.size / 2 + rest[rest.size / 2..].find_or_end('/') + 1 } else { 0 }
    (front, back) = (rest[..cut], rest[cut..])
    proof a_cut_loses_no_subfolder(level.path, rest, cut)
    joins_last = not is_long and level.path_size > max_cheap_path_size
    @add_backlog(level, front, joins_last, edit jobs)
    @add_backlog(level, back, joins_last, edit jobs)
  }

  jobs
}

fn Walk.add_backlog(self, level: Level, subfolders: [u8], joins_last: Bool, edit jobs: List<Job>) {
  proved require level.depth > 0, level.path_size <= @path.size
  proved require every job in jobs { job.goes_through(@path[..level.path_size]) }
  claim every job in jobs { job.goes_through(@path[..level.path_size]) }
  claim every path: List<u8> {
    any_has(jobs, path)
      == (any_has(old jobs, path) or is_below(@path[..level.path_size], subfolders, path))
  }

  if subfolders.is_empty() { return }

  backlog = Backlog { path_size: level.path_size, depth: level.depth, subfolders }
  if joins_last and not jobs.is_empty() {
    jobs[jobs.size - 1].backlogs.push(backlog)
  } else {
    jobs.push(Job {
      path: @path[..level.path_size],
      above: @above[..level.depth],
      backlogs: [backlog],
    })
  }
}

// Adds the folder at `path` to the leg, and returns its stamp. Fails with an Obstacle if that
// folder can't be listed, or with a Stop if the top has moved.
fn Walk.visit(edit self, previous: Previous, name_start: Size) -> Stamp {
  claim Drive.open(@path, _) called
  claim before Drive.open(opened, _) { opened == old @path }
  claim if fails {
    identical(@leg, old @leg)
  } else {
    @leg.folders.last() is some(added)
      and added.path == @path
      and identical(@leg.folders, old @leg.folders + [added])
  }

  // The clock is read before the folder is opened, and again between that and any listing.
  claim before Drive.open(_, as_of) {
    Clock.now.calls.size == 1 and Clock.now.calls[0].result == as_of
  }

  claim before Drive.list() { Drive.open.calls.size == 1 and Clock.now.calls.size == 2 }

  // The first reading is when it was confirmed, so even a slow drive can't make that too late.
  claim if succeeds {
    @leg.folders.last()?.confirmed_at == Clock.now.calls[0].result
  }

  // A folder is either listed now, or gets an old listing that may be reused.
  claim if succeeds and @leg.folders.last() is some(added) {
    any Drive.open(_, _) returned answer {
      answer is :ok(stamp, timekeeper)
        and Clock.now.calls[1].result is some(at)
        and match added.contents {
          :listed(basis, names) => basis.stamp == stamp
            and basis.listed_at == at
            and any Drive.list() returned listed { listed == :ok(names) }
          :reused(number) => number < previous.listings.size
            and previous.listings[number].basis.allows_reuse(Check { stamp, timekeeper, at })
        }
    }
  }

  confirmed_at = Clock.now()
  check = match Drive.open(@path, confirmed_at) {
    :ok(stamp, timekeeper) => Check { stamp, timekeeper, at: Clock.now() }
    :top_moved => fail Stop.top_moved
    :failed(reason) => fail Obstacle.failed(reason)
    :timed_out | :canceled | :malformed => panic("a scan has no time limit, and isn't canceled")
  }

  // A mount or a file server can put a folder inside itself. Whole stamps are compared because a
  // server can also give two different folders one inode number.
  if @above.has(check.stamp) { fail Obstacle.contains_itself }

  earlier = previous.find(check.stamp)
  contents: Contents = if earlier is some(number)
      and previous.listings[number].basis.allows_reuse(check) {
    :reused(number)
  } else {
    :listed(Basis(check, earlier.map(number => previous.listings[number].basis)), list())
  }

  name = @path[name_start..]
  @leg.folders.push(Folder {
    depth: @above.size,
    name_start,
    name,
    contents,
    confirmed_at,
    path: proof_only(@path),
  })

  check.stamp
}

fn list() -> Names {
  match Drive.list() {
    :ok(names) => names
    :failed(reason) => fail Obstacle.failed(reason)
    :timed_out | :canceled | :malformed => panic("a scan has no time limit, and isn't canceled")
  }
}
