// What follows for a whole scan from the claims on its legs and on the JobPool.
part of scanning

// Every job of a scan, by number, and the leg that each one got.
pub spec data WholeScan { previous: Previous, jobs: List<Job>, legs: List<Leg> }

// `walk` proves that a leg carries out its job. The JobPool proves that the jobs are the whole tree
// and those that legs have left, and that each has been finished.
pub spec fn WholeScan.is_finished(self) -> Bool {
  @jobs.size == @legs.size
    and @jobs.first() == Job {}
    and (every number, leg in @legs { leg.carries_out(@jobs[number], @previous) })
    and (every number in 1..@jobs.size {
      any earlier in 0..number { @legs[earlier].rest.has(@jobs[number]) }
    })
    and every number, leg in @legs {
      every job in leg.rest { @jobs[number + 1..].has(job) }
    }
}

pub spec fn WholeScan.has_checked(self, path: [u8]) -> Bool {
  any leg in @legs { leg.has_checked(path) }
}

pub spec fn WholeScan.has_found(self, path: [u8]) -> Bool {
  any leg in @legs { leg.has_found(@previous, path) }
}

// However the walk is cut up, it checks just the top and the subfolders of each folder that it
// lists or reuses.
pub proof fn every_subfolder_is_checked(scan: WholeScan, path: List<u8>) {
  require scan.is_finished(), path.size <= 1 << 48
  claim scan.has_checked(path) == (path.is_empty() or scan.has_found(path))

  prove every number, leg in scan.legs {
    if scan.jobs[number].has(path) or leg.has_found(scan.previous, path) {
      scan.has_checked(path) and (path.is_empty() or scan.has_found(path))
    }
  } by {
    a_due_folder_is_checked(scan, number, path)
    a_due_folder_was_found(scan, number, path)
  }

  prove scan.jobs[0].has(path) == path.is_empty()
}

proof fn a_due_folder_is_checked(scan: WholeScan, number: Int, path: List<u8>) {
  require scan.is_finished(), 0 <= number < scan.jobs.size, path.size <= 1 << 48
  require scan.jobs[number].has(path) or scan.legs[number].has_found(scan.previous, path)
  claim scan.has_checked(path)
  decreases scan.jobs.size - number

  if scan.jobs[number + 1..].find_where(job => job.has(path)) is some(gap) {
    a_due_folder_is_checked(scan, number + 1 + gap, path)
  }
}

proof fn a_due_folder_was_found(scan: WholeScan, number: Int, path: List<u8>) {
  require scan.is_finished(), 0 <= number < scan.jobs.size, path.size <= 1 << 48
  require scan.jobs[number].has(path) or scan.legs[number].has_found(scan.previous, path)
  claim path.is_empty() or scan.has_found(path)
  decreases number

  if scan.legs[..number].find_where(leg => any_has(leg.rest, path)) is some(earlier) {
    a_due_folder_was_found(scan, earlier, path)
  }
}
