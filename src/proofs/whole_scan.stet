// What follows for a whole scan from the claims on its legs and on the JobPool.
part of scanning

// Every job of a scan, by number, and the leg that each one got.
pub spec data WholeScan { previous: Previous, jobs: List<Job>, legs: List<Leg> }

// `walk` proves that a leg carries out its job. The JobPool proves that the jobs are the whole tree
// and those that legs have left, and that each has been finished.
pub spec fn WholeScan.is_finished(self) -> Bool {
  @jobs.size == @legs.size
    and @jobs.first() == Job {}
    and (every number, leg in @legs { leg.carries_out(@jobs[number], @previous) })
    and (every number in 1..@jobs.size {
      any earlier in 0..number { @legs[earlier].rest.has(@jobs[number]) }
    })
    and every number, leg in @legs {
      every job in leg.rest { @jobs[number + 1..].has(job) }
    }
}

pub spec fn WholeScan.has_checked(self, path: [u8]) -> Bool {
  any leg in @legs { leg.has_checked(path) }
}

pub spec fn WholeScan.has_found(self, path: [u8]) -> Bool {
  any leg in @legs { leg.has_found(@previous, path) }
}

// However the walk is cut up, it checks just the top and the subfolders of each folder that it
// lists or reuses.
pub proof fn every_subfolder_is_checked(scan: WholeScan, path: List<u8>) {
  require scan.is_finished(), path.size <= 1 << 48
  claim scan.has_checked(path) == (path.is_empty() or scan.has_found(path))

  prove every number, leg in scan.legs {
    if scan.jobs[number].has(path) or leg.has_found(scan.previous, path) {
      scan.has_checked(path) and (path.is_empty() or scan.has_found(path))
    }
  } by {
    a_due_folder_is_checked(scan, number, path)
  }
}

proof fn a_due_folder_is_checked(scan: WholeScan, number: Int, path: List<u8>) {
  require scan.is_finished(), 0 <= number < scan.jobs.size, path.size <= 1 << 48
  require scan.jobs[number].has(path) or scan.legs[number].has_found(scan.previous, path)
  claim scan.has_checked(path)
  decreases scan.jobs.size - number

  if scan.jobs[number + 1..].find_where(job => job.has(path)) is some(gap) {
    a_due_folder_is_checked(scan, number + 1 + gap, path)
  }
}

// What the drive has for a folder. A still tree has one for each path that can be listed.
pub spec data StillFolder { stamp: Stamp, names: Names }
pub spec data StillTree { folders: SpecMap<List<u8>, StillFolder> }

// `old_names` has the names of each listing in Previous. `carry_over` proves that a folder gets
// them.
pub spec fn Folder.names(self, old_names: [Names]) -> Names? {
  match @contents {
    :listed(_, names) => names
    :reused(number) => old_names.get(number)
  }
}

// What `Walk.visit` proves of a folder, if the drive's answers came from `seen`.
spec fn Folder.is_visit_to(self, seen: StillFolder, previous: Previous) -> Bool {
  match @contents {
    :listed(_, names) => names == seen.names
    :reused(number) => previous.listings.get(number) is some(listing) and any check: Check {
      check.stamp == seen.stamp and listing.basis.allows_reuse(check)
    }
  }
}

pub spec fn WholeScan.is_of(self, tree: StillTree) -> Bool {
  @is_finished() and every leg in @legs {
    (every folder in leg.folders {
      tree.folders.get(folder.path) is some(seen) and folder.is_visit_to(seen, @previous)
    }) and every unread in leg.skipped { not tree.folders.has(unread.path) }
  }
}

// Whether each old listing was saved with its own subfolders, and is right unless its folder has
// changed since.
pub spec fn were_right(previous: Previous, old_names: [Names], tree: StillTree) -> Bool {
  old_names.size == previous.listings.size and every number, listing in previous.listings {
    previous.subfolders_at(number) == subfolders_in(old_names[number].packed)
      and every path: List<u8> {
        if tree.folders.get(path) is some(seen)
            and seen.stamp.device == listing.basis.stamp.device
            and seen.stamp.inode == listing.basis.stamp.inode {
          seen.names == old_names[number] or listing.basis.is_older_than(seen.stamp)
        }
      }
  }
}

pub spec fn WholeScan.gives(self, old_names: [Names], path: [u8], names: Names) -> Bool {
  any leg in @legs {
    any folder in leg.folders { folder.path == path and folder.names(old_names) == names }
  }
}

// On a still tree, a refresh checks the same folders as a first scan, and gives each the same
// names.
pub proof fn a_refresh_finds_what_a_first_scan_does(
  tree: StillTree,
  refresh: WholeScan,
  old_names: [Names],
  first: WholeScan,
  path: List<u8>,
  names: Names,
) {
  require refresh.is_of(tree), were_right(refresh.previous, old_names, tree)
  require first.is_of(tree), first.previous.listings.is_empty(), path.size <= 1 << 48
  claim refresh.has_checked(path) == first.has_checked(path)
  claim refresh.gives(old_names, path, names) == first.gives([], path, names)

  both_check_it(tree, refresh, old_names, first, [], path)
  both_check_it(tree, first, [], refresh, old_names, path)
  a_folder_gets_the_trees_names(tree, refresh, old_names, path)
}

proof fn a_folder_gets_the_trees_names(
  tree: StillTree,
  scan: WholeScan,
  old_names: [Names],
  path: List<u8>,
) {
  require scan.is_of(tree), were_right(scan.previous, old_names, tree), path.size <= 1 << 48
  claim every leg in scan.legs {
    every folder in leg.folders {
      if folder.path == path {
        tree.folders.get(path) is some(seen)
          and folder.names(old_names) == seen.names
          and folder.subfolders(scan.previous) == subfolders_in(seen.names.packed)
      }
    }
  }
}

proof fn both_check_it(
  tree: StillTree,
  one: WholeScan,
  its_names: [Names],
  other: WholeScan,
  other_names: [Names],
  path: List<u8>,
) {
  require one.is_of(tree), were_right(one.previous, its_names, tree)
  require other.is_of(tree), were_right(other.previous, other_names, tree), path.size <= 1 << 48
  claim if one.has_checked(path) { other.has_checked(path) }
  decreases path.size

  every_subfolder_is_checked(one, path)
  if one.legs.first_where(it => it.has_found(one.previous, path)) is some(leg)
      and leg.folders.first_where(it => is_below(it.path, it.subfolders(one.previous), path))
        is some(parent) {
    both_check_it(tree, one, its_names, other, other_names, parent.path)
    a_folder_gets_the_trees_names(tree, one, its_names, parent.path)
    a_folder_gets_the_trees_names(tree, other, other_names, parent.path)
    prove other.has_found(path)
  }
}
