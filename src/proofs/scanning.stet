// The terms in which the walk's claims say that every subfolder is checked.
part of scanning

// Whether `path` is that of one of these subfolders of `parent`.
pub spec fn is_below(parent: [u8], subfolders: [u8], path: [u8]) -> Bool {
  claim if result { path.size > parent.size }

  end = subfolders.find('/') else return false
  path == parent + subfolders[..end + 1] or is_below(parent, subfolders[end + 1..], path)
}

pub spec fn Backlog.has(self, job_path: [u8], path: [u8]) -> Bool {
  @path_size <= job_path.size and is_below(job_path[..@path_size], @subfolders, path)
}

pub spec fn Job.has(self, path: [u8]) -> Bool {
  if @above.is_empty() {
    path == @path
  } else {
    any backlog in @backlogs { backlog.has(@path, path) }
  }
}

// Whether the job could take on a backlog of the folder at `path`.
spec fn Job.goes_through(self, path: [u8]) -> Bool {
  not @above.is_empty() and path.size <= @path.size and @path[..path.size] == path
}

pub spec fn any_has(jobs: [Job], path: [u8]) -> Bool {
  any job in jobs { job.has(path) }
}

spec fn is_ahead(levels: [Level], path: [u8]) -> Bool {
  any level in levels {
    level.done <= level.subfolders.size
      and is_below(level.path, level.subfolders[level.done..], path)
  }
}

pub spec fn Folder.subfolders(self, previous: Previous) -> [u8] {
  match @contents {
    :listed(_, names) => subfolders_in(names.packed)
    :reused(number) => previous.subfolders_at(number)
  }
}

// Whether the folder was listed, reused or reported as skipped.
pub spec fn Leg.has_checked(self, path: [u8]) -> Bool {
  (any folder in @folders { folder.path == path }) or any unread in @skipped { unread.path == path }
}

// Whether it's a subfolder of one that was listed or reused.
pub spec fn Leg.has_found(self, previous: Previous, path: [u8]) -> Bool {
  any folder in @folders { is_below(folder.path, folder.subfolders(previous), path) }
}

pub spec fn Leg.carries_out(self, job: Job, previous: Previous) -> Bool {
  every path: List<u8> {
    (@has_checked(path) or any_has(@rest, path)) == (job.has(path) or @has_found(previous, path))
  }
}

proof fn a_cut_loses_no_subfolder(parent: [u8], subfolders: [u8], cut: Int) {
  require 0 <= cut <= subfolders.size, cut == 0 or subfolders[cut - 1] == '/'
  claim every path: List<u8> {
    is_below(parent, subfolders, path)
      == (is_below(parent, subfolders[..cut], path) or is_below(parent, subfolders[cut..], path))
  }

  if cut > 0 and subfolders.find('/') is some(end) {
    a_cut_loses_no_subfolder(parent, subfolders[end + 1..], cut - end - 1)
  }
}
