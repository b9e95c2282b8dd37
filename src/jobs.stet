// Shares out the jobs of a scan among cores, and works out the order of their legs afterward.
import tasks
import ./scanning { Job, Stop }

const pool_changed = tasks.Notify.new()

// Jobs are numbered as they arrive. `rests` has the range of numbers that carry on from each one.
// The claims use `all`, which has every job by number, and `finished`.
pub type JobPool {
  waiting: List<(Size, Job)> = [(0, Job {})],
  taken: List<Size> = [],
  rests: List<(Size, Size)> = [(0, 0)],
  failure: Stop? = none,
  all: ProofOnly<List<Job>> = proof_only([Job {}]),
  finished: ProofOnly<List<Size>> = proof_only([]),
}
  claim @all.size == @rests.size and @all.first() == Job {}
  claim every pair in @waiting { @all.get(pair.0) == pair.1 }

  // No job is lost.
  claim every number in 0..@all.size {
    @finished.has(number) or @taken.has(number) or any pair in @waiting { pair.0 == number }
  }

pub locked port Jobs = JobPool { take_job, is_over, has_news, finish, stop, pages }

pub fn JobPool.new() -> JobPool { JobPool {} }

type Offer = job(Size, Job) | wait | over

fn JobPool.is_over(self) -> Bool {
  (@waiting.is_empty() and @taken.is_empty()) or @failure is not none
}

fn JobPool.has_news(self) -> Bool { @is_over() or not @waiting.is_empty() }

fn JobPool.take_job(edit self) -> Offer {
  claim if result is :job(number, job) { @all.get(number) == job }

  if @is_over() { return :over }

  (number, job) = @waiting.pop() else return :wait
  @taken.push(number)
  :job(number, job)
}

// Waits for a job, and returns it with its number. Returns none once the scan is over.
pub fn next_job() -> (Size, Job)? {
  loop {
    match take Jobs.take_job() {
      :job(number, job) => return (number, job)
      :over => return none
      :wait => _ = pool_changed.wait_until(forever, () => Jobs.has_news())
    }
  }
}

fn JobPool.finish(edit self, number: Size, take rest: List<Job>) {
  require @taken.has(number)
  claim @all == old @all + rest and @finished == old @finished + [number]

  first = @rests.size
  @rests[number] = (first, first + rest.size)
  @rests.grow_by(rest.size, (0, 0))
  @taken.retain(other => other != number)
  @all = proof_only(@all + rest)
  @finished = proof_only(@finished + [number])

  // A core only waits while there are no jobs.
  if @waiting.is_empty() { pool_changed.wake_all() }
  while rest.pop() is some(job) {
    invariant every other in 0..@all.size {
      first <= other < first + rest.size
        or @finished.has(other)
        or @taken.has(other)
        or any pair in @waiting { pair.0 == other }
    }

    @waiting.push((first + rest.size, job))
  }
}

fn JobPool.stop(edit self, take failure: Stop) {
  if @failure is none { @failure = failure }
  pool_changed.wake_all()
}

// Returns each job's position in a walk of the whole tree, or fails as the scan did.
fn JobPool.pages(self) -> List<u32> fails Stop {
  require @is_over()

  // An index needs these, so none is made until every job is done.
  claim if succeeds {
    every number in 0..@all.size { @finished.has(number) }
  }

  if @failure is some(stop) { fail stop }

  var pages = List<u32>.filled(@rests.size, 0), ahead: List<Size> = [0], count: u32 = 0
  while ahead.pop() is some(number) {
    pages[number] = count
    count += 1
    for next in reverse @rests[number].0..@rests[number].1 { ahead.push(next) }
  }

  pages
}
