import cores

// Each job leads to two more, until their paths have three letters.
fn work_through() -> List<(Size, List<u8>)> {
  var done = List<(Size, List<u8>)>()
  while next_job() is some((number, job)) {
    _ = tasks.sleep(1ms * (number % 3))
    rest = ["a", "b"].map(letter => Job { path: concat([job.path, letter]) })
    Jobs.finish(number, if job.path.size < 3 { rest } else { [] })
    done.push((number, job.path))
  }

  done
}

test "cores that work at once do each job once, and its order is that of one walk" {
  simulate(() => with Jobs = JobPool() {
    done = cores.map([0, 1, 2], _ => work_through()).flatten()
    pages = Jobs.pages()
    paths = done.sorted_by(job => pages[job.0]).map(job => job.1)
    expect paths.size == 15 and paths == Set.of(paths).keys().sorted()
  })
}

test "a failure ends the scan for every core" with Jobs = JobPool() {
  stop = Stop.top_unread(:contains_itself)
  _ = cores.map([0, 1, 2], _ => if next_job() is not none {
    _ = tasks.sleep(1s)
    Jobs.stop(stop)
  })

  expect Jobs.pages() fails Stop(failure) and failure == stop
}
