// How a refresh saves the index: where it's kept, whatever stops it, and beside other runs.
import server/scenarios {
  check_all_or_nothing, check_concurrent, read_file, remove_file, run_command, wait, write_file,
}
import ../main { with_files }
import ./disk {
  Access, add_long_names, among_chunks, index_access, index_bytes, make_link, set_index_access,
}
import ./pausing { at_each_pause }
import ./running { failed, found, printed, rebuild, run_refresh, run_search }
import ./scenes { all_listed, small_share, with_gone_name, with_stale_index }

with scenarios

// What these print shows which index is there.
const probes: List<Text> = ["search index plan", "search index new"]

// Anyone may read the index, and the next refresh either adds to it or replaces it.
fn with_shared_index(is_added_to: Bool, scene: fn()) {
  if is_added_to {
    with_gone_name(() => share_index_and(scene))
  } else {
    with_stale_index(() => share_index_and(scene))
  }
}

fn share_index_and(scene: fn()) {
  set_index_access(Access { mode: 0o644 })
  scene()
}

test "a file that isn't an index is left alone, unless it's empty" {
  with_files(small_share, () => {
    expect run_command("refresh share/plan.txt share {each("", "--rebuild")}")
      == failed("share/plan.txt: it isn't an index")
    expect read_file("share/plan.txt") == "mine"
    write_file("index", "")
    expect run_refresh() == printed(all_listed)
  })
}

test "an index that's inside the tree doesn't find its own temporary file" {
  with_files(
    small_share,
    () => expect run_command("refresh share/index share") == printed(all_listed),
  )
}

test "an index that's made through a link into the tree doesn't find its own temporary file" {
  with_files(small_share, () => {
    make_link("share/index", at: "index")
    expect run_refresh() == printed(all_listed)
  })
}

test "however the index and the tree are named, a refresh finds just what was there" {
  index = each("share/index", "share/2026/../index", "door/index", "link", "link_to_link")
  (top, old_contents) = (each("share", "door"), each(none, some(""), some("qfi index 2\n")))
  with_files(small_share, () => {
    make_link("share", at: "door")
    make_link("share/index", at: "link")
    make_link("link", at: "link_to_link")
    var expected: List<Text> = [
      "2026/",
      "2026/Budget.xlsx",
      "2026/plans/",
      "2026/plans/old plan.txt",
      "plan.txt",
    ]
    if old_contents is some(contents) {
      write_file("share/index", contents)
      expected.push("index")
    }

    result = run_command("refresh {index} {top}")
    expect result.exit_code == 0 and result.stdout.starts_with("{expected.size} names ")

    // Each of the names has one of these.
    var paths = ["2", "x", "n"].flat_map(fragment => found(fragment, "share/index")).sorted()
    paths.dedup()
    expect paths == expected.sorted()
  })
}

test "a refresh adds to an index that's mostly still good" {
  is_mostly_good = each(false, true)
  with_stale_index(is_mostly_good, () => {
    before = index_bytes()
    _ = run_refresh()
    is_added_to = index_bytes().contains(before[among_chunks..])
    expect is_added_to == is_mostly_good and (run_search("long").exit_code == 0) == is_mostly_good
  })
}

test "an index that's narrowed to a subfolder keeps none of the other names" {
  with_files(small_share, () => {
    add_long_names("share/2026", 20)
    write_file("share/secret", "")
    wait(1m)
    _ = run_refresh()
    expect index_bytes().contains("secret")
    expect run_command("refresh index share/2026").exit_code == 0
    expect not index_bytes().contains("secret")
  })
}

test "whatever stops a first refresh, there's a whole index or none" {
  with_files(small_share, () => check_all_or_nothing("refresh index share", reads: probes))
}

test "whatever stops a refresh, the index is the old one or the new one" {
  with_stale_index(
    is_mostly_good: each(false, true),
    () => check_all_or_nothing("refresh index share", reads: probes),
  )
}

test "whatever stops a rebuild, the index is the old one or the new one" {
  with_stale_index(() => check_all_or_nothing(rebuild, reads: probes))
}

test "a refresh can run beside a search or another refresh" {
  (first, second) = each(
    ("refresh index share", "search index plan"),
    ("search index plan", "refresh index share"),
    ("refresh index share", "refresh index share"),
    ("refresh index share", rebuild),
    (rebuild, "refresh index share"),
    (rebuild, "search index plan"),
  )

  with_stale_index(
    is_mostly_good: each(false, true),
    () => check_concurrent(first, second, reads: probes),
  )
}

// The runtime warns of each sync that fails, though here that doesn't reach the command's stderr.
test "wherever a refresh is overtaken, by whichever kind, it has nothing to warn of" {
  set_time_limit(120s)
  (command, overtaker) =
    (each("refresh index share", rebuild), each("refresh index share", rebuild))
  has_index = each(true, false)
  at_each_pause(
    command,
    scene => with_gone_name(() => {
      write_file("share/new", "")
      if not has_index { remove_file("index") }
      scene()
    }),
    () => expect run_command(overtaker).stderr == "",
    (result, _) => {
      expect result.exit_code == 0 and result.stderr == "" and found("new") == ["new"]
      expect Disk.sync_yielding.calls.all(call => call.result == :done)
      expect Disk.sync.calls.all(call => call.result == :done)
    },
  )
}

test "whenever its mode, owner or group changes, the index keeps that, but for the last instant" {
  set_time_limit(120s)
  (option, is_added_to) =
    each(("", true), ("", false), ("--rebuild", false), ("--exclude plans", false))
  wanted = each(
    Access { mode: 0o600 },
    Access { mode: 0o664 },
    Access { mode: 0o644, user: 7 },
    Access { mode: 0o644, group: 7 },
  )
  var undone_count = 0
  at_each_pause(
    "refresh index share {option}",
    scene => with_shared_index(is_added_to, scene),
    () => set_index_access(wanted),
    (result, was_written) => {
      expect result.exit_code == 0 and result.stderr == "" and result.stdout.lines().size == 1
      if index_access() != wanted {
        expect was_written
        undone_count += 1
      }
    },
  )

  // Those are the pauses before the save's own sync, which has nothing left to do, and its rename.
  expect undone_count <= 2
}
