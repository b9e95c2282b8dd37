// These tests run the real main on a simulated machine.
import server/scenarios {
  CommandResult, check_all_or_nothing, check_concurrent, main_host, read_file, read_file_bytes,
  remove_file, run_command, wait, write_file,
}
import ./commands/disk {
  Access, add_long_names, among_chunks, copy_over_index, cut_index_short, deny,
  has_whole_temporary_file, index_access, index_bytes, make_link, rename, set_index_access,
  unmount_share,
}
import ./commands/pausing { at_each_pause }
import ./commands/running {
  damaged, failed, found, found_by, no_match, no_such_folder, printed, rebuild, run_refresh,
  run_search,
}
import ./commands/scenes {
  all_listed, budgets, small_share, v1_index, with_gone_name, with_indexed_clients,
  with_stale_index,
}
import ./headers { header_at, signature }

const mount_table: (Str, [u8]) = ("/proc/self/mountinfo", "1 1 0:1 / / rw - ext4 /dev/vda rw\n")

// Runs a scene on a machine that has these files, on a drive whose listings can be reused. They've
// been still for a minute by then, and the time is 2027-03-01T09:01:00Z.
pub fn with_files(files: [(Str, [u8])], scene: fn()) {
  scenarios.run(main, autostart: false, files: files + [mount_table], () => {
    wait(1m)
    scene()
  })
}

test "a file that isn't an index is left alone, unless it's empty" with scenarios {
  with_files(small_share, () => {
    expect run_command("refresh share/plan.txt share {each("", "--rebuild")}")
      == failed("share/plan.txt: it isn't an index")
    expect read_file("share/plan.txt") == "mine"
    write_file("index", "")
    expect run_refresh() == printed(all_listed)
  })
}

test "a damaged index is made again" with scenarios {
  with_files(small_share, () => {
    _ = run_refresh()
    cut_index_short()
    expect run_command("refresh index share {each("", "--rebuild")}") == CommandResult {
      stdout: all_listed,
      stderr: "qfi: the index is damaged, so every folder will be listed\n",
    }
  })
}

test "an index that's inside the tree doesn't find its own temporary file" with scenarios {
  with_files(
    small_share,
    () => expect run_command("refresh share/index share") == printed(all_listed),
  )
}

test "nor does one that's made through a link into the tree" with scenarios {
  with_files(small_share, () => {
    make_link("share/index", at: "index")
    expect run_refresh() == printed(all_listed)
  })
}

test "however the index and the tree are named, a refresh finds just what was there"
    with scenarios {
  index = each("share/index", "share/2026/../index", "door/index", "link", "link_to_link")
  (top, old_contents) = (each("share", "door"), each(none, some(""), some("qfi index 2\n")))
  with_files(small_share, () => {
    make_link("share", at: "door")
    make_link("share/index", at: "link")
    make_link("link", at: "link_to_link")
    var expected: List<Text> = [
      "2026/",
      "2026/Budget.xlsx",
      "2026/plans/",
      "2026/plans/old plan.txt",
      "plan.txt",
    ]
    if old_contents is some(contents) {
      write_file("share/index", contents)
      expected.push("index")
    }

    result = run_command("refresh {index} {top}")
    expect result.exit_code == 0 and result.stdout.starts_with("{expected.size} names ")

    // Each of the names has one of these.
    var paths = ["2", "x", "n"].flat_map(fragment => found(fragment, "share/index")).sorted()
    paths.dedup()
    expect paths == expected.sorted()
  })
}

test "whatever stops a first refresh, there's a whole index or none" with scenarios {
  with_files(small_share, () => check_all_or_nothing("refresh index share", reads: probes))
}

const probes: List<Text> = ["search index plan", "search index new"]

test "a refresh adds to an index that's mostly still good" with scenarios {
  is_mostly_good = each(false, true)
  with_stale_index(is_mostly_good, () => {
    before = index_bytes()
    _ = run_refresh()
    is_added_to = index_bytes().contains(before[among_chunks..])
    expect is_added_to == is_mostly_good and (run_search("long").exit_code == 0) == is_mostly_good
  })
}

test "an index that's narrowed to a subfolder keeps none of the other names" with scenarios {
  with_files(small_share, () => {
    add_long_names("share/2026", 20)
    write_file("share/secret", "")
    wait(1m)
    _ = run_refresh()
    expect index_bytes().contains("secret")
    expect run_command("refresh index share/2026").exit_code == 0
    expect not index_bytes().contains("secret")
  })
}

test "whatever stops a refresh, the index is the old one or the new one" with scenarios {
  with_stale_index(
    is_mostly_good: each(false, true),
    () => check_all_or_nothing("refresh index share", reads: probes),
  )
}

test "a rebuild lists every folder, and leaves no name that has gone in the file" with scenarios {
  with_gone_name(() => {
    expect run_command(rebuild) == printed("45 names in 3 folders: 3 listed, 0 reused, 0 skipped\n")
    expect not index_bytes().contains("secret")
    expect found("budget") == ["2026/Budget.xlsx"]
    expect run_refresh() == printed("45 names in 3 folders: 0 listed, 3 reused, 0 skipped\n")
  })
}

test "a rebuild needs no index to start from" with scenarios {
  with_files(small_share, () => expect run_command("{rebuild} --keep-going") == printed(all_listed))
}

fn refused_as_empty(folder: Str) -> CommandResult {
  failed("{folder}: the folder is empty, so the old index is kept (--rebuild replaces it)")
}

test "a drive that isn't mounted doesn't wipe the index, until it's rebuilt" with scenarios {
  with_files(small_share, () => {
    _ = run_refresh()
    unmount_share()
    expect run_refresh() == refused_as_empty("/here/share/")
    expect found("budget") == ["2026/Budget.xlsx"]
    expect run_command(rebuild) == printed("0 names in 1 folder: 1 listed, 0 reused, 0 skipped\n")
    expect found("budget") == []
  })
}

table OldIndex    | is_sound_with_share_names: Bool {
  new             | true
  added_to        | true
  one_header_torn | true
  v1              | true
  missing         | false
  damaged         | false
  of_subfolder    | false
  of_empty_share  | false
  v1_of_other     | false
  v1_of_empty     | false
}

// Makes such an index, and then unmounts the share.
fn with_unmounted_share(old_index: OldIndex, scene: fn()) {
  v1 = match old_index {
    :v1_of_other => v1_index()
    :v1_of_empty => v1_index("/here/share/", [])
    else => v1_index("/here/share/")
  }

  with_gone_name(() => {
    if old_index is :new { _ = run_command(rebuild) }
    if old_index is :of_subfolder { _ = run_command("refresh index share/2026") }
    unmount_share()
    var saved = index_bytes()
    match old_index {
      :new | :added_to | :of_subfolder => {}
      :one_header_torn | :damaged => {
        saved[if old_index is :damaged { among_chunks } else { header_at }] ^= 1
        write_file("index", saved)
      }
      :v1 | :v1_of_other | :v1_of_empty => write_file("index", v1)
      :missing => remove_file("index")
      :of_empty_share => _ = run_command(rebuild)
    }

    scene()
  })
}

test "an empty folder is refused exactly when it would replace its own sound index of names"
    with scenarios {
  (old_index, folder) = (each(OldIndex.all), each("share", "door/"))
  option = each("", "--keep-going", "--rebuild")
  with_unmounted_share(old_index, () => {
    make_link("share", at: "door")
    before = read_file_bytes("index")
    result = run_command("refresh index {folder} {option}")
    if old_index.is_sound_with_share_names and option != "--rebuild" {
      expect result == refused_as_empty("/here/share/") and read_file_bytes("index") == before
    } else {
      reused = Int(old_index is :of_empty_share and option != "--rebuild")
      expect result.exit_code == 0
      expect result.stdout
        == "0 names in 1 folder: {1 - reused} listed, {reused} reused, 0 skipped\n"
      expect run_search("plan").exit_code == 1
    }
  })
}

test "nor does it replace names that another refresh saved while it scanned" with scenarios {
  old_index = each(OldIndex.missing, :of_empty_share, :of_subfolder)
  at_each_pause(
    "refresh index share",
    scene => with_unmounted_share(old_index, scene),
    () => {
      write_file("share/new", "")
      _ = run_refresh()
    },
    (result, was_written) => {
      expect result.exit_code == 0 or result == refused_as_empty("/here/share/")
      expect was_written or found("new") == ["new"]
    },
  )
}

// The runtime warns of each sync that fails, though here that doesn't reach the command's stderr.
test "wherever a refresh is overtaken, by whichever kind, it has nothing to warn of"
    with scenarios {
  set_time_limit(120s)
  (command, overtaker) =
    (each("refresh index share", rebuild), each("refresh index share", rebuild))
  has_index = each(true, false)
  at_each_pause(
    command,
    scene => with_gone_name(() => {
      write_file("share/new", "")
      if not has_index { remove_file("index") }
      scene()
    }),
    () => expect run_command(overtaker).stderr == "",
    (result, _) => {
      expect result.exit_code == 0 and result.stderr == "" and found("new") == ["new"]
      expect Disk.sync_yielding.calls.all(call => call.result == :done)
      expect Disk.sync.calls.all(call => call.result == :done)
    },
  )
}

test "a refresh that a rebuild overtakes doesn't bring the old index back" with scenarios {
  set_time_limit(120s)
  (was_rebuilt, is_refreshed_too) = (each(false, true), each(false, true))
  at_each_pause(
    "refresh index share",
    scene => with_gone_name(after_rebuild: was_rebuilt, scene),
    () => {
      _ = run_command(rebuild)
      if is_refreshed_too { _ = run_refresh() }
    },
    (result, was_written) => {
      expect result.exit_code == 0 and result.stderr == "" and result.stdout.lines().size == 1
      expect was_written or not index_bytes().contains("secret")
    },
  )
}

fn with_shared_index(is_added_to: Bool, scene: fn()) {
  if is_added_to {
    with_gone_name(() => {
      set_index_access(Access { mode: 0o644 })
      scene()
    })
  } else {
    with_stale_index(() => {
      set_index_access(Access { mode: 0o644 })
      scene()
    })
  }
}

test "whenever its mode, owner or group changes, the index keeps that, but for the last instant"
    with scenarios {
  set_time_limit(120s)
  (option, is_added_to) =
    each(("", true), ("", false), ("--rebuild", false), ("--exclude plans", false))
  wanted = each(
    Access { mode: 0o600 },
    Access { mode: 0o664 },
    Access { mode: 0o644, user: 7 },
    Access { mode: 0o644, group: 7 },
  )
  var undone_count = 0
  at_each_pause(
    "refresh index share {option}",
    scene => with_shared_index(is_added_to, scene),
    () => set_index_access(wanted),
    (result, was_written) => {
      expect result.exit_code == 0 and result.stderr == "" and result.stdout.lines().size == 1
      if index_access() != wanted {
        expect was_written
        undone_count += 1
      }
    },
  )

  // Those are the pauses before the save's own sync, which has nothing left to do, and its rename.
  expect undone_count <= 2
}

test "whatever stops a rebuild, the index is the old one or the new one" with scenarios {
  with_stale_index(() => check_all_or_nothing(rebuild, reads: probes))
}

test "a refresh can run beside a search or another refresh" with scenarios {
  (first, second) = each(
    ("refresh index share", "search index plan"),
    ("search index plan", "refresh index share"),
    ("refresh index share", "refresh index share"),
    ("refresh index share", rebuild),
    (rebuild, "refresh index share"),
    (rebuild, "search index plan"),
  )

  with_stale_index(
    is_mostly_good: each(false, true),
    () => check_concurrent(first, second, reads: probes),
  )
}

test "a damaged byte never changes an answer, and a refresh mends it" (position: u16, flip: u8)
    with scenarios {
  with_files(small_share, () => {
    _ = run_refresh()
    searches = ["plan", "plan 2026 --in share/2026 --files"]
    expected = searches.map(arguments => run_search(arguments))
    var saved = index_bytes()
    saved[signature.size + Int(position) % (saved.size - signature.size)] ^= flip
    write_file("index", saved)

    for at, arguments in searches {
      answer = run_search(arguments)
      expect answer == expected[at] or answer == damaged
    }

    expect run_refresh().exit_code == 0
    expect searches.map(arguments => run_search(arguments)) == expected
  })
}

// Leaves the first of two indexes in place, and the second as "twin". They have the same size, and
// two files have swapped folders. The other names are enough for a refresh to add to the file.
fn with_twins(are_v1: Bool, scene: fn()) {
  pairs = [["Acme/budget.xlsx", "Birch/letter.docx"], ["Acme/letter.docx", "Birch/budget.xlsx"]]
  v1_twins = pairs.map(pair => v1_index("/here/share/", ["Acme/", "Birch/", pair[0], pair[1]]))
  with_files([], () => {
    add_long_names("share/Cedar", 20)
    for at, name in ["twin", "index"] {
      for path in pairs[at] { remove_file("share/{path}") }
      for path in pairs[1 - at] { write_file("share/{path}", "") }
      _ = run_command("refresh {name} share")
      wait(1m)
      _ = run_command("refresh {name} share --rebuild")
      if are_v1 { write_file(name, v1_twins[1 - at]) }
    }

    expect read_file_bytes("index")?.size == read_file_bytes("twin")?.size
    wait(1m)
    scene()
  })
}

fn copy_twin() {
  copy_over_index(read_file_bytes("twin") else panic("the test saved it"))
}

test "whenever another index is copied over its own, a search answers from one or refuses"
    with scenarios {
  set_time_limit(120s)
  (are_v1, arguments) =
    (each(false, true), each("budget", "acme x", "e --files", "x --in share/Birch"))
  var answers: List<CommandResult> = [damaged]
  with_twins(are_v1, () => {
    for name in ["index", "twin"] { answers.push(run_command("search {name} {arguments}")) }
  })

  at_each_pause(
    "search index {arguments}",
    scene => with_twins(are_v1, scene),
    () => copy_twin(),
    (result, _) => expect answers.has(result),
  )
}

test "nor does a refresh save a mixture of the two" with scenarios {
  set_time_limit(120s)
  are_v1 = each(false, true)
  at_each_pause(
    "refresh index share",
    scene => with_twins(are_v1, scene),
    () => copy_twin(),
    (result, _) => {
      expect result.exit_code == 0 or result == damaged
      expect found("budget") == ["Acme/budget.xlsx"]
        or [run_command("search twin budget"), damaged].has(run_search("budget"))
      expect run_refresh().exit_code == 0 and found("budget") == ["Acme/budget.xlsx"]
    },
  )
}
