// What a refresh lists and reports, and what stops its scan.
import server/scenarios { CommandResult, read_file_bytes, run_command, wait, write_file }
import ../main { with_files }
import ./disk { deny, index_bytes, make_link, rename }
import ./pausing { at_each_pause }
import ./running { failed, printed, run_refresh, run_search }
import ./scenes { all_listed, small_share, with_stale_index }

with scenarios

fn run_with_failing_subfolder(options: Str) -> CommandResult {
  var result = CommandResult {}
  simulate(replay: "error(Disk.open, 3, failed(other))", () => {
    result = run_command("refresh index share {options}")
  })

  result
}

type Upheaval = renamed | replaced | parent_renamed | parent_replaced | link_redirected

// Afterward, "door" no longer leads to the folder that it did.
fn cause(upheaval: Upheaval) {
  match upheaval {
    :renamed | :replaced => rename("up/share", "up/old")
    :parent_renamed | :parent_replaced => rename("up", "old")
    :link_redirected => {
      make_link("other", at: "new_door")
      rename("new_door", "door")
    }
  }

  if upheaval is :replaced | :parent_replaced { write_file("up/share/Birch/letter", "") }
}

test "a refresh makes an index, and then lists only what has changed" {
  with_files(small_share, () => {
    expect run_refresh() == printed(all_listed)
    expect run_refresh() == printed("5 names in 3 folders: 0 listed, 3 reused, 0 skipped\n")
    write_file("share/2026/plans/new", "")
    expect run_refresh() == printed("6 names in 3 folders: 1 listed, 2 reused, 0 skipped\n")
  })
}

test "a folder that can't be read is reported, even if its old listing is good" {
  with_files(small_share, () => {
    expect run_refresh() == printed(all_listed)
    deny(["share/2026/plans"])
    expect run_refresh() == CommandResult {
      exit_code: 1,
      stdout: "4 names in 2 folders: 0 listed, 2 reused, 1 skipped\n",
      stderr: "qfi: skipped /here/share/2026/plans/: access is denied\n",
    }
  })
}

test "a refresh that can't start leaves the index as it was" {
  with_files(small_share, () => {
    _ = run_refresh()
    before = read_file_bytes("index")
    expect run_command("refresh index gone") == failed(`"gone": no such file or folder`)
    expect run_command("refresh gone/index share") == failed(`"gone/index": no such file or folder`)
    expect read_file_bytes("index") == before
  })
}

test "without a table of mounts, nothing is reused" {
  with_files(small_share, () => {
    deny(["/proc/self/mountinfo"])
    for _ in 0..3 {
      expect run_refresh() == CommandResult {
        stdout: all_listed,
        stderr: "qfi: \"/proc/self/mountinfo\": access is denied, so no listing on this mount can be reused\n",
      }

      wait(1m)
    }
  })
}

test "a drive that fails partway through a refresh costs the index nothing" {
  with_stale_index(() => {
    before = read_file_bytes("index")
    expect run_with_failing_subfolder("")
      == failed("/here/share/2026/: the system reported an error (--keep-going skips such folders)")
    expect read_file_bytes("index") == before
  })
}

test "with --keep-going, a folder that the drive fails to read is skipped" {
  with_stale_index(() => {
    result = run_with_failing_subfolder("--keep-going")
    expect result.exit_code == 1
    expect result.stdout == "2 names in 1 folder: 0 listed, 1 reused, 1 skipped\n"
  })
}

test "a top that can't be listed stops a refresh, which doesn't suggest --keep-going" {
  with_stale_index(() => {
    before = read_file_bytes("index")
    write_file("share/new", "")
    FileInfo.read_names.answer_next(:failed(:other))
    expect run_command("refresh index share {each("", "--keep-going")}")
      == failed("/here/share/: the system reported an error")
    expect read_file_bytes("index") == before
  })
}

test "whenever FOLDER's path stops leading to it, no result is dated later" {
  set_time_limit(120s)
  (upheaval, option) = (each(Upheaval.all), each("", "--keep-going", "--rebuild"))
  folder = if upheaval is :link_redirected { "door" } else { "up/share" }
  tree: [(Str, [u8])] = [
    ("up/share/Acme/x", ""),
    ("up/share/Birch/budget", ""),
    ("other/letter", ""),
  ]

  var stopped_count = 0
  at_each_pause(
    "refresh index {folder} {option}",
    scene => with_files(tree, () => {
      make_link("up/share", at: "door")
      _ = run_command("refresh index {folder}")
      scene()
    }),
    () => {
      write_file("before", index_bytes())
      cause(upheaval)
      wait(2s)
    },
    (result, _) => {
      lines = run_search("budget").stdout.lines()
      expect lines.all(line => line.starts_with("2027-03-01T09:01:00Z"))
      if result.exit_code != 0 {
        expect result.exit_code == 2 and result.stdout == "" and result.stderr.lines().size == 1
        expect read_file_bytes("index") == read_file_bytes("before")
        stopped_count += Int(result.stderr.contains("moved or replaced"))
      }
    },
  )

  expect stopped_count > 0
}
