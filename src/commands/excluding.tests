// A refresh's --exclude.
import server/scenarios { check_all_or_nothing, read_file_bytes, run_command, wait, write_file }
import ../main { with_files }
import ./disk { deny, index_bytes, rename, unmount_share }
import ./pausing { at_each_pause }
import ./running {
  failed, found, found_by, no_match, no_such_folder, printed, rebuild, run_refresh, run_search,
}
import ./scenes { budgets, with_gone_name, with_indexed_clients }

with scenarios

const cluttered_share: [(Str, [u8])] = [
  ("share/Acme/budget.xlsx", ""),
  ("share/Acme/Thumbs.db", ""),
  ("share/Acme/.snapshot/nightly/budget.xlsx", ""),
  ("share/Acme/.snapshot/nightly/lost.txt", ""),
  ("share/Birch/thumbs.db", ""),
  ("share/Birch/.snapshot notes.txt", ""),
  ("share/.snapshot/nightly/Acme/budget.xlsx", ""),
]

const nightly = "refresh index share --exclude .snapshot --exclude Thumbs.db"
const tidy_listed = "5 names in 3 folders: 3 listed, 0 reused, 0 skipped\n"
const tidy_reused = "5 names in 3 folders: 0 listed, 3 reused, 0 skipped\n"
const cluttered_listed = "14 names in 8 folders: 8 listed, 0 reused, 0 skipped\n"
const clutter_probes: List<Text> = ["search index budget", "search index thumbs"]

// Every name has an n, so one search finds them all. The same names are files and folders.
table Spot   | path: Str {
  file       | "n3"
  near       | "n1/n2"
  deep       | "n1/n1/n2/n3"
  other_case | "N1/n3/n1"
  longer     | "n12/n2/n1"
}

const excludable: [Str; 4] = ["n1", "n2", "n3", "N1"]

// `keep` refreshes with the same names left out as last time, and so can reuse listings.
type Step = add(Spot) | move_branch | keep | exclude([Bool; 4])

// Each file and each folder above it, unless a part of its path is one of these names.
fn paths_without(excluded: [Str], file_paths: [Text]) -> List<Text> {
  var paths = Set<Text>()
  for file_path in file_paths {
    var path = ""
    for name in file_path.split('/') {
      if excluded.has(name) { break }

      path.add(name)
      if path != file_path { path.add("/") }
      paths.add(path)
    }
  }

  paths.keys().sorted()
}

// The paths below the share that refreshes have opened, from this call of `Disk.open` on.
fn opened_since(first: Int) -> List<Text> {
  Disk.open.calls[first..].filter_map(call => {
    if call.args.at is :below(_, path) { path.utf8_lossy() } else { none }
  })
}

test "--exclude leaves out names at any depth, and all that's below them" {
  with_files(cluttered_share, () => {
    if each(false, true) { expect run_refresh() == printed(cluttered_listed) }
    expect run_command("{nightly} {each("", "--keep-going", "--rebuild")}") == printed(tidy_listed)
    expect found("budget") == ["Acme/budget.xlsx"] and found("thumbs") == ["Birch/thumbs.db"]
    expect found("snapshot") == ["Birch/.snapshot notes.txt"]
    for arguments in ["lost", "acme thumbs"] { expect run_search(arguments) == no_match }
    for folder in ["share/.snapshot", "share/Acme/.snapshot", "share/.snapshot/nightly"] {
      expect run_search("budget --in {folder}") == no_such_folder("/here/{folder}/")
    }
  })
}

test "--exclude takes whole names, and only those below FOLDER" {
  (arguments, summary) = each(
    ("share/.snapshot --exclude .snapshot --exclude share", "3 names in 3 folders: 3"),
    ("share --exclude '*.db' --exclude snapshot --exclude ACME", "14 names in 8 folders: 8"),
    ("share --exclude . --exclude .. --exclude here", "14 names in 8 folders: 8"),
    (
      "share --exclude nightly --rebuild --exclude budget.xlsx --exclude nightly",
      "7 names in 5 folders: 5",
    ),
  )

  with_files(cluttered_share, () => {
    expect run_command("refresh index {arguments}")
      == printed("{summary} listed, 0 reused, 0 skipped\n")
  })
}

test "a NAME that's empty or has a slash is refused, and no index is touched" {
  with_files(cluttered_share, () => {
    if each(false, true) { _ = run_refresh() }
    before = read_file_bytes("index")
    for name in ["''", "Acme/.snapshot", ".snapshot/", "/"] {
      expect run_command("refresh index share --exclude Thumbs.db --exclude {name}")
        == failed("--exclude: can't be empty or have a / (see --help)")
    }

    expect read_file_bytes("index") == before
  })
}

test "only a refresh has --exclude, and its help describes it" {
  with_files(cluttered_share, () => {
    _ = run_refresh()
    expect run_command(each("--help", "refresh --help")).stdout.contains("--exclude NAME")
    expect run_search("budget --exclude .snapshot").exit_code == 2
  })
}

test "a private folder that's left out isn't skipped or warned of" {
  with_files(cluttered_share, () => {
    deny(["share/.snapshot", "share/Acme/.snapshot"])
    expect run_command(nightly) == printed(tidy_listed) and run_search("lost") == no_match
  })
}

test "what's newly left out doesn't linger in the index's bytes" {
  with_gone_name(() => {
    expect index_bytes().contains("Budget")
    expect run_command("refresh index share --exclude 2026").exit_code == 0
    for name in ["Budget", "secret"] { expect not index_bytes().contains(name) }
  })
}

test "listings are reused while the same names are left out, in whatever order" {
  with_files(cluttered_share, () => {
    _ = run_command("{nightly} {each("", "--rebuild")}")
    write_file("share/.snapshot/nightly/new", "")
    expect run_command(nightly) == printed(tidy_reused)
    reordered = "--exclude Thumbs.db --exclude .snapshot --exclude Thumbs.db"
    expect run_command("refresh {reordered} index share") == printed(tidy_reused)
  })
}

test "names come back once they're no longer left out, though nothing has changed" {
  with_files(cluttered_share, () => {
    _ = run_command(nightly)
    expect run_command("refresh index share --exclude .snapshot")
      == printed("6 names in 3 folders: 3 listed, 0 reused, 0 skipped\n")
    expect found("acme") == ["Acme/"] and found_by("acme thumbs") == ["Acme/Thumbs.db"]
    expect run_refresh() == printed(cluttered_listed)
    expect found("lost") == ["Acme/.snapshot/nightly/lost.txt"]
  })
}

test "a folder with nothing but what's left out doesn't wipe the index, until it's rebuilt" {
  with_files(cluttered_share, () => {
    _ = if each(false, true) { run_command(nightly) } else { run_refresh() }
    before = read_file_bytes("index")
    unmount_share()
    write_file("share/Thumbs.db", "")
    expect run_command("{nightly} {each("", "--keep-going")}") == failed(
      "/here/share/: the folder is empty or all left out, so the old index is kept (--rebuild replaces it)"
    )
    expect read_file_bytes("index") == before

    empty = printed("0 names in 1 folder: 1 listed, 0 reused, 0 skipped\n")
    expect run_command("{nightly} --rebuild") == empty
    expect run_command("refresh new_index share --exclude Thumbs.db") == empty
  })
}

test "leaving out every name keeps the index, unless it's rebuilt" {
  with_indexed_clients(() => {
    command = "refresh index share --exclude Acme --exclude 'Acme Old' --exclude Birch"
    result = run_command(command)
    expect result.exit_code == 2 and result.stdout == "" and result.stderr.contains("kept")
    expect found_by("budget 2024") == budgets
    expect run_command("{command} --rebuild")
      == printed("0 names in 1 folder: 1 listed, 0 reused, 0 skipped\n")
  })
}

test "whatever was left out before, a refresh opens and indexes just what it's told to now" (
  steps: [Step; 8],
) {
  with_files([("share/branch/n1/n3", "")], () => {
    var file_paths: List<Text> = ["branch/n1/n3"], branch = "branch", excluded = List<Str>()
    for step in steps {
      match step {
        :add(spot) => {
          write_file("share/{branch}/{spot.path}", "")
          file_paths.push_unique("{branch}/{spot.path}")
        }
        :move_branch => {
          rename("share/{branch}", "share/{branch}x")
          file_paths = file_paths.map(path => path.replace(branch, "{branch}x"))
          branch.add("x")
        }
        :keep => {}
        :exclude(chosen) =>
          excluded = [0, 1, 2, 3].filter(at => chosen[at]).map(at => excludable[at])
      }

      wait(1m)
      (options, first_call) = (excluded.map(name => "--exclude {name}"), Disk.open.calls.size)
      result = run_command("refresh index share {options.join(" ")}")
      expected = paths_without(excluded, file_paths)
      folders = expected.filter(path => path.ends_with("/"))
      expect opened_since(first_call).filter(path => path.starts_with(branch)).sorted() == folders
      expect result.exit_code == 0 and result.stderr == ""
      expect result.stdout.starts_with(
        "{expected.size.with_noun("name", "names")} in {folders.size + 1} folders: "
      )
      expect found_by("n -n 99").sorted() == expected
    }
  })
}

test "whatever stops a refresh that leaves out other names, the index is the old one or the new one" {
  set_time_limit(120s)
  (first, second) = each(("refresh index share", nightly), (nightly, "refresh index share"))
  with_files(cluttered_share, () => {
    _ = run_command(first)
    check_all_or_nothing(second, reads: clutter_probes)
  })
}

test "two refreshes at once that leave out different names never mix their listings" {
  set_time_limit(120s)
  (command, overtaker) = each((nightly, "refresh index share"), ("refresh index share", nightly))
  before = each(command, overtaker)
  at_each_pause(
    command,
    scene => with_files(cluttered_share, () => {
      _ = run_command(before)
      wait(1m)
      scene()
    }),
    () => expect run_command(overtaker).exit_code == 0,
    (result, _) => {
      expect result.exit_code == 0 and result.stderr == ""
      is_tidy = found("lost") == []
      expect found("budget").size == if is_tidy { 1 } else { 3 }
      expect found("thumbs").size == if is_tidy { 1 } else { 2 }

      // The index knows which it is, so the next refresh isn't misled.
      expect run_command(nightly) == printed(if is_tidy { tidy_reused } else { tidy_listed })
    },
  )
}
