// A search's --in, --files and --folders.
import server/scenarios { CommandResult }
import ../main { with_files }
import ./disk { deny, make_link, unmount_share }
import ./running {
  failed, found, found_by, no_match, no_such_folder, printed, run_refresh, run_search,
}
import ./scenes { budgets, with_indexed_clients }

with scenarios

const second_in = failed("--in can only be given once (see --help)")

table Narrowing | words: Str         | is_in: Bool {
  acme          | "--in share/Acme"  | true
  acme_joined   | "--in=share/Acme"  | true
  birch         | "--in share/Birch" | true
  top           | "--in=share"       | true
  files         | "--files"          | false
  limit         | "-n 9"             | false
}

test "--folders keeps only folders, and --files all the rest" {
  with_indexed_clients(() => {
    make_link("Acme", at: "share/link 2024")
    _ = run_refresh()
    expect found_by("2024 --folders") == ["Acme/2024/"]
    expect found_by("link --files") == ["link 2024"]
    expect found_by("acme 2024 --files") == ["Acme Old/2024 Budget.xlsx", "Acme/budget_2024.xlsx"]
    expect run_search("2024 --files -n 1").stderr == "qfi: showing 1 of 4 matches (-n shows more)\n"
    for arguments in ["budget 2024 --folders", "link --folders", "birch --files"] {
      expect run_search(arguments) == no_match
    }

    expect run_search("budget --files --folders")
      == failed("--files and --folders can't both be given (see --help)")
  })
}

test "--in keeps only the names below a folder, whether or not the drive is there" {
  with_indexed_clients(() => {
    if each(false, true) { unmount_share() }
    for folder in ["share/Acme", "/here/share/Acme/", "../../here/share/none/.././Acme"] {
      expect found_by("budget 2024 --in {folder}") == [budgets[0], budgets[3]]
    }

    expect found_by("budget 2024 --in share") == budgets
    expect found_by("acme budget --in share/Acme/2024") == ["Acme/2024/budget.xlsx"]
    expect found_by("2024 --in share/Acme --folders") == ["Acme/2024/"]
    expect run_search("budget --in share/Acme -n 1").stderr
      == "qfi: showing 1 of 2 matches (-n shows more)\n"
    for arguments in [
      "acme --in share/Acme",
      "acme 2024 --in share/Birch/..//Acme/./2024/",
      "old budget --in share/Acme --files",
    ] {
      expect run_search(arguments) == no_match
    }
  })
}

test "--in has to name the top or a folder in the index, byte for byte" {
  with_indexed_clients(() => {
    make_link("Acme", at: "share/link")
    _ = run_refresh()
    fragment = each("budget", "absent")
    for folder in [
      "share/acme", "share/Acm", "sha", "share/2024", "share/link", "share/link/2024",
    ] {
      expect run_search("{fragment} --in {folder}") == no_such_folder("/here/{folder}/")
    }

    expect run_search("budget --in .") == no_such_folder("/here/")
    expect run_search("budget --in share/Birch/budget2024.xlsx")
      == no_such_folder("/here/share/Birch/budget2024.xlsx/")
    expect run_search("budget --in '/\u{1b}[2J'") == no_such_folder(`/\x1b[2J/`)
    expect run_search("budget --in ''") == failed("--in: can't be empty (see --help)")
  })
}

test "--in takes a folder's real bytes, and not the escaped form that results print" {
  files: [(Str, [u8])] = [
    ("share/.hidden/notes.txt", ""),
    (`share/a\b/plan.txt`, ""),
    ("share/top.txt", ""),
  ]
  with_files(files, () => {
    expect run_refresh() == printed("5 names in 3 folders: 3 listed, 0 reused, 0 skipped\n")
    expect found_by(`plan --in 'share/a\b'`) == [`a\\b/plan.txt`]
    expect run_search(`notes --in 'share/a\b'`) == no_match
    expect run_search(`plan --in 'share/a\\b'`) == no_such_folder(`/here/share/a\\\\b/`)
  })
}

test "--in accepts a folder that was skipped, and says that names may be missing" {
  with_indexed_clients(() => {
    deny(["share/Acme"])
    _ = run_refresh()
    expect run_search("budget --in share/Acme") == CommandResult {
      exit_code: 1,
      stderr: no_match.stderr + "qfi: the last refresh skipped 1 folder, so names may be missing\n",
    }

    expect run_search("budget --in share/Acme/2024") == no_such_folder("/here/share/Acme/2024/")
  })
}

test "a second --in is refused" {
  with_indexed_clients(() => {
    for arguments in [
      "budget --in share/Birch --in share/Acme",
      "--in share/Acme budget --files --in=share/Birch",
      "budget --in share/Birch --in share/Birch",
    ] {
      expect run_search(arguments) == second_in
    }

    expect run_search("notes --in share/Birch") == no_match
    expect run_search("--in share/Birch -- --in") == no_match
  })
}

test "wherever an option comes, it counts as it would alone, or the search is refused" (
  before: Narrowing?,
  after: [Narrowing?; 3],
) {
  (front, back) = (before?.words else "", after.filter_map(it => it?.words).join(" "))
  given = [before, after[0], after[1], after[2]].filter_map(it => it)
  with_indexed_clients(() => {
    if given.count(it => it.is_in) > 1 {
      expect run_search("{front} 2024 {back}") == second_in
    } else {
      kept = found("2024").filter(path => given.all(it => found_by("2024 {it.words}").has(path)))
      expect found_by("{front} 2024 {back}") == kept
    }
  })
}
