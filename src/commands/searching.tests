// What a search finds and prints, and the arguments that it refuses.
import server/scenarios { CommandResult, run_command, wait, write_file }
import ../main { with_files }
import ./disk { cut_index_short, deny }
import ./running {
  damaged, failed, found, found_by, no_match, no_such_folder, printed, run_refresh, run_search,
}
import ./scenes { all_listed, budgets, small_share, v1_index, with_indexed_clients }

with scenarios

test "a search prints ranked paths, and when each was confirmed" {
  with_files(small_share, () => {
    _ = run_refresh()
    wait(1h)
    expect run_search("PLAN") == printed("""
      2027-03-01T09:01:00Z\t/here/share/plan.txt
      2027-03-01T09:01:00Z\t/here/share/2026/plans/
      2027-03-01T09:01:00Z\t/here/share/2026/plans/old plan.txt

      """)

    _ = run_refresh()
    expect run_search("plan -n 1") == CommandResult {
      stdout: "2027-03-01T10:01:00Z\t/here/share/plan.txt\n",
      stderr: "qfi: showing 1 of 3 matches (-n shows more)\n",
    }
  })
}

test "a search that finds nothing says how far to trust that" {
  with_files(small_share, () => {
    deny(["share/2026"])
    _ = run_refresh()
    expect run_search("budget") == CommandResult {
      exit_code: 1,
      stderr: "qfi: no name matched as of 2027-03-01T09:01:00Z\n"
        + "qfi: the last refresh skipped 1 folder, so names may be missing\n",
    }
  })
}

test "a search takes several words, of which some may be a folder's" {
  with_indexed_clients(() => {
    for arguments in ["budget 2024", "2024 budget", "2024 BUDGET -n 4 budget"] {
      expect found_by(arguments) == budgets
    }

    expect found_by("acme 2024")
      == ["Acme/2024/", "Acme Old/2024 Budget.xlsx", "Acme/budget_2024.xlsx"]
    expect found_by("'2024 budget' old") == ["Acme Old/2024 Budget.xlsx"]
    expect found_by("budg dget2 t20") == ["Birch/budget2024.xlsx"]
    expect run_search("budget 2024 -n 1") == CommandResult {
      stdout: "2027-03-01T09:01:00Z\t/here/share/Acme/budget_2024.xlsx\n",
      stderr: "qfi: showing 1 of 4 matches (-n shows more)\n",
    }

    for arguments in ["acme birch budget", "share budget", "here budget", "acme/ budget"] {
      expect run_search(arguments) == no_match
    }
  })
}

test "hidden names are found, and no fragment is matched across a slash" {
  with_files([("share/.hidden/notes.txt", "")], () => {
    _ = run_refresh()
    expect found_by("hidden notes") == [".hidden/notes.txt"]
    expect run_search("hidden/notes") == no_match
  })
}

test "an accent alone finds just the names that have it" {
  with_files(small_share, () => {
    write_file("share/cafe\u{301}", "")
    _ = run_refresh()
    expect found("\u{301}") == ["cafe\u{301}"]
    expect run_search("\u{300}") == no_match
  })
}

test "a character that nobody can see doesn't hide a name" {
  with_files(small_share, () => {
    for name in [
      "Screenshot \u{200e}07.\u{200e}01.\u{200e}2027.png",
      "Jahres\u{ad}bericht.pdf",
      "old/zero\u{200b}width.txt",
      "inv\u{202e}fdp.exe",
      "\u{200b}",
    ] {
      write_file("share/{name}", "")
    }

    _ = run_refresh()
    screenshot = `Screenshot \xe2\x80\x8e07.\xe2\x80\x8e01.\xe2\x80\x8e2027.png`
    expect found("07.01.2027") == [screenshot] and found("\u{200e}") == [screenshot]
    expect found("jahresbericht") == [`Jahres\xc2\xadbericht.pdf`]
    expect found("zerowidth") == [`old/zero\xe2\x80\x8bwidth.txt`]
    expect found("\u{200b}") == [`\xe2\x80\x8b`, `old/zero\xe2\x80\x8bwidth.txt`]
    for fragment in ["\u{301}", "\u{200f}", "invfdp", "zero width"] {
      expect run_search("'{fragment}'") == no_match
    }
  })
}

test "odd bytes are escaped in results and in warnings" {
  with_files(small_share, () => {
    write_file("share/odd\n\u{1b}[2J/x", "")
    deny(["share/odd\n\u{1b}[2J"])
    expect run_refresh().stderr
      == `qfi: skipped /here/share/odd\x0a\x1b[2J/: access is denied` + "\n"
    expect run_search("odd").stdout
      == "2027-03-01T09:01:00Z\t" + `/here/share/odd\x0a\x1b[2J/` + "\n"
  })
}

test "an index in the first layout can be searched and refreshed" {
  old_index = v1_index()
  with_files(small_share, () => {
    write_file("index", old_index)
    expect run_search("plan") == printed("1970-01-01T00:00:00Z\t/top/old/plan\n")
    expect run_search("plan old --in /top --files") == run_search("plan")
    expect run_search("plan --in share") == no_such_folder("/here/share/")
    expect run_refresh() == printed(all_listed)
    expect run_search("budget") == printed("2027-03-01T09:01:00Z\t/here/share/2026/Budget.xlsx\n")
  })
}

test "an empty fragment is refused wherever it comes, and so is having none" {
  with_indexed_clients(() => {
    for arguments in ["budget ''", "'' budget", "budget '' 2024", "budget -- ''"] {
      result = run_search(arguments)
      expect result.exit_code == 2 and result.stdout == "" and result.stderr.contains("empty")
    }

    expect run_search("").exit_code == 2
  })
}

test "a search refuses bad arguments and bad indexes" {
  with_files(small_share, () => {
    expect run_search("plan") == failed(`"./index": no such file or folder`)
    expect run_command("search share/plan.txt x") == failed("share/plan.txt: it isn't an index")
    _ = run_refresh()
    expect run_search("''").exit_code == 2
    expect run_search("plan -n 0").exit_code == 2
    cut_index_short()
    expect run_search("plan") == damaged
  })
}
