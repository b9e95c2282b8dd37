// An index that's damaged, or that another is copied over.
import server/scenarios {
  CommandResult, read_file_bytes, remove_file, run_command, wait, write_file,
}
import ../headers { signature }
import ../main { with_files }
import ./disk { add_long_names, copy_over_index, cut_index_short, index_bytes }
import ./pausing { at_each_pause }
import ./running { damaged, found, rebuild, run_refresh, run_search }
import ./scenes { all_listed, small_share, v1_index }

with scenarios

// Leaves the first of two indexes in place, and the second as "twin". They have the same size, and
// two files have swapped folders. The other names are enough for a refresh to add to the file.
fn with_twins(are_v1: Bool, scene: fn()) {
  pairs = [["Acme/budget.xlsx", "Birch/letter.docx"], ["Acme/letter.docx", "Birch/budget.xlsx"]]
  v1_twins = pairs.map(pair => v1_index("/here/share/", ["Acme/", "Birch/", pair[0], pair[1]]))
  with_files([], () => {
    add_long_names("share/Cedar", 20)
    for at, name in ["twin", "index"] {
      for path in pairs[at] { remove_file("share/{path}") }
      for path in pairs[1 - at] { write_file("share/{path}", "") }
      _ = run_command("refresh {name} share")
      wait(1m)
      _ = run_command("refresh {name} share --rebuild")
      if are_v1 { write_file(name, v1_twins[1 - at]) }
    }

    expect read_file_bytes("index")?.size == read_file_bytes("twin")?.size
    wait(1m)
    scene()
  })
}

fn copy_twin() {
  copy_over_index(read_file_bytes("twin") else panic("the test saved it"))
}

test "a damaged index is made again" {
  with_files(small_share, () => {
    _ = run_refresh()
    cut_index_short()
    expect run_command("refresh index share {each("", "--rebuild")}") == CommandResult {
      stdout: all_listed,
      stderr: "qfi: the index is damaged, so every folder will be listed\n",
    }
  })
}

test "a file with an index's signature and nothing else of one is a damaged index" {
  with_files([("share/plan.txt", "")], () => {
    write_file("index", "qfi index 2\nThe rest of this index was lost.\n")
    expect run_search("plan") == damaged
    expect run_refresh() == CommandResult {
      stdout: "1 name in 1 folder: 1 listed, 0 reused, 0 skipped\n",
      stderr: "qfi: the index is damaged, so every folder will be listed\n",
    }
  })
}

test "a damaged byte never changes an answer, and a refresh mends it" (position: u16, flip: u8) {
  with_files(small_share, () => {
    _ = run_refresh()
    searches = ["plan", "plan 2026 --in share/2026 --files"]
    expected = searches.map(arguments => run_search(arguments))
    var saved = index_bytes()
    saved[signature.size + Int(position) % (saved.size - signature.size)] ^= flip
    write_file("index", saved)

    for at, arguments in searches {
      answer = run_search(arguments)
      expect answer == expected[at] or answer == damaged
    }

    expect run_refresh().exit_code == 0
    expect searches.map(arguments => run_search(arguments)) == expected
  })
}

test "whenever another index is copied over its own, a search answers from one or refuses" {
  set_time_limit(120s)
  (are_v1, arguments) =
    (each(false, true), each("budget", "acme x", "e --files", "x --in share/Birch"))
  var answers: List<CommandResult> = [damaged]
  with_twins(are_v1, () => {
    for name in ["index", "twin"] { answers.push(run_command("search {name} {arguments}")) }
  })

  at_each_pause(
    "search index {arguments}",
    scene => with_twins(are_v1, scene),
    () => copy_twin(),
    (result, _) => expect answers.has(result),
  )
}

test "whenever another index is copied over its own, a refresh saves no mixture of the two" {
  set_time_limit(120s)
  are_v1 = each(false, true)
  at_each_pause(
    "refresh index share",
    scene => with_twins(are_v1, scene),
    () => copy_twin(),
    (result, _) => {
      expect result.exit_code == 0 or result == damaged
      expect found("budget") == ["Acme/budget.xlsx"]
        or [run_command("search twin budget"), damaged].has(run_search("budget"))
      expect run_refresh().exit_code == 0 and found("budget") == ["Acme/budget.xlsx"]
    },
  )
}
