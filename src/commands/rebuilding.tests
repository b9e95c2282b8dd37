// A refresh's --rebuild, and the empty folder that only a rebuild accepts.
import server/scenarios { CommandResult, read_file_bytes, remove_file, run_command, write_file }
import ../headers { header_at }
import ../main { with_files }
import ./disk { among_chunks, index_bytes, make_link, unmount_share }
import ./pausing { at_each_pause }
import ./running { damaged, failed, found, printed, rebuild, run_refresh, run_search }
import ./scenes { all_listed, small_share, v1_index, with_gone_name }

with scenarios

fn refused_as_empty(folder: Str) -> CommandResult {
  failed("{folder}: the folder is empty, so the old index is kept (--rebuild replaces it)")
}

table OldIndex    | is_sound_with_share_names: Bool {
  new             | true
  added_to        | true
  one_header_torn | true
  v1              | true
  missing         | false
  damaged         | false
  of_subfolder    | false
  of_empty_share  | false
  v1_of_other     | false
  v1_of_empty     | false
}

// Makes such an index, and then unmounts the share.
fn with_unmounted_share(old_index: OldIndex, scene: fn()) {
  v1 = match old_index {
    :v1_of_other => v1_index()
    :v1_of_empty => v1_index("/here/share/", [])
    else => v1_index("/here/share/")
  }

  with_gone_name(() => {
    if old_index is :new { _ = run_command(rebuild) }
    if old_index is :of_subfolder { _ = run_command("refresh index share/2026") }
    unmount_share()
    var saved = index_bytes()
    match old_index {
      :new | :added_to | :of_subfolder => {}
      :one_header_torn | :damaged => {
        saved[if old_index is :damaged { among_chunks } else { header_at }] ^= 1
        write_file("index", saved)
      }
      :v1 | :v1_of_other | :v1_of_empty => write_file("index", v1)
      :missing => remove_file("index")
      :of_empty_share => _ = run_command(rebuild)
    }

    scene()
  })
}

test "a rebuild lists every folder, and leaves no name that has gone in the file" {
  with_gone_name(() => {
    expect run_command(rebuild) == printed("45 names in 3 folders: 3 listed, 0 reused, 0 skipped\n")
    expect not index_bytes().contains("secret")
    expect found("budget") == ["2026/Budget.xlsx"]
    expect run_refresh() == printed("45 names in 3 folders: 0 listed, 3 reused, 0 skipped\n")
  })
}

test "a rebuild needs no index to start from" {
  with_files(small_share, () => expect run_command("{rebuild} --keep-going") == printed(all_listed))
}

test "a refresh that a rebuild overtakes doesn't bring the old index back" {
  set_time_limit(120s)
  (was_rebuilt, is_refreshed_too) = (each(false, true), each(false, true))
  at_each_pause(
    "refresh index share",
    scene => with_gone_name(after_rebuild: was_rebuilt, scene),
    () => {
      _ = run_command(rebuild)
      if is_refreshed_too { _ = run_refresh() }
    },
    (result, was_written) => {
      expect result.exit_code == 0 and result.stderr == "" and result.stdout.lines().size == 1
      expect was_written or not index_bytes().contains("secret")
    },
  )
}

test "a drive that isn't mounted doesn't wipe the index, until it's rebuilt" {
  with_files(small_share, () => {
    _ = run_refresh()
    unmount_share()
    expect run_refresh() == refused_as_empty("/here/share/")
    expect found("budget") == ["2026/Budget.xlsx"]
    expect run_command(rebuild) == printed("0 names in 1 folder: 1 listed, 0 reused, 0 skipped\n")
    expect found("budget") == []
  })
}

test "an empty folder is refused exactly when it would replace its own sound index of names" {
  (old_index, folder) = (each(OldIndex.all), each("share", "door/"))
  option = each("", "--keep-going", "--rebuild")
  with_unmounted_share(old_index, () => {
    make_link("share", at: "door")
    before = read_file_bytes("index")
    result = run_command("refresh index {folder} {option}")
    if old_index.is_sound_with_share_names and option != "--rebuild" {
      expect result == refused_as_empty("/here/share/") and read_file_bytes("index") == before
    } else {
      reused = Int(old_index is :of_empty_share and option != "--rebuild")
      expect result.exit_code == 0
      expect result.stdout
        == "0 names in 1 folder: {1 - reused} listed, {reused} reused, 0 skipped\n"
      expect run_search("plan").exit_code == 1
    }
  })
}

test "a refresh of an empty folder doesn't replace names that another saved while it scanned" {
  old_index = each(OldIndex.missing, :of_empty_share, :of_subfolder)
  at_each_pause(
    "refresh index share",
    scene => with_unmounted_share(old_index, scene),
    () => {
      write_file("share/new", "")
      _ = run_refresh()
    },
    (result, was_written) => {
      expect result.exit_code == 0 or result == refused_as_empty("/here/share/")
      expect was_written or found("new") == ["new"]
    },
  )
}
