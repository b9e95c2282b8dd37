// The trees and indexes that the commands' tests start from. The tree is "share", and its index is
// "index".
import io
import system { FakeDisk }
import server/scenarios { remove_file, run_command, wait, write_file }
import ../drive { Drive }
import ../fake_drive { FakeDrive }
import ../main { with_files }
import ../v1/plain_save
import ../v1/plain_scan
import ./disk { add_long_names, index_bytes }
import ./running { found, printed, rebuild, run_refresh }

pub const small_share: [(Str, [u8])] = [
  ("share/plan.txt", "mine"),
  ("share/2026/Budget.xlsx", ""),
  ("share/2026/plans/old plan.txt", ""),
]

// What a first refresh of that prints.
pub const all_listed = "5 names in 3 folders: 3 listed, 0 reused, 0 skipped\n"

const client_share: [(Str, [u8])] = [
  ("share/Acme/2024/budget.xlsx", ""),
  ("share/Acme/2024/notes.txt", ""),
  ("share/Acme/budget_2024.xlsx", ""),
  ("share/Acme Old/2024 Budget.xlsx", ""),
  ("share/Birch/budget2024.xlsx", ""),
]

pub fn with_indexed_clients(scene: fn()) {
  with_files(client_share, () => {
    expect run_refresh() == printed("9 names in 5 folders: 5 listed, 0 reused, 0 skipped\n")
    scene()
  })
}

// What a search of the clients for "budget 2024" finds.
pub const budgets: List<Text> = [
  "Acme/budget_2024.xlsx",
  "Acme Old/2024 Budget.xlsx",
  "Birch/budget2024.xlsx",
  "Acme/2024/budget.xlsx",
]

// The index lacks "2026/new plan". A refresh adds to one that's mostly good, and replaces any
// other.
pub fn with_stale_index(is_mostly_good: Bool = false, scene: fn()) {
  with_files(small_share, () => {
    if is_mostly_good {
      add_long_names("share/2026/plans", 20)
      wait(1m)
    }

    _ = run_refresh()
    write_file("share/2026/new plan", "")
    wait(1m)
    scene()
  })
}

// The name "secret" has gone from the share and from searches, but not from the index's bytes.
pub fn with_gone_name(after_rebuild: Bool = false, scene: fn()) {
  with_files(small_share, () => {
    add_long_names("share/2026/plans", 40)
    write_file("share/secret", "")
    wait(1m)
    _ = if after_rebuild { run_command(rebuild) } else { run_refresh() }
    remove_file("share/secret")
    wait(1m)
    _ = run_refresh()
    expect found("secret") == [] and index_bytes().contains("secret")
    wait(1m)  // The fake disk dates a removal by when it's first seen.
    scene()
  })
}

// Returns an index of these paths in the first layout.
pub fn v1_index(top: Str = "/top/", paths: [Str] = ["old/", "old/plan"]) -> List<u8> {
  with Fs, Disk, FileInfo, FileControl = FakeDisk.new(), Drive = FakeDrive() {
    Drive.add(paths)
    var scan = plain_scan.scan()
    for edit folder in scan.folders { folder.confirmed_at = Moment.epoch() }
    plain_save.save("index", top, scan)
    io.read("index")
  }
}
