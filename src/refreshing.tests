import system { FakeDisk }

with Fs, Disk, FileInfo, FileControl = FakeDisk.new()

// What each level of a deep tree has, besides the way down. That's named "m…", so it comes between.
table Shape       | others: [Str] {
  chain           | []
  branches_before | ["a"]
  branches_after  | ["z"]
  bushes          | ["a/a", "z/z"]
}

const depth = 130
const way_down = "m".repeat(150)

// Returns the count of its folders.
fn make_deep_tree(shape: Shape) -> Int {
  Fs.write_file("/proc/self/mountinfo", "1 1 0:1 / / rw - ext4 /dev/vda rw\n")
  io.make_folders("top")
  var folder = io.Folder.open_to_edit("top")
  for _ in 0..depth {
    for other in shape.others { folder.make_folders(other) }
    folder.make_folders(way_down)
    folder = folder.subfolder(way_down)
  }

  1 + depth * (1 + shape.others.sum(other => 1 + other.count("/")))
}

test "however a deep tree branches, it costs about as much as a shallow one" {
  set_time_limit(120s)
  folder_count = make_deep_tree(each(Shape.all))
  calls_before = Disk.open.calls.size
  options = Options { excluded: Frozen.of(Set()), keeps_going: false, rebuilds: false }
  expect refresh("index", "top", options)

  // A folder's stamp and owner take under 100 bytes, wherever it is.
  expect io.read("index").size < 8 * depth * way_down.size + 100 * folder_count
  expect Disk.open.calls.size - calls_before < 2 * folder_count
}
