import ./fake_drive { FakeDrive }

with Drive = FakeDrive()

fn Scan.paths(self) -> List<Text> {
  var paths = List<Text>()
  for number, folder in @folders {
    for entry in folder.names.entries() {
      ending = if entry.is_folder { "/" } else { "" }
      paths.push(concat([path_of(@folders, number), entry.name, ending]).utf8_lossy())
    }
  }

  paths
}

test "a scan finds every name, nearest the top first" {
  Drive.add(["z", "b/", "b/y", "a/", "a/c/", "a/c/x", "a/w"])
  expect scan().paths() == ["a/", "b/", "z", "a/c/", "a/w", "b/y", "a/c/x"]
}

test "a folder that can't be opened is reported, and the scan goes on" {
  Drive.add(["a/", "a/x", "b/", "b/y"])
  Drive.toggle_access("a/")
  found = scan()
  expect found.paths() == ["a/", "b/", "b/y"]
  expect found.skipped == [Skipped { path: "a/".bytes, obstacle: :failed(:denied) }]
}

test "a scan fails if the top can't be listed" {
  Drive.list.answer_next(:failed(:other))
  expect scan() fails :failed(:other)
}

test "a folder that's inside itself isn't entered again" {
  Drive.add(["a/"])
  Drive.mount_top_at("a/again/")
  found = scan()
  expect found.paths() == ["a/", "a/again/"]
  expect found.skipped == [Skipped { path: "a/again/".bytes, obstacle: :contains_itself }]
}
