import system { FakeDisk }
import tasks
import ./drive { Drive }
import ./fake_drive { FakeDrive }
import ./small_index { open_index, refresh_index }

with Fs, Disk, FileInfo, FileControl = FakeDisk.new(), Drive = FakeDrive()

fn index_of(paths: [Str]) -> Index {
  Drive.add(paths)
  _ = refresh_index()
  open_index()
}

fn paths_of(answer: Answer) -> List<Text> { answer.hits.map(hit => hit.path.utf8_lossy()) }

test "matches are ranked by fit, then size, then depth, then path" {
  ranked = [
    "z/",
    "z/plan/",
    "Plan.odt",
    "plan.odt",
    "a/",
    "a/plan.odt",
    "z/plan.odt",
    "plan.xlsx",
    "plans",
    "old plan",
    "biplane",
    "z/plan/unrelated",
  ]

  saved = index_of(ranked)
  expected =
    ranked.filter(path => not ["z/", "a/", "z/plan/unrelated"].has(path)).map(path => "/{path}")
  limit = each(1..=10)
  answer = search(saved, "plan", limit)
  expect paths_of(answer) == expected.first_items(limit) and answer.total == 9
}

test "each hit has the time at which its own folder was confirmed" {
  Drive.add(["a/", "a/x2", "x"])
  Drive.delay_ms = 10_000
  start = Clock.now()
  _ = refresh_index(top: "/top/")
  answer = search(open_index(), "x", 9)
  expect paths_of(answer) == ["/top/x", "/top/a/x2"]
  expect answer.hits.map(hit => (hit.confirmed_at - start).seconds()) == [0, 10]
}

test "a folder that's mounted in two places is found in both" {
  Drive.add(["a/", "a/x", "b/"])
  _ = tasks.sleep(1m)
  _ = refresh_index()
  Drive.mount("a/", at: "b/again/")
  for _ in 0..3 {
    _ = tasks.sleep(1m)
    expect paths_of(search(index_of([]), "x", 9)) == ["/a/x", "/b/again/x"]
  }
}

// With so few letters, names often share pieces. The model folds them by `plain`.
table Letter | text: Str | plain: Str {
  a          | "a"       | "a"
  b          | "b"       | "b"
  capital    | "A"       | "a"
  accented   | "é"       | "e"
  dot        | "."       | "."
}

type Word = List<Letter> where 1 <= it.size <= 6

fn spell(word: [Letter]) -> Text { word.map(letter => letter.text).join("") }

// Works out the answer from README.md's words, by looking at every path.
fn model_search(paths: [Text], fragment: Str) -> List<Text> {
  wanted = model_fold(fragment)
  var ranked = List<(Int, Int, Int, List<Text>, Text)>()
  for path in paths {
    parts = path.trim_suffix("/").split('/').map(part => Text(part))
    name = model_fold(parts[parts.size - 1])
    fits = [
      name == wanted,
      name.cut_last('.').0 == wanted,
      name.starts_with(wanted),
      name.contains(".{wanted}"),
      name.contains(wanted),
    ]

    if fits.find(true) is some(fit) { ranked.push((fit, name.size, parts.size, parts, "/{path}")) }
  }

  ranked.sorted().map(row => row.4)
}

fn model_fold(name: Str) -> Text {
  var plain = Text(name)
  for letter in Letter.all { plain = plain.replace(letter.text, letter.plain) }
  plain
}

test "a search agrees with a look at every path" (
  entries: List<(u8, Word, Bool)>,
  other: Word,
  limit: u8,
) {
  var folders: List<Text> = [""]
  for (parent, word, is_folder) in entries {
    path = "{folders[Int(parent) % folders.size]}{spell(word)}"
    Drive.add([if is_folder { "{path}/" } else { path }])
    if is_folder { folders.push("{path}/") }
  }

  saved = index_of([])
  paths = Drive.visible_paths()
  var fragments: List<Text> = [spell(other)]
  for (_, word, _) in entries.first_items(4) {
    for start in 0..word.size { fragments.push(spell(word[start..])) }
  }

  for fragment in fragments {
    expected = model_search(paths, fragment)
    answer = search(saved, fragment, Int(limit) + 1)
    expect answer.total == expected.size
    expect paths_of(answer) == expected.first_items(Int(limit) + 1)
  }
}
