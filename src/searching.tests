import file_details
import io
import random
import system { FakeDisk }
import tasks
import ./building { Weights }
import ./drive { Drive }
import ./fake_drive { FakeDrive }
import ./folder_trees { NoSuchFolder }
import ./index_files { IndexFile }
import ./indexing { Sizes }
import ./matching { Fit }
import ./small_index { refresh_index, saved_index }
import ./v1/index as v1
import ./v1/plain_save
import ./v1/plain_scan
import ./v1/searching as plain_searching
import ./writing { write_index }

with Fs, Disk, FileInfo, FileControl = FakeDisk.new(), Drive = FakeDrive()

fn index_of(paths: [Str]) -> Index {
  Drive.add(paths)
  _ = refresh_index()
  saved_index()
}

// Returns a new index of the Drive in the first layout, which `plain_searching` reads name by name.
fn new_plain_index(page_size: Int = 3) -> v1.Index {
  plain_save.save("plain", "/", plain_scan.scan(), page_size)
  v1.Index(IndexFile(io.open("plain")))
}

fn paths_of(answer: Answer) -> List<Text> {
  var paths = List<Text>()
  answer.each_path((path, _) => paths.push(path.utf8_lossy()))
  paths
}

test "matches are ranked by fit, then size, then depth, then path" {
  ranked = [
    "z/",
    "z/plan/",
    "Plan.odt",
    "plan.odt",
    "a/",
    "a/plan.odt",
    "z/plan.odt",
    "plan.xlsx",
    "plans",
    "old plan",
    "biplane",
    "z/plan/unrelated",
  ]

  saved = index_of(ranked)
  expected =
    ranked.filter(path => not ["z/", "a/", "z/plan/unrelated"].has(path)).map(path => "/{path}")
  limit = each(1..=10)
  answer = search(saved, Request(["plan"], limit))
  expect paths_of(answer) == expected.first_items(limit) and answer.total == 9
}

test "one fragment's quick ranking is that of its standings and matches" (
  rows: List<(Fit, Bool, [u8; 3])>,
  limit: u8,
) {
  var candidates = List<Candidate<Match>>(), plain = BestSoFar { limit: Int(limit) + 1 }
  for at, (fit, is_long, place) in rows.repeat(2) {
    // With so few values, there are ties at every level.
    owner = Owner { depth: place[0] % 2, page: place[1] % 2, position: place[2] % 2 * 255 }
    (found, key_size) =
      (Match { owner, segment: at / 3, name: at % 3 }, if is_long { 1 << 31 } else { 1 })
    candidates.push(Candidate { score: score_of(fit, key_size), item: found })
    var standing = Standing { absent: 1 }
    standing.add(fit, key_size)
    plain.add(standing, found)
  }

  expect best_of(candidates, Int(limit) + 1) == plain.finish()
}

test "each hit has the time at which its own folder was confirmed" {
  Drive.add(["a/", "a/x2", "x"])
  Drive.delay_ms = 10_000
  start = Clock.now()
  _ = refresh_index(top: "/top/")
  answer = search(saved_index(), Request(["x"], 9))
  expect paths_of(answer) == ["/top/x", "/top/a/x2"]
  expect answer.hits.map(hit => (answer.places[hit.place].confirmed_at - start).seconds())
    == [0, 10]
}

test "a folder that's mounted in two places is found in both" {
  Drive.add(["a/", "a/x", "b/"])
  _ = tasks.sleep(1m)
  _ = refresh_index()
  Drive.mount("a/", at: "b/again/")
  for _ in 0..3 {
    _ = tasks.sleep(1m)
    expect paths_of(search(index_of([]), Request(["x"], 9))) == ["/a/x", "/b/again/x"]
    expect paths_of(search(saved_index(), Request(["b", "x"], 9))) == ["/b/again/x"]
  }
}

// With so few letters, names often share pieces. The model folds them by `plain`.
table Letter | text: Str  | plain: Str {
  a          | "a"        | "a"
  b          | "b"        | "b"
  capital    | "A"        | "a"
  accented   | "é"        | "e"
  dot        | "."        | "."
  acute      | "\u{301}"  | ""
  grave      | "\u{300}"  | ""
  zero_width | "\u{200b}" | ""
  override   | "\u{202e}" | "\u{202e}"
}

type Word = List<Letter> where 1 <= it.size <= 6

fn spell(word: [Letter]) -> Text { word.map(letter => letter.text).join("") }

// Works out the answer from README.md's words, by looking at every path.
fn model_search(paths: [Text], fragments: [Text]) -> List<Text> {
  var distinct = List<Text>()
  for fragment in fragments {
    distinct.push_unique(
      if model_fold(fragment).is_empty() { fragment } else { model_fold(fragment) }
    )
  }

  var ranked = List<(Int, List<Int>, Int, Int, List<Text>, Text)>()
  for path in paths {
    parts = path.trim_suffix("/").split('/').map(part => Text(part))
    name = parts[parts.size - 1]
    fits = distinct.filter_map(fragment => model_fit(name, fragment))
    if fits.size > 0 and distinct.all(it => parts.any(part => model_fit(part, it) is not none)) {
      worst_first = fits.sorted().reversed()
      ranked.push((-fits.size, worst_first, model_fold(name).size, parts.size, parts, "/{path}"))
    }
  }

  ranked.sorted().map(row => row.5)
}

fn model_fit(exact_name: Str, fragment: Str) -> Int? {
  (name, wanted) = (model_fold(exact_name), model_fold(fragment))
  if wanted.is_empty() {
    return if exact_name.contains(fragment) { 4 } else { none }
  }

  [
    name == wanted,
    name.cut_last('.').0 == wanted,
    name.starts_with(wanted),
    name.contains(".{wanted}"),
    name.contains(wanted),
  ].find(true)
}

fn model_fold(name: Str) -> Text {
  var plain = Text(name)
  for letter in Letter.all { plain = plain.replace(letter.text, letter.plain) }
  plain
}

test "a search of either layout agrees with a look at every path" (
  entries: List<(u8, Word, Bool)>,
  other: Word,
  limit: u8,
) {
  var folders: List<Text> = [""]
  for (parent, word, is_folder) in entries {
    path = "{folders[Int(parent) % folders.size]}{spell(word)}"
    Drive.add([if is_folder { "{path}/" } else { path }])
    if is_folder { folders.push("{path}/") }
  }

  (plain_index, saved) = (new_plain_index(), index_of([]))
  paths = Drive.visible_paths()
  var fragments: List<Text> = [spell(other)] + Letter.all.map(letter => spell([letter]))
  for (_, word, _) in entries.first_items(4) {
    for start in 0..word.size { fragments.push(spell(word[start..])) }
  }

  for fragment in fragments {
    expected = model_search(paths, [fragment])
    most = Int(limit) + 1
    for answer in [
      search(saved, Request([fragment], most)),
      plain_searching.search(plain_index, Request([fragment], most)),
    ] {
      expect answer.total == expected.size
      expect paths_of(answer) == expected.first_items(most)
    }
  }
}

fn random_word(edit rng: random.Rng, max_size: Int) -> Text {
  spell(List.filled_by(1 + rng.below(max_size), _ => Letter.all[rng.below(Letter.all.size)]))
}

// Adds a tree in which most short fragments are in many names, and returns its folders.
fn add_random_tree(edit rng: random.Rng) -> List<Text> {
  var folders: List<Text> = [""]
  for _ in 0..40 {
    path = "{folders[rng.below(folders.size)]}{random_word(edit rng, 5)}"
    Drive.add([if rng.below(3) == 0 { "{path}/" } else { path }])
    folders = [""] + Drive.visible_paths().filter(it => it.ends_with("/"))
  }

  folders
}

test "a search by several fragments agrees with a look at every path, in any order" (seed: u32) {
  var rng = random.new(seed)
  _ = add_random_tree(edit rng)
  (plain_index, saved) = (new_plain_index(), index_of([]))
  paths = Drive.visible_paths()
  for _ in 0..6 {
    var fragments = List.filled_by(2 + rng.below(3), _ => random_word(edit rng, 1 + rng.below(2)))
    (expected, limit) = (model_search(paths, fragments), 1 + rng.below(20))
    rng.shuffle(edit fragments)
    request = Request(fragments.map(fragment => fragment.bytes), limit)
    for answer in [search(saved, request), plain_searching.search(plain_index, request)] {
      expect answer.total == expected.size and paths_of(answer) == expected.first_items(limit)
    }
  }
}

test "narrowing only removes matches, and the rest keep their order" (seed: u32, kinds: Kinds) {
  var rng = random.new(seed)
  folders = add_random_tree(edit rng)
  (plain_index, saved) = (new_plain_index(), index_of([]))
  for round in 0..6 {
    folder = if round == 0 { "/" } else { "/{folders[rng.below(folders.size)]}" }
    fragments = List.filled_by(1 + rng.below(2), _ => random_word(edit rng, 1))
    expected = model_search(Drive.visible_paths(), fragments)
      .filter(path => kinds != if path.ends_with("/") { :files } else { :folders })
      .filter(path => path.starts_with(folder) and path != folder)
    limit = 1 + rng.below(20)
    request = Request(
      fragments.map(fragment => fragment.bytes),
      limit,
      kinds,
      if round == 0 { none } else { folder.bytes },
    )
    for answer in [search(saved, request), plain_searching.search(plain_index, request)] {
      expect answer.total == expected.size and paths_of(answer) == expected.first_items(limit)
    }
  }
}

const name_parts = [
  "plan",
  "Plan",
  "é",
  "e",
  "報",
  "2024",
  "v2",
  " ",
  "_",
  "-",
  ".",
  ".pdf",
  "\u{301}",
]

fn random_name(edit rng: random.Rng) -> Text {
  List.filled_by(1 + rng.below(4), _ => Text(name_parts[rng.below(name_parts.size)])).join("")
}

fn change_at_random(edit rng: random.Rng) {
  paths = Drive.visible_paths()
  folder = rng.choice(paths.filter(path => path.ends_with("/")) + [""]) else ""
  (old_path, name) = (rng.choice(paths) else "", random_name(edit rng))
  match rng.below(10) {
    0 => Drive.rename(old_path, "{folder}{name}")
    1 | 2 => if not old_path.ends_with("/") { Drive.remove(old_path) }
    3 | 4 | 5 => Drive.add(["{folder}{name}/"])
    else => Drive.add(["{folder}{name}"])
  }
}

test "through any changes, a refreshed index answers as a new plain one does" (
  seed: u32,
  starts_as_v1: Bool,
) {
  var rng = random.new(seed)
  for round in 0..6 {
    for _ in 0..if round == 0 { 30 } else { rng.below(6) } { change_at_random(edit rng) }
    _ = tasks.sleep(1s * rng.below(9))
    if round == 0 and starts_as_v1 { plain_save.save("index", "/", plain_scan.scan()) }
    expect refresh_index().name_count == Drive.visible_paths().size

    (saved, plain_index) = (saved_index(), new_plain_index())
    for _ in 0..6 {
      (fragment, limit) = (random_name(edit rng).first_bytes(6), 1 + rng.below(20))
      expected = plain_searching.search(plain_index, Request([fragment], limit))
      answer = search(saved, Request([fragment], limit))
      expect answer.total == expected.total and paths_of(answer) == paths_of(expected)
    }
  }
}

// Every name contains the empty fragment.
fn below(folder: Str) -> Request { Request([""], 999, folder: folder.bytes) }

test "after a branch has moved, its names are found by where they are now, and not where they were" {
  Drive.add(["acme/", "acme/old/", "acme/old/tax/", "acme/old/tax/plan", "birch/"])
  _ = tasks.sleep(1m)
  sizes = each(small_index.small_sizes, Sizes {})
  _ = refresh_index(sizes: sizes)
  Drive.rename("acme/old/", "birch/new/")
  _ = tasks.sleep(1m)

  // Those are the top and tax/.
  expect refresh_index(sizes: sizes).reused_count == 2
  for folder in ["birch", "new", "tax"] {
    expect paths_of(search(saved_index(), Request([folder, "plan"], 9))) == ["/birch/new/tax/plan"]
  }

  for folder in ["acme", "old"] {
    expect search(saved_index(), Request([folder, "plan"], 9)).total == 0
  }

  expect search(saved_index(), below("/birch/new/")).total == 2
  expect search(saved_index(), below("/acme/")).total == 0
  for path in ["/acme/old/", "/acme/old/tax/"] {
    expect search(saved_index(), below(path)) fails NoSuchFolder { .. }
  }
}

test "through any changes, fragments and folders find names by where they are now" (seed: u32) {
  var rng = random.new(seed), ever_seen = Set<Text>()
  for round in 0..5 {
    for _ in 0..if round == 0 { 40 } else { rng.below(4) } { change_at_random(edit rng) }
    folders = Drive.visible_paths().filter(path => path.ends_with("/"))
    if rng.choice(folders) is some(moved) {
      Drive.rename(moved, "{rng.choice(folders) else ""}{random_name(edit rng)}")
    }

    if rng.below(3) == 0 and rng.choice(folders) is some(folder) { Drive.toggle_access(folder) }
    _ = tasks.sleep(1s * rng.below(9))
    weights = Weights { least: rng.below(8), most: 1 + rng.below(64) }
    _ = refresh_index(sizes: Sizes { leg: 1 + rng.below(5), weights })

    (saved, plain_index) = (saved_index(), new_plain_index(page_size: 64))
    for _ in 0..4 {
      fragments =
        List.filled_by(2 + rng.below(2), _ => name_parts[rng.below(name_parts.size)].bytes)
      request = Request(fragments, 1 + rng.below(20))
      (answer, expected) = (search(saved, request), plain_searching.search(plain_index, request))
      expect answer.total == expected.total and paths_of(answer) == paths_of(expected)
    }

    // These include files, skipped folders, and folders that have moved or been hidden since.
    paths = Drive.visible_paths().map(path => "/{path}")
    ever_seen.extend(paths.map(path => "{path.trim_suffix("/")}/"))
    for folder in ever_seen {
      if paths.has(folder) {
        found = paths_of(search(saved, below(folder)))
        expect found.sorted() == paths.filter(path => path.starts_with(folder) and path != folder)
        expect paths_of(plain_searching.search(plain_index, below(folder))) == found
      } else {
        expect search(saved, below(folder)) fails NoSuchFolder { .. }
        expect plain_searching.search(plain_index, below(folder)) fails NoSuchFolder { .. }
      }
    }
  }
}

test "a segment that was folded in another way is searched rightly, and then folded again" {
  Drive.add(["a/", "a/Plan", "b/", "b/plan b", "b/x", "old plan"])
  _ = tasks.sleep(1m)
  _ = refresh_index()
  Drive.remove("b/plan b")
  _ = tasks.sleep(1m)
  last = index_of([])

  // Its folding left no words at all.
  var root = copy last.root
  folding: u32? = each(none, some(~matching.current_folding))
  for edit owned in root.segments {
    owned.segment.folding = folding
    owned.segment.dictionary.pages.chunks = []
  }

  write_index("index", root, last)
  expect paths_of(search(saved_index(), Request(["plan"], 9))) == ["/a/Plan", "/old plan"]
  expect paths_of(search(saved_index(), Request(["old", "plan"], 9))) == ["/old plan"]
  expect search(saved_index(), Request(["b", "plan"], 9)).total == 0
  expect refresh_index().reused_count == 3
  expect not saved_index().root.segments.any(owned => owned.segment.needs_refolding())
  expect paths_of(search(saved_index(), Request(["plan"], 9))) == ["/a/Plan", "/old plan"]
}

// A version from before foldings were recorded wrote this, of a folder with the names below. It
// dropped U+202E from its words.
const index_without_folding: [u8] = embed "samples/dropped-marks.qfi"

test "an index that doesn't record its folding is searched by today's" {
  io.save("index", index_without_folding)
  expect paths_of(search(saved_index(), Request(["\u{202e}"], 9))) == ["/share/plan\u{202e}fdp.exe"]
  expect paths_of(search(saved_index(), Request(["planfdp"], 9))) == []
  expect paths_of(search(saved_index(), Request(["plan"], 9)))
    == ["/share/plan.txt", "/share/plan\u{202e}fdp.exe"]
}

// The version that wrote this kept soft hyphens and zero-width spaces in its words.
const index_with_invisibles: [u8] = embed "samples/kept-invisibles.qfi"

test "an index that kept invisible characters is searched without them" {
  io.save("index", index_with_invisibles)
  expect paths_of(search(saved_index(), Request(["jahresbericht"], 9)))
    == ["/share/Jahres\u{ad}bericht.pdf"]
  expect paths_of(search(saved_index(), Request(["\u{200b}"], 9)))
    == ["/share/zero\u{200b}width.txt"]
  expect paths_of(search(saved_index(), Request(["\u{ad}", "sb", "pdf"], 9)))
    == ["/share/Jahres\u{ad}bericht.pdf"]
}

test "a refreshed index answers as a new one does, however it's cut up and whatever is private" (
  seed: u32,
) {
  var rng = random.new(seed), folders = List<Text>()
  for round in 0..6 {
    for _ in 0..if round == 0 { 30 } else { rng.below(4) } { change_at_random(edit rng) }
    for path in Drive.visible_paths().filter(path => path.ends_with("/")) {
      folders.push_unique(path)
    }

    if rng.choice(folders) is some(folder) { Drive.toggle_access(folder) }
    _ = tasks.sleep(1s * rng.below(9))
    sizes = Sizes {
      leg: 1 + rng.below(5),
      weights: Weights { least: rng.below(8), most: 1 + rng.below(64) },
    }

    _ = refresh_index(sizes: sizes)
    (refreshed, kept) = (saved_index(), io.read("index"))
    io.remove("index")
    _ = refresh_index(sizes: Sizes {})

    // Every name contains the empty fragment.
    expect paths_of(search(refreshed, Request([""], 999))).sorted()
      == Drive.visible_paths().map(path => "/{path}")
    for fragment in ["", "\u{301}", "plan", "e.", " "] {
      expect paths_of(search(refreshed, Request([fragment], 999)))
        == paths_of(search(saved_index(), Request([fragment], 999)))
    }

    io.save("index", kept)
  }
}

test "a search notices a copy that leaves the file's size and times as they were" {
  _ = index_of(["budget"])
  earlier = io.read("index")
  io.remove("index")
  _ = tasks.sleep(1m)
  (index, request) = (index_of([]), Request(["budget"], 9))
  (before, calls_before) =
    (file_details.metadata_of(index.file.opened), FileInfo.stat_of.calls.size)
  expect search(index, request).total == 1 and before.size == earlier.size

  look_count = FileInfo.stat_of.calls.size - calls_before
  io.open_to_write("index").write_at(0, earlier)
  for _ in 0..look_count { FileInfo.stat_of.answer_next(:ok(before)) }
  expect search(index, request) fails Unusable.damaged
}
