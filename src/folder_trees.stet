// Where an index's folders are. Each refresh saves that anew, even for the listings that it reuses.
import ./answers { Span }
import ./escaping { escape }
import ./matching { KeyMaker, Query }
import ./number_sets { NumberSet }

// The spans are in the tree's `bytes`.
data Node { parent: Size, name: Span, key: Span }

// The folders are numbered from the top, which is 0, and each comes after its parent.
pub type FolderTree {
  nodes: List<Node> = [Node { parent: 0, name: Span {}, key: Span {} }],
  bytes: List<u8> = [],
  keys: KeyMaker = KeyMaker(),
  key: List<u8> = [],
}
  claim every folder in 1..@nodes.size { @nodes[folder].parent < folder }

// The folders from the top down to this one, without the top.
spec fn FolderTree.way_to(self, folder: Int) -> List<Int> {
  decreases folder
  claim every step in result { 0 < step <= folder }

  if folder <= 0 or folder >= @nodes.size or @nodes[folder].parent >= folder { return [] }
  @way_to(@nodes[folder].parent) + [folder]
}

pub fn FolderTree.new() -> FolderTree { FolderTree {} }

pub fn FolderTree.size(self) -> Size { @nodes.size }

// `name` has no slash at its end.
pub fn FolderTree.add(edit self, parent: Size, name: [u8]) {
  require parent < @size()

  @keys.make(name, edit @key)
  start = @bytes.size
  @bytes.extend(name)
  middle = @bytes.size
  @bytes.extend(@key)
  @nodes.push(Node {
    parent,
    name: Span { start, end: middle },
    key: Span { start: middle, end: @bytes.size },
  })
}

// Returns the folders that have the fragment in their own names, or in those of folders above them.
// The top's name doesn't count.
pub fn FolderTree.under(self, query: Query) -> NumberSet {
  claim every folder: Size { result.contains(folder) == @covers(folder, query) }

  var folders = NumberSet(@size())
  for folder in 1..@size() {
    invariant every other: Size {
      folders.contains(other) == (other < folder and @covers(other, query))
    }

    if folders.has(@nodes[folder].parent) or @is_named(folder, query) { folders.add(folder) }
  }

  folders
}

pub spec fn FolderTree.covers(self, folder: Int, query: Query) -> Bool {
  any step in @way_to(folder) { @has_in_name(step, query) }
}

fn FolderTree.is_named(self, folder: Size, query: Query) -> Bool {
  claim result == @has_in_name(folder, query)

  Node { name, key, .. } = @nodes[folder]
  query.fit(@bytes[name.start..name.end], @bytes[key.start..key.end]) is not none
}

spec fn FolderTree.has_in_name(self, folder: Int, query: Query) -> Bool {
  node = @nodes.get(folder) else return false
  name = @bytes.slice(node.name.start, node.name.end) else return false
  key = @bytes.slice(node.key.start, node.key.end) else return false
  query.is_in(name, key)
}

pub type NoSuchFolder { path: List<u8> }

pub fn NoSuchFolder.message(self) -> Text {
  "{escape(@path).utf8_lossy()}: the index has no such folder"
}

// Returns the folder at `path` and all that are below it. That and `top` are absolute, and end with
// slashes. A folder that was skipped isn't in the tree, though its name is in the index, so `lists`
// has to say whether a folder's listing has a subfolder of some name.
pub fn FolderTree.within<E>(
  self,
  top: [u8],
  path: [u8],
  lists: fn(Size, [u8]) -> Bool fails E,
) -> NumberSet {
  below = path.strip_prefix(top) else fail NoSuchFolder { path }
  var names = below.split('/').filter(name => not name.is_empty()), found: Size = 0, depth = 0
  for folder in 1..@size() {
    Node { parent, name, .. } = @nodes[folder]
    if parent == found and names.get(depth) == @bytes[name.start..name.end] {
      (found, depth) = (folder, depth + 1)
    }
  }

  if depth == names.size { return @branch(found) }
  if depth + 1 == names.size and lists(found, names[depth]) { return NumberSet(@size()) }
  fail NoSuchFolder { path }
}

fn FolderTree.branch(self, start: Size) -> NumberSet {
  require start < @size()
  claim every folder in 0..@size() {
    result.contains(folder) == (start == 0 or @way_to(folder).has(start))
  }

  var folders = NumberSet(@size())
  folders.add(start)
  for folder in start + 1..@size() {
    invariant every other in 0..@size() {
      folders.contains(other) == (other < folder and (start == 0 or @way_to(other).has(start)))
    }

    if folders.has(@nodes[folder].parent) { folders.add(folder) }
  }

  folders
}

test "a fragment covers the folders that have it, and all that are below those" {
  var tree = FolderTree()
  for (parent, name) in [(0, "Acmé"), (0, "b"), (1, "2024"), (2, "acme\u{301}"), (3, "x")] {
    tree.add(parent, name)
  }

  (fragment, expected) = each(("ACME", "1345"), ("\u{301}", "4"), ("e2", ""), ("e/2", ""))
  folders = tree.under(Query(fragment))
  for folder in 0..6 { expect folders.has(folder) == expected.contains("{folder}") }
}
