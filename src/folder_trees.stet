// Where an index's folders are. Each refresh saves that anew, even for the listings that it reuses.
import ./answers { Span }
import ./escaping { escape }
import ./matching { KeyMaker, Query }
import ./name_sets { NameSet }

// The spans are in the tree's `bytes`.
data Node { parent: Size, name: Span, key: Span }

// The folders are numbered from the top, which is 0, and each comes after its parent.
pub type FolderTree {
  nodes: List<Node> = [Node { parent: 0, name: Span {}, key: Span {} }],
  bytes: List<u8> = [],
  keys: KeyMaker = KeyMaker(),
  key: List<u8> = [],
}

pub fn FolderTree.new() -> FolderTree { FolderTree {} }

pub fn FolderTree.size(self) -> Size { @nodes.size }

// `name` has no slash at its end.
pub fn FolderTree.add(edit self, parent: Size, name: [u8]) {
  require parent < @size()

  @keys.make(name, edit @key)
  start = @bytes.size
  @bytes.extend(name)
  middle = @bytes.size
  @bytes.extend(@key)
  @nodes.push(Node {
    parent,
    name: Span { start, end: middle },
    key: Span { start: middle, end: @bytes.size },
  })
}

// Returns the folders that have the fragment in their own names, or in those of folders above them.
// The top's name doesn't count.
pub fn FolderTree.under(self, query: Query) -> NameSet {
  var folders = NameSet(@size())
  for folder in 1..@size() {
    if folders.has(@nodes[folder].parent) or @is_named(folder, query) { folders.add(folder) }
  }

  folders
}

fn FolderTree.is_named(self, folder: Size, query: Query) -> Bool {
  Node { name, key, .. } = @nodes[folder]
  query.fit(@bytes[name.start..name.end], @bytes[key.start..key.end]) is not none
}

pub type NoSuchFolder { path: List<u8> }

pub fn NoSuchFolder.message(self) -> Text {
  "{escape(@path).utf8_lossy()}: the index has no such folder"
}

// Returns the folder at `path` and all that are below it. That and `top` are absolute, and end with
// slashes. A folder that was skipped isn't in the tree, though its name is in the index, so `lists`
// has to say whether a folder's listing has a subfolder of some name.
pub fn FolderTree.within<E>(
  self,
  top: [u8],
  path: [u8],
  lists: fn(Size, [u8]) -> Bool fails E,
) -> NameSet {
  below = path.strip_prefix(top) else fail NoSuchFolder { path }
  var names = below.split('/').filter(name => not name.is_empty()), found: Size = 0, depth = 0
  for folder in 1..@size() {
    Node { parent, name, .. } = @nodes[folder]
    if parent == found and names.get(depth) == @bytes[name.start..name.end] {
      (found, depth) = (folder, depth + 1)
    }
  }

  if depth == names.size { return @branch(found) }
  if depth + 1 == names.size and lists(found, names[depth]) { return NameSet(@size()) }
  fail NoSuchFolder { path }
}

fn FolderTree.branch(self, start: Size) -> NameSet {
  var folders = NameSet(@size())
  folders.add(start)
  for folder in start + 1..@size() {
    if folders.has(@nodes[folder].parent) { folders.add(folder) }
  }

  folders
}

test "a fragment covers the folders that have it, and all that are below those" {
  var tree = FolderTree()
  for (parent, name) in [(0, "Acmé"), (0, "b"), (1, "2024"), (2, "acme\u{301}"), (3, "x")] {
    tree.add(parent, name)
  }

  (fragment, expected) = each(("ACME", "1345"), ("\u{301}", "4"), ("e2", ""), ("e/2", ""))
  folders = tree.under(Query(fragment))
  for folder in 0..6 { expect folders.has(folder) == expected.contains("{folder}") }
}
