// What a search is asked for.
import ./matching { Query }

// A link, like anything else that isn't a folder, counts as a file.
pub type Kinds = all_kinds | files | folders

pub table Kinds.keeps(self, is_folder: Bool) -> Bool {
  :all_kinds | _     => true
  :files     | false => true
  :folders   | true  => true
  _          | _     => false
}

// No two of its queries count as the same. `folder` is an absolute path that ends with a slash.
pub type Request {
  pub readonly queries: List<Query>,
  pub readonly limit: Int,
  pub readonly kinds: Kinds,
  pub readonly folder: List<u8>?,
} where queries.size > 0 and limit > 0

// The queries are sorted, so nothing that a search does can depend on the order of the fragments.
pub fn Request.new(
  fragments: [[u8]],
  limit: Int,
  kinds: Kinds = :all_kinds,
  take folder: List<u8>? = none,
) -> Request {
  require fragments.size > 0, limit > 0

  var queries = fragments.map(fragment => Query(fragment))
  queries.sort_by(query => query.identity())
  queries.dedup_by(query => query.identity())
  Request { queries, limit, kinds, folder }
}

// Whether the search has to know where a name is before it can tell if it matches.
pub fn Request.needs_folders(self) -> Bool { @queries.size > 1 or @folder is not none }

// Works out the dots and the extra slashes of an absolute path from its text alone, since the drive
// may be away. The result ends with a slash.
pub fn plain_folder(path: [u8]) -> List<u8> {
  var names = List<[u8]>()
  for name in path.split('/') {
    if name == ".." { names.pop() } else if name != "" and name != "." { names.push(name) }
  }

  concat(["/", names.flat_map(name => concat([name, "/"]))])
}

expect plain_folder("/a/b/..//c/./d/") == "/a/c/d/".bytes
expect plain_folder("//a/../../.../..b") == "/.../..b/".bytes
expect plain_folder("/a/..") == "/".bytes

test "fragments that fold alike count once, unless they fold to nothing" {
  expect Request(["Résumé", "x", "resume", "RESUME"], 1).queries.size == 2
  expect Request(["\u{301}", "\u{300}", "\u{301}"], 1).queries.size == 2
}
