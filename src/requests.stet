// What a search is asked for.
import ./matching { Query }

// A link, like anything else that isn't a folder, counts as a file.
pub type Kinds = all_kinds | files | folders

pub table Kinds.keeps(self, is_folder: Bool) -> Bool {
  :all_kinds | _     => true
  :files     | false => true
  :folders   | true  => true
  _          | _     => false
}

// No two of its queries count as the same.
pub type Request {
  pub readonly queries: List<Query>,
  pub readonly limit: Int,
  pub readonly kinds: Kinds,
} where queries.size > 0 and limit > 0

// The queries are sorted, so nothing that a search does can depend on the order of the fragments.
pub fn Request.new(fragments: [[u8]], limit: Int, kinds: Kinds = :all_kinds) -> Request {
  require fragments.size > 0, limit > 0

  var queries = fragments.map(fragment => Query(fragment))
  queries.sort_by(query => query.identity())
  queries.dedup_by(query => query.identity())
  Request { queries, limit, kinds }
}

test "fragments that fold alike count once, unless they fold to nothing" {
  expect Request(["Résumé", "x", "resume", "RESUME"], 1).queries.size == 2
  expect Request(["\u{301}", "\u{300}", "\u{301}"], 1).queries.size == 2
}
