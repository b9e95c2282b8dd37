// What a search is asked for.
import ./matching { Query }

// No two of its queries count as the same.
pub type Request { pub readonly queries: List<Query>, pub readonly limit: Int }
  where queries.size > 0 and limit > 0

// The queries are sorted, so nothing that a search does can depend on the order of the fragments.
pub fn Request.new(fragments: [[u8]], limit: Int) -> Request {
  require fragments.size > 0, limit > 0

  var queries = fragments.map(fragment => Query(fragment))
  queries.sort_by(query => query.identity())
  queries.dedup_by(query => query.identity())
  Request { queries, limit }
}

test "fragments that fold alike count once, unless they fold to nothing" {
  expect Request(["Résumé", "x", "resume", "RESUME"], 1).queries.size == 2
  expect Request(["\u{301}", "\u{300}", "\u{301}"], 1).queries.size == 2
}
