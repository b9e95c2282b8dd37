// Finds the names in an index that have a fragment in them, and ranks them.
import ./answers { Answer, Hit }
import ./finding { Matches, plan }
import ./folder_pages { PageCursor }
import ./index { Index, OwnedSegment }
import ./matching { search_key }
import ./owners { Owner }
import ./shortlists { Score, Shortlist }
import ./tables { Reader }

// A folder's names are numbered in order, so a lesser (score, owner, name) is a better match.
data Match { score: Score, owner: Owner, segment: Size, name: Size }

pub fn search(index: Index, fragment: [u8], limit: Int) -> Answer {
  require limit > 0

  wanted = search_key(fragment)
  var reader = Reader(index.file), shortlist = Shortlist<(Size, Size)>(limit), total = 0
  for segment, owned in index.root.segments {
    matches = matches_in(owned, edit reader, wanted, limit)
    total += matches.total
    for candidate in matches.best { shortlist.add(candidate.score, (segment, candidate.item)) }
  }

  var ranked = List<Match>()
  for candidates in shortlist.finish().chunks_by(candidate => candidate.item.0) {
    segment = candidates[0].item.0
    var by_name = copy candidates
    by_name.sort_by_int(candidate => candidate.item.1)
    names = by_name.map(candidate => candidate.item.1)
    for at, owner in index.root.segments[segment].ownership.owners_of(edit reader, names) {
      ranked.push(Match { score: by_name[at].score, owner, segment, name: names[at] })
    }
  }

  // The sorts are stable, so the last one counts most.
  ranked.sort_by_int(found => place_of(found.owner))
  ranked.sort_by_int(found => found.owner.depth)
  ranked.sort_by_int(found => found.score)
  hits = hits_of(index, edit reader, ranked.first_items(limit))
  Answer { hits, total, as_of: index.root.started_at, skipped_count: index.root.skipped_count }
}

fn place_of(owner: Owner) -> Int { (Int(owner.page) << 8) | Int(owner.position) }

fn matches_in(owned: OwnedSegment, edit reader: Reader, wanted: [u8], limit: Int) -> Matches {
  OwnedSegment { segment, ownership } = owned
  found = plan(segment.dictionary, edit reader, wanted) else return Matches {}
  gone = ownership.gone_names(edit reader, segment.listing_count, segment.name_count)
  found.run(segment.dictionary.postings, edit reader, gone, limit)
}

// Reads the folders, and then the names, each in the order that the index has them.
fn hits_of(index: Index, edit reader: Reader, matches: [Match]) -> List<Hit> {
  var hits = List.filled(matches.size, Hit { path: [], confirmed_at: Moment.epoch() })
  var order = List.filled_by(matches.size, at => Size(at)), done = 0
  order.sort_by_int(at => place_of(matches[at].owner))
  var pages = order.map(at => Size(matches[at].owner.page))
  pages.dedup()
  reader.each(index.root.folder_pages, pages, (number, page) => {
    var cursor = PageCursor(page)
    while done < order.size and matches[order[done]].owner.page == number {
      cursor.move_to(matches[order[done]].owner.position)
      path = concat([index.root.top, cursor.path])
      hits[order[done]] = Hit { path, confirmed_at: cursor.confirmed_at }
      done += 1
    }
  })

  order.sort_by_int(at => matches[at].name)
  order.sort_by_int(at => matches[at].segment)
  for same in order.chunks_by(at => matches[at].segment) {
    segment = index.root.segments[matches[same[0]].segment].segment
    segment.each_name(edit reader, same.map(at => matches[at].name), (position, entry) => {
      edit path = hits[same[position]].path
      path.extend(entry.name)
      if entry.is_folder { path.push('/') }
    })
  }

  hits
}
