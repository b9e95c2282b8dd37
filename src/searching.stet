// Finds the names in an index that match a request, and ranks them.
part searching/ranking, searching/sifting

import ./answers { Answer, Hit }
import ./finding { has_match, plan }
import ./folder_pages { PageCursor }
import ./folder_trees { FolderTree }
import ./index { Index, OwnedSegment, Root }
import ./matching { KeyMaker, Query }
import ./number_sets { NumberSet }
import ./owners { Owner, Ownership }
import ./requests { Kinds, Request }
import ./segments { Segment }
import ./shortlists { Candidate, Shortlist, score_of }
import ./sieves { Sieve }
import ./standings { Standing }
import ./tables { Reader }
import ./tallies { Matches }
import ./unusable { Unusable }

pub fn search(index: Index, request: Request) -> Answer {
  var reader = Reader(index.file)
  (best, total) = if request.kinds is :all_kinds and not request.needs_folders() {
    look_up(index, edit reader, request.queries[0], request.limit)
  } else {
    sift(index, edit reader, request)
  }

  Root { started_at, skipped_count, .. } = index.root
  var answer = Answer {
    total,
    as_of: started_at,
    skipped_count,
    hits: List.filled(best.size, Hit {}),
  }

  read_places(index, edit reader, best, edit answer)
  read_names(index, edit reader, best, edit answer)

  // The reads go by the file's times, which miss a copy in the same tick as its last change.
  index.file.check_same_index()
  answer
}

// Returns the best matches of one fragment, and the count of them all. It needn't know where any of
// the others are.
fn look_up(index: Index, edit reader: Reader, query: Query, limit: Int) -> (List<Winner>, Int) {
  require limit > 0

  var shortlist = Shortlist<(Size, Size)>(limit), total = 0
  for segment, owned in index.root.segments {
    matches = matches_in(owned, edit reader, query, limit)
    total += matches.total
    for candidate in matches.best { shortlist.add(candidate.score, (segment, candidate.item)) }
  }

  var finalists = List<Candidate<Match>>()
  for candidates in shortlist.finish().chunks_by(candidate => candidate.item.0) {
    segment = candidates[0].item.0
    var by_name = copy candidates
    by_name.sort_by_int(candidate => candidate.item.1)
    names = by_name.map(candidate => candidate.item.1)
    for at, owner in index.root.segments[segment].ownership.owners_of(edit reader, names) {
      found = Match { owner, segment, name: names[at] }
      finalists.push(Candidate { score: by_name[at].score, item: found })
    }
  }

  (best_of(finalists, limit), total)
}

fn matches_in(owned: OwnedSegment, edit reader: Reader, query: Query, limit: Int) -> Matches {
  if owned.segment.needs_refolding() or query.key.is_empty() {
    matches_by_reading(owned, edit reader, query, limit)
  } else {
    matches_by_dictionary(owned, edit reader, query.key, limit)
  }
}

fn matches_by_dictionary(
  owned: OwnedSegment,
  edit reader: Reader,
  wanted: [u8],
  limit: Int,
) -> Matches {
  proved require not owned.segment.needs_refolding(), not wanted.is_empty()
  claim if succeeds { result.reports_its_names(limit) }

  // A name that hasn't gone matches exactly when its key contains the fragment's.
  claim every keys: List<List<u8>> {
    if succeeds and reader.is_intact and owned.segment.dictionary.describes(reader.saved, keys) {
      every name: Size {
        result.names.has(name)
          == (has_match(keys, name, wanted)
            and every Ownership.gone_names(_, _, _, _) returned gone { not gone.contains(name) })
      }
    }
  }

  claim if succeeds and result.total > 0 {
    Ownership.gone_names(owned.ownership, _, _, _) returned _
  }

  OwnedSegment { segment, ownership } = owned
  found = plan(segment.dictionary, edit reader, wanted) else return Matches {}
  gone = ownership.gone_names(edit reader, segment.listing_count, segment.name_count)
  found.run(segment.dictionary.postings, edit reader, gone, limit)
}

// Does without the segment's dictionary, which is slow.
fn matches_by_reading(
  owned: OwnedSegment,
  edit reader: Reader,
  query: Query,
  limit: Int,
) -> Matches {
  OwnedSegment { segment, ownership } = owned
  gone = ownership.gone_names(edit reader, segment.listing_count, segment.name_count)
  names = List.filled_by(segment.name_count, name => Size(name)).filter(name => not gone.has(name))
  var best = Shortlist<Size>(limit), total = 0, keys = KeyMaker(), key = List<u8>()
  segment.each_name(edit reader, names, (position, entry) => {
    keys.make(entry.name, edit key)
    fit = query.fit(entry.name, key) else return
    best.add(score_of(fit, key.size), names[position])
    total += 1
  })

  Matches { best: best.finish(), total }
}

fn read_places(index: Index, edit reader: Reader, best: [Winner], edit answer: Answer) {
  var wanted = best.map(winner => (winner.found.owner, winner.rank)), done = 0
  wanted.sort_by_int(((owner, _)) => owner.order_in_pages())
  var pages = wanted.map(((owner, _)) => Size(owner.page))
  pages.dedup()
  reader.each(index.root.folder_pages, pages, (number, page) => {
    var cursor = PageCursor(page)
    while wanted.get(done) is some((owner, rank)) and owner.page == number {
      if done == 0 or wanted[done - 1].0 != owner {
        cursor.move_to(owner.position)
        answer.add_place(index.root.top, cursor.path, cursor.confirmed_at)
      }

      answer.hits[rank].place = answer.places.size - 1
      done += 1
    }
  })
}

fn read_names(index: Index, edit reader: Reader, best: [Winner], edit answer: Answer) {
  for same in best.chunks_by(winner => winner.found.segment) {
    segment = index.root.segments[same[0].found.segment].segment
    segment.each_name(edit reader, same.map(winner => winner.found.name), (position, entry) => {
      answer.hits[same[position].rank].name = answer.add_name(entry.name, entry.is_folder)
    })
  }
}
