// Searches an index in the first layout. Tests also use it as the plain version of a search.
import ../answers { Answer, Hit }
import ./index { Index }
import ../matching { Query, search_key }

// The fields are compared in order, and less is better. An earlier name in the index is nearer the
// top of the tree, or else earlier by path.
data Rank { fit: Int, key_size: Int, order: Int }

Rank is Ordered

data Match { rank: Rank, folder: Size, name: List<u8>, is_folder: Bool }

pub fn search(index: Index, fragment: [u8], limit: Int) -> Answer {
  require limit > 0

  query = Query(fragment)
  var best = Heap<Match>(), total = 0
  for page_number in 0..index.summary.page_count {
    for run in index.page(page_number).runs {
      for entry in run.names.entries() {
        key = search_key(entry.name)
        fit = query.fit(entry.name, key) else continue
        rank = Rank { fit: Int(fit), key_size: key.size, order: total }
        total += 1
        if best.size == limit and best.peek() is some(worst) and worst.rank < rank { continue }

        best.push(
          Match { rank, folder: run.folder, name: entry.name, is_folder: entry.is_folder },
          is_worse,
        )
        if best.size > limit { best.pop(is_worse) }
      }
    }
  }

  var matches = best.into_list()
  matches.sort_with((a, b) => a.rank < b.rank)
  as_of = index.folder(0).confirmed_at  // A refresh starts with the top.
  var answer = Answer { total, as_of, skipped_count: index.summary.skipped_count }
  var place_by_folder = Map<Size, Size>()
  for found in matches {
    place = place_by_folder.get_or_insert(found.folder, answer.places.size)
    if place == answer.places.size { add_place(edit answer, index, found.folder) }
    name = answer.add_name(found.name, found.is_folder)
    answer.hits.push(Hit { place, name })
  }

  answer
}

fn is_worse(a: Match, b: Match) -> Bool { a.rank > b.rank }

fn add_place(edit answer: Answer, index: Index, number: Size) {
  var folder = index.folder(number), upward = List<List<u8>>()
  confirmed_at = folder.confirmed_at
  while folder.parent is some(parent) {
    upward.push(concat([folder.name, "/"]))
    folder = index.folder(parent)
  }

  answer.add_place(index.summary.top, upward.reversed().flatten(), confirmed_at)
}
