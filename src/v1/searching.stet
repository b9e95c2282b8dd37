// Searches an index in the first layout. Tests also use it as the plain version of a search.
import ../answers { Answer, Hit }
import ../folder_trees { FolderTree }
import ./index { Index }
import ../matching { Query, search_key }
import ../number_sets { NumberSet }
import ../names { Entry }
import ../requests { Request }
import ../unusable { Unusable }

// The fields are compared in order, and less is better. An earlier name in the index is nearer the
// top of the tree, or else earlier by path.
data Rank { absent_count: Int, worst_fits_first: List<Int>, key_size: Int, order: Int }

Rank is Ordered

data Match { rank: Rank, folder: Size, name: List<u8>, is_folder: Bool }

pub fn search(index: Index, request: Request) -> Answer {
  Request { queries, limit, kinds, folder } = request
  tree = if request.needs_folders() { read_tree(index) } else { FolderTree() }
  scope = folder.map(path => {
    tree.within(index.summary.top, path, (parent, name) => lists_subfolder(index, parent, name))
  })

  var best = Heap<Match>(), total = 0, under = Map<Size, NumberSet>()
  for page_number in 0..index.summary.page_count {
    for run in index.page(page_number).runs {
      if scope is some(folders) and not folders.has(run.folder) { continue }

      for entry in run.names.entries() {
        if not kinds.keeps(entry.is_folder) { continue }

        key = search_key(entry.name)
        fits = fits_of(entry.name, key, queries, at => {
          queries.size > 1
            and under.get_or_insert_by(at, () => tree.under(queries[at])).has(run.folder)
        }) else continue

        rank = Rank {
          absent_count: queries.size - fits.size,
          worst_fits_first: fits,
          key_size: key.size,
          order: total,
        }

        total += 1
        if best.size == limit and best.peek() is some(worst) and worst.rank < rank { continue }

        best.push(
          Match { rank, folder: run.folder, name: entry.name, is_folder: entry.is_folder },
          is_worse,
        )
        if best.size > limit { best.pop(is_worse) }
      }
    }
  }

  var matches = best.into_list()
  matches.sort_with((a, b) => a.rank < b.rank)
  as_of = index.folder(0).confirmed_at  // A refresh starts with the top.
  var answer = Answer { total, as_of, skipped_count: index.summary.skipped_count }
  var place_by_folder = Map<Size, Size>()
  for found in matches {
    place = place_by_folder.get_or_insert(found.folder, answer.places.size)
    if place == answer.places.size { add_place(edit answer, index, found.folder) }
    name = answer.add_name(found.name, found.is_folder)
    answer.hits.push(Hit { place, name })
  }

  answer
}

// Returns the fits of the fragments that are in the name, from the worst, or none if it isn't a
// match. `is_above` says whether the query at a position is in a folder above the name.
fn fits_of(name: [u8], key: [u8], queries: [Query], is_above: fn(Size) -> Bool) -> List<Int>? {
  var fits = List<Int>()
  for at, query in queries {
    if query.fit(name, key) is some(fit) {
      fits.push(Int(fit))
    } else if not is_above(at) {
      return none
    }
  }

  if fits.is_empty() { return none }

  fits.sort_by(fit => -fit)
  fits
}

fn read_tree(index: Index) -> FolderTree {
  var tree = FolderTree()
  for number in 1..index.summary.folder_count {
    folder = index.folder(number)
    tree.add(folder.parent else fail Unusable.damaged, folder.name)
  }

  tree
}

fn lists_subfolder(index: Index, parent: Size, name: [u8]) -> Bool {
  index.folders()[parent].names.entries().has(Entry { name, is_folder: true })
}

fn is_worse(a: Match, b: Match) -> Bool { a.rank > b.rank }

fn add_place(edit answer: Answer, index: Index, number: Size) {
  var folder = index.folder(number), upward = List<List<u8>>()
  confirmed_at = folder.confirmed_at
  while folder.parent is some(parent) {
    upward.push(concat([folder.name, "/"]))
    folder = index.folder(parent)
  }

  answer.add_place(index.summary.top, upward.reversed().flatten(), confirmed_at)
}
