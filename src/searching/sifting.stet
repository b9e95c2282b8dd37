// The search for several fragments, or with narrowing. Each fragment is looked up as it would be by
// itself. A segment doesn't say where its names are, so what's above them comes from the folder
// pages.
part of searching

// A folder's number in `tree` is its position, after the folders of the earlier pages.
data Folders { tree: FolderTree, page_starts: List<Size> }

// The names from `start` to `end` are in this folder, unless they've gone.
data Run { start: Size, end: Size, owner: Owner, folder: Size }

spec fn Run.has(self, name: Int) -> Bool { @start <= name < @end }

// Returns the best matches, and the count of them all.
fn sift(index: Index, edit reader: Reader, request: Request) -> (List<Winner>, Int) {
  Request { queries, limit, kinds, .. } = request
  folders = read_folders(index, edit reader)
  scope = folders.tree.within(
    index.root.top,
    request.folder else index.root.top,
    (parent, name) => { folders.lists_subfolder(index, edit reader, parent, name) },
  )

  var best = BestSoFar { limit }, total = 0, under = List<NumberSet>()
  for segment, owned in index.root.segments {
    runs = folders.runs_of(owned, edit reader)
    sieve = sieve_of(owned, runs, edit reader, queries, folders.tree, scope, edit under)
    names = of_kinds(kinds, sieve.matches(), owned.segment, edit reader)
    total += names.size
    var run = 0
    for name in names {
      while (runs.get(run) else fail Unusable.damaged).end <= name { run += 1 }
      best.add(sieve.standings[name], Match { owner: runs[run].owner, segment, name })
    }
  }

  (best.finish(), total)
}

// `under` keeps each query's folders for the next segment. They're only found once they're needed,
// so a long list of fragments that soon rules out every name costs little.
fn sieve_of(
  owned: OwnedSegment,
  runs: [Run],
  edit reader: Reader,
  queries: [Query],
  tree: FolderTree,
  scope: NumberSet,
  edit under: List<NumberSet>,
) -> Sieve {
  proved require are_under(under, queries, tree)
  claim are_under(under, queries, tree)
  claim if succeeds { are_names_in(result.scope, scope, runs) }

  // Each fragment is taken in, unless no name is left.
  claim if succeeds { result.added.size == queries.size or result.allows_nothing() }

  // It's in the names that its own search finds, and above those in the folders that it covers.
  claim before Sieve.add(sieve, own, covered) {
    last matches_in(_, _, query, limit) returned matches
      and identical(query, queries[sieve.added.size])
      and limit == Int.max_value()
      and own == matches.best
      and every name: Size {
        covered.contains(name)
          == any run in runs { run.has(name) and tree.covers(run.folder, query) }
      }
  }

  name_count = owned.segment.name_count
  var sieve = Sieve(names_in(scope, runs, name_count), queries.size)
  for at, query in queries {
    invariant sieve.added.size == at <= under.size and are_under(under, queries, tree)

    if sieve.is_empty() { break }
    if at == under.size { under.push(tree.under(query)) }
    own = matches_in(owned, edit reader, query, Int.max_value()).best
    sieve.add(own, names_in(under[at], runs, name_count))
  }

  sieve
}

spec fn are_under(under: [NumberSet], queries: [Query], tree: FolderTree) -> Bool {
  under.size <= queries.size and every at, folders in under {
    every folder: Size { folders.contains(folder) == tree.covers(folder, queries[at]) }
  }
}

spec fn are_names_in(names: NumberSet, folders: NumberSet, runs: [Run]) -> Bool {
  every name: Size {
    names.contains(name) == any run in runs { run.has(name) and folders.contains(run.folder) }
  }
}

fn read_folders(index: Index, edit reader: Reader) -> Folders {
  // The pages are in the order of a depth-first walk, so a folder's parent is on the way to the
  // last one. `way` has the numbers of those folders, and the sizes of their paths.
  var tree = FolderTree(), page_starts = List<Size>(), way = List<(Size, Size)>(), count: Size = 0
  reader.each_of_all(index.root.folder_pages, (_, page) => {
    page_starts.push(count)
    var cursor = PageCursor(page)
    while cursor.move_on() {
      if count > 0 {
        while way.last() is some((_, size)) and size > cursor.name_start { way.pop() }
        (parent, _) = way.last() else fail Unusable.damaged
        tree.add(
          parent,
          cursor.path[cursor.name_start..].strip_suffix("/") else fail Unusable.damaged,
        )
      }

      way.push((count, cursor.path.size))
      count += 1
    }
  })

  Folders { tree, page_starts }
}

fn Folders.runs_of(self, owned: OwnedSegment, edit reader: Reader) -> List<Run> {
  var runs = List<Run>()
  owned.ownership.each_run(edit reader, owned.segment.name_count, (start, end, owner) => {
    folder = (@page_starts.get(owner.page) else fail Unusable.damaged) + owner.position
    if folder >= @tree.size() { fail Unusable.damaged }
    runs.push(Run { start, end, owner, folder })
  })

  runs
}

fn Folders.lists_subfolder(
  self,
  index: Index,
  edit reader: Reader,
  parent: Size,
  name: [u8],
) -> Bool {
  var parents = NumberSet(@tree.size()), is_listed = false
  parents.add(parent)
  for owned in index.root.segments {
    OwnedSegment { segment, ownership } = owned
    gone = ownership.gone_names(edit reader, segment.listing_count, segment.name_count)
    names = names_in(parents, @runs_of(owned, edit reader), segment.name_count).list()
    segment.each_name(edit reader, names.filter(it => not gone.has(it)), (_, entry) => {
      if entry.is_folder and entry.name == name { is_listed = true }
    })
  }

  is_listed
}

fn names_in(folders: NumberSet, runs: [Run], name_count: Size) -> NumberSet {
  claim are_names_in(result, folders, runs)

  var names = NumberSet(name_count)
  for run in runs {
    if folders.has(run.folder) { names.add_range(run.start, run.end) }
  }

  names
}

// Only the names' own pages say which are folders.
fn of_kinds(
  kinds: Kinds,
  take names: List<Size>,
  segment: Segment,
  edit reader: Reader,
) -> List<Size> {
  if kinds is :all_kinds { return names }

  var kept = List<Size>()
  segment.each_name(edit reader, names, (position, entry) => {
    if kinds.keeps(entry.is_folder) { kept.push(names[position]) }
  })

  kept
}
