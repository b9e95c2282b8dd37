// Puts matches in order: by how well their names fit, and then by where they are. How well a name
// fits is a Standing, or for the look-up of one fragment, a Score.
part of searching

// Of two that fit as well, the lesser ranks first. A folder's names are numbered in order in one
// segment, so that's the one with the shallower path, and then the earlier.
data Match { owner: Owner, segment: Size, name: Size }

Match is Ordered

// One of the best matches, with its position in the answer. They're passed on in the order of their
// segments and names, in which they're read.
data Winner { found: Match, rank: Size }

// Keeps the best `limit` of the matches that it's given. The heap has the worst of them first.
type BestSoFar { limit: Int, heap: Heap<(Standing, Match)> = Heap() }

fn BestSoFar.add(edit self, standing: Standing, found: Match) {
  if @heap.size < @limit {
    @heap.push((standing, found), (a, b) => a > b)
  } else if @heap.peek() is some(worst) and (standing, found) < worst {
    @heap.replace_first((standing, found), (a, b) => a > b)
  }
}

fn BestSoFar.finish(take self) -> List<Winner> {
  var best = (take @heap).into_list()
  best.sort()
  var winners = List.filled_by(best.size, rank => Winner { found: best[rank].1, rank })
  winners.sort_by_int(winner => winner.found.name)
  winners.sort_by_int(winner => winner.found.segment)
  winners
}

// Ranks one fragment's candidates as BestSoFar would. They have to be in the order of their
// segments and names. It spells out Match's order a second time for speed: there may be a million
// of them, or very many that tie, and comparing those made such a search a tenth slower than these
// sorts do.
fn best_of(candidates: [Candidate<Match>], limit: Int) -> List<Winner> {
  // The sorts are stable, so the last one counts most.
  var order = List.filled_by(candidates.size, at => Size(at))
  order.sort_by_int(at => candidates[at].item.owner.order_in_pages())
  order.sort_by_int(at => candidates[at].item.owner.depth)
  order.sort_by_int(at => candidates[at].score)

  var winners = candidates.map(candidate => Winner { found: candidate.item, rank: 0 })
  for rank, at in order { winners[at].rank = rank }
  winners.retain(winner => winner.rank < limit)
  winners
}
