// Finds the names of a segment that have all of a search's fragments, in themselves or above them.
import ./name_sets { NameSet }
import ./shortlists { Candidate, fit_in, key_size_in }
import ./standings { Standing }

// `possible` has the names that no fragment so far has ruled out, and `named` those that have one
// of the fragments in themselves.
pub type Sieve { possible: NameSet, named: NameSet, pub readonly standings: List<Standing> }

// Only the names in `possible` can match.
pub fn Sieve.new(take possible: NameSet, fragment_count: Size) -> Sieve {
  Sieve {
    named: NameSet(possible.name_count),
    standings: List.filled(possible.name_count, Standing { absent: u32(fragment_count) }),
    possible,
  }
}

// Takes in one fragment. `own` has the names that it's in, and `covered` those that it's above.
pub fn Sieve.add(edit self, own: [Candidate<Size>], take covered: NameSet) {
  for at, candidate in own {
    // They come word by word, and so from all over the segment.
    if own.get(at + 16) is some(later) { @standings.prefetch(later.item) }

    name = candidate.item
    if not @possible.has(name) { continue }

    covered.add(name)
    @named.add(name)
    @standings[name].add(fit_in(candidate.score), key_size_in(candidate.score))
  }

  @possible.intersect(covered)
}

pub fn Sieve.is_empty(self) -> Bool { @possible.count() == 0 }

// Returns them in order.
pub fn Sieve.matches(self) -> List<Size> { @named.list().filter(name => @possible.has(name)) }
