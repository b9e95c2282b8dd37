// Finds the names of a segment that have all of a search's fragments, in themselves or above them.
import ./number_sets { NumberSet }
import ./pieces { is_rising }
import ./shortlists { Candidate, fit_in, key_size_in }
import ./standings { Standing }

// `possible` has the names that no fragment so far has ruled out, and `named` those that have one
// of the fragments in themselves.
pub type Sieve {
  possible: NumberSet,
  named: NumberSet,
  pub readonly standings: List<Standing>,
  pub readonly scope: ProofOnly<NumberSet>,
  pub readonly added: ProofOnly<List<Sighting>> = proof_only([]),
}
  claim every name: Size {
    @possible.contains(name) == (@scope.contains(name) and every it in @added { it.allows(name) })
  }
  claim every name: Size {
    if @possible.contains(name) {
      @named.contains(name) == any it in @added { it.is_in(name) }
    }
  }

// Where one fragment is: the names that it's in, and those that it's above.
pub data Sighting { own: List<Candidate<Size>>, covered: NumberSet }

pub spec fn Sighting.is_in(self, name: Int) -> Bool { has_item(@own, name) }

spec fn has_item(candidates: [Candidate<Size>], name: Int) -> Bool {
  any it in candidates { it.item == name }
}

pub spec fn Sighting.allows(self, name: Int) -> Bool { @is_in(name) or @covered.contains(name) }

// Only the names in `possible` can match.
pub fn Sieve.new(take possible: NumberSet, fragment_count: Size) -> Sieve {
  Sieve {
    named: NumberSet(possible.bound),
    standings: List.filled(possible.bound, Standing { absent: u32(fragment_count) }),
    scope: proof_only(possible),
    possible,
  }
}

// Takes in one fragment. `own` has the names that it's in, and `covered` those that it's above.
pub fn Sieve.add(edit self, own: [Candidate<Size>], take covered: NumberSet) {
  claim identical(@added, old @added + [Sighting { own, covered }])

  spec sighting = Sighting { own, covered }
  for at, candidate in own {
    invariant every name: Size {
      if @possible.contains(name) {
        covered.contains(name) == (sighting.covered.contains(name) or has_item(own[..at], name))
          and @named.contains(name) == ((old @named).contains(name) or has_item(own[..at], name))
      }
    }

    // They come word by word, and so from all over the segment.
    if own.get(at + 16) is some(later) { @standings.prefetch(later.item) }

    name = candidate.item
    if not @possible.has(name) { continue }

    covered.add(name)
    @named.add(name)
    @standings[name].add(fit_in(candidate.score), key_size_in(candidate.score))
  }

  @possible.intersect(covered)
  @added = proof_only(@added + [sighting])
}

pub fn Sieve.is_empty(self) -> Bool {
  claim if result { @allows_nothing() }

  @possible.is_empty()
}

// If so, more fragments can't change the matches.
pub spec fn Sieve.allows_nothing(self) -> Bool {
  every name: Size {
    not (@scope.contains(name) and every it in @added { it.allows(name) })
  }
}

// Returns them in order.
pub fn Sieve.matches(self) -> List<Size> {
  // A name matches if it has one fragment in itself, and each of the others in it or above it.
  claim every name: Size {
    result.has(name)
      == (@scope.contains(name)
        and (any it in @added { it.is_in(name) })
        and every it in @added { it.allows(name) })
  }

  claim is_rising(result)

  var names = copy @named
  names.intersect(@possible)
  names.list()
}
