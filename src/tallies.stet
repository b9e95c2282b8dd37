// Counts the names that match, each once, and keeps the best of them.
import ./number_sets { NumberSet }
import ./postings { Posting, next_posting, places_in }
import ./shortlists { Candidate, Shortlist, score_of }
import ./words { Contact }

// `best` has names' numbers, as a Shortlist leaves them. `names` has every match, for the claims.
pub data Matches {
  best: List<Candidate<Size>> = [],
  total: Int = 0,
  names: ProofOnly<List<Size>> = proof_only([]),
}

// Whether it counts each of its names once, returns no others, and returns all if there's room.
pub spec fn Matches.reports_its_names(self, limit: Int) -> Bool {
  @names.all_distinct(name => name)
    and @total == @names.size
    and (every candidate in @best { @names.has(candidate.item) })
    and (@total > limit or @best.map(candidate => candidate.item) == @names)
}

// A name may have the fragment several times. The better starts have to be tallied first, since the
// first time that a name is seen is the one that counts.
pub type Tally {
  wanted_size: Size,
  pub readonly seen: NumberSet,
  gone_count: Int,
  pub readonly best: Shortlist<Size>,
  pub readonly gone: ProofOnly<NumberSet>,
  names: ProofOnly<List<Size>> = proof_only([]),
}
  claim every name: Size {
    @names.has(name) == (@seen.contains(name) and not @gone.contains(name))
  }
  claim every name: Size {
    if @gone.contains(name) { @seen.contains(name) }
  }
  claim @names.all_distinct(name => name) and @seen.size() == @gone_count + @names.size
  claim every candidate in @best.kept { @names.has(candidate.item) }
  claim if @names.size <= @best.limit {
    @best.bar == Int.max_value() and @best.kept.map(candidate => candidate.item) == @names
  }

// Leaves out the names that are in `gone`.
pub fn Tally.new(wanted_size: Size, take gone: NumberSet, limit: Int) -> Tally {
  Tally {
    wanted_size,
    gone_count: gone.count(),
    gone: proof_only(gone),
    seen: gone,
    best: Shortlist(limit),
  }
}

pub inline fn Tally.add(edit self, name: Size, key_size: Size, contact: Contact) {
  claim every other: Size {
    @seen.contains(other) == (other == name or (old @seen).contains(other))
  }

  if @seen.has(name) { return }

  @best.add(score_of(contact.fit(key_size == @wanted_size), key_size), name)
  @seen.add(name)
  @names = proof_only(@names + [name])
}

// Counts a name that can't be among the best.
inline fn Tally.add_unscored(edit self, name: Size) {
  proved require @names.size > @best.limit
  claim every other: Size {
    @seen.contains(other) == (other == name or (old @seen).contains(other))
  }

  @names = proof_only(if @seen.contains(name) { @names } else { @names + [name] })
  @seen.add(name)
}

// No longer key can be among the best with this contact. A key that's just as long as the fragment
// is always in reach, since it's a whole name.
fn Tally.reach(self, contact: Contact) -> Int {
  claim @names.size > @best.limit or result >= 1 << 56

  max(@best.bar - score_of(contact.fit(is_whole: false), 0), @wanted_size)
}

pub spec fn has_name(places: [(Int, Int)], name: Int) -> Bool {
  any place in places { place.0 == name }
}

// Adds the names in a list of postings.
pub simd fn Tally.add_list(edit self, contact: Contact, list: [u8]) {
  claim if succeeds {
    every name: Size {
      @seen.contains(name) == ((old @seen).contains(name) or has_name(places_in(list, 0), name))
    }
  }

  var reach = @reach(contact), at: Size = 0
  name_count = @seen.bound
  loop {
    invariant @names.size > @best.limit or reach >= 1 << 56
    invariant every name: Size {
      (@seen.contains(name) or has_name(places_in(list, at), name))
        == ((old @seen).contains(name) or has_name(places_in(list, 0), name))
    }

    Posting { name, key_size, .. } = next_posting(list, name_count, edit at) else return
    if key_size <= reach {
      @add(name, key_size, contact)
      reach = @reach(contact)
    } else {
      @add_unscored(name)
    }
  }
}

pub fn Tally.finish(take self) -> Matches {
  claim result.reports_its_names(@best.limit)
  claim every name: Size {
    result.names.has(name) == (@seen.contains(name) and not @gone.contains(name))
  }

  Matches { total: @seen.count() - @gone_count, names: @names, best: (take @best).finish() }
}
