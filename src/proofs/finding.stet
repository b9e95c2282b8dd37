// The terms and lemmas of finding's proofs. `lists` always has each word's postings.
part of finding

spec fn places_of(word: Found, lists: [List<u8>]) -> List<(Int, Int)> {
  places_in(lists.get(word.number) else [], 0)
}

spec fn any_has_name(words: [Found], lists: [List<u8>], name: Int) -> Bool {
  any word in words { has_name(places_of(word, lists), name) }
}

spec fn any_has_place(words: [Found], lists: [List<u8>], name: Int, position: Int) -> Bool {
  any word in words { places_of(word, lists).has((name, position)) }
}

// Whether the name has one of the term's words where a match from the word `first` would need it.
spec fn Term.lies_at(self, lists: [List<u8>], name: Int, first: Int) -> Bool {
  any_has_place(@words, lists, name, first + @position)
}

spec fn all_lie_at(terms: [Term], lists: [List<u8>], name: Int, first: Int) -> Bool {
  every term in terms { term.lies_at(lists, name, first) }
}

spec fn occurs(occurrences: [Occurrence], name: Int, first: Int) -> Bool {
  any found in occurrences { found.name == name and found.first_word == first }
}

spec fn are_occurrences_of(occurrences: [Occurrence], terms: [Term], lists: [List<u8>]) -> Bool {
  every name: Size {
    every first: Int {
      occurs(occurrences, name, first) == all_lie_at(terms, lists, name, first)
    }
  }
}

spec fn is_among(among: NameSet?, name: Int) -> Bool {
  if among is some(names) { names.contains(name) } else { true }
}

spec fn is_by_name(occurrences: [Occurrence]) -> Bool {
  every later in 0..occurrences.size {
    every at in 0..later { occurrences[at].name <= occurrences[later].name }
  }
}

proof fn one_term_lies_anywhere(planned: Plan, lists: [List<u8>], name: Size) {
  require planned.terms.size == 1
  claim planned.finds(lists, name) == any_has_name(planned.terms[0].words, lists, name)

  term = planned.terms[0]
  if term.words.find_where(word => has_name(places_of(word, lists), name)) is some(at) {
    places = places_of(term.words[at], lists)
    if places.find_where(place => place.0 == name) is some(found) {
      prove all_lie_at(planned.terms, lists, name, places[found].1 - term.position)
    }
  }
}
