// The terms and lemmas of finding's proofs. `lists` always has each word's postings.
part of finding

spec fn places_of(word: Found, lists: [List<u8>]) -> List<(Int, Int)> {
  places_in(lists.get(word.number) else [], 0)
}

spec fn any_has_name(words: [Found], lists: [List<u8>], name: Int) -> Bool {
  any word in words { has_name(places_of(word, lists), name) }
}

spec fn any_has_place(words: [Found], lists: [List<u8>], name: Int, position: Int) -> Bool {
  any word in words { places_of(word, lists).has((name, position)) }
}

// Whether the name has one of the term's words where a match from the word `first` would need it.
spec fn Term.lies_at(self, lists: [List<u8>], name: Int, first: Int) -> Bool {
  any_has_place(@words, lists, name, first + @position)
}

spec fn all_lie_at(terms: [Term], lists: [List<u8>], name: Int, first: Int) -> Bool {
  every term in terms { term.lies_at(lists, name, first) }
}

spec fn occurs(occurrences: [Occurrence], name: Int, first: Int) -> Bool {
  any found in occurrences { found.name == name and found.first_word == first }
}

spec fn are_occurrences_of(occurrences: [Occurrence], terms: [Term], lists: [List<u8>]) -> Bool {
  every name: Size {
    every first: Int {
      occurs(occurrences, name, first) == all_lie_at(terms, lists, name, first)
    }
  }
}

spec fn is_among(among: NumberSet?, name: Int) -> Bool {
  if among is some(names) { names.contains(name) } else { true }
}

spec fn is_by_name(occurrences: [Occurrence]) -> Bool {
  every later in 0..occurrences.size {
    every at in 0..later { occurrences[at].name <= occurrences[later].name }
  }
}

proof fn one_term_lies_anywhere(planned: Plan, lists: [List<u8>], name: Size) {
  require planned.terms.size == 1
  claim planned.finds(lists, name) == any_has_name(planned.terms[0].words, lists, name)

  term = planned.terms[0]
  if term.words.find_where(word => has_name(places_of(word, lists), name)) is some(at) {
    places = places_of(term.words[at], lists)
    if places.find_where(place => place.0 == name) is some(found) {
      prove all_lie_at(planned.terms, lists, name, places[found].1 - term.position)
    }
  }
}

spec fn Term.is_for(self, dictionary: Dictionary, saved: Saved, parts: [Part]) -> Bool {
  @position < parts.size and dictionary.has_just(saved, @words, parts[@position])
}

spec fn are_terms_of(
  found: List<Term>?,
  dictionary: Dictionary,
  saved: Saved,
  parts: [Part],
) -> Bool {
  terms = found else return any part in parts { dictionary.has_just(saved, [], part) }
  (every term in terms { term.is_for(dictionary, saved, parts) })
    and every position in 0..parts.size {
      any term in terms { term.position == position }
    }
}

proof fn postings_say_where_a_part_lies(
  dictionary: Dictionary,
  saved: Saved,
  keys: [List<u8>],
  part: Part,
  words: [Found],
  name: Size,
  position: Int,
) {
  require dictionary.describes(saved, keys), dictionary.has_just(saved, words, part)
  claim any_has_place(words, saved.records(dictionary.postings), name, position)
    == (name < keys.size and part.lies_at(keys[name], position))

  lists = saved.records(dictionary.postings)
  if name < keys.size and part.lies_at(keys[name], position) {
    prove any list in lists { places_in(list, 0).has((name, position)) }
  } else if words.first_where(word => places_of(word, lists).has((name, position))) is some(word) {
    // The other way round, a posting's word is one that the part lies in.
    prove dictionary.fits(saved, word.number, part)
  }
}

proof fn terms_line_up_as_parts_do(
  dictionary: Dictionary,
  saved: Saved,
  keys: [List<u8>],
  parts: [Part],
  found: List<Term>?,
  name: Size,
  first: Int,
) {
  require dictionary.describes(saved, keys),
    are_terms_of(found, dictionary, saved, parts),
    parts.size > 0
  claim (found is some(terms)
      and all_lie_at(terms, saved.records(dictionary.postings), name, first))
    == (name < keys.size and lines_up(parts, keys[name], first))

  lists = saved.records(dictionary.postings)
  if found is some(terms) {
    prove every term in terms {
      term.lies_at(lists, name, first)
        == (name < keys.size and parts[term.position].lies_at(keys[name], first + term.position))
    } by {
      postings_say_where_a_part_lies(
        dictionary,
        saved,
        keys,
        parts[term.position],
        term.words,
        name,
        first + term.position,
      )
    }
  } else if parts.find_where(part => dictionary.has_just(saved, [], part)) is some(at) {
    postings_say_where_a_part_lies(dictionary, saved, keys, parts[at], [], name, first + at)
  }
}

proof fn terms_find_the_matches(
  dictionary: Dictionary,
  saved: Saved,
  keys: [List<u8>],
  wanted: [u8],
  parts: [Part],
  found: List<Term>?,
) {
  require dictionary.describes(saved, keys), are_terms_of(found, dictionary, saved, parts)
  require are_parts_of(parts, wanted), every key in keys { key.size <= 1 << 56 }
  claim every name: Size {
    has_match(keys, name, wanted)
      == (found is some(terms) and any first: Int {
        all_lie_at(terms, saved.records(dictionary.postings), name, first)
      })
  } by {
    prove every first: Int {
      (found is some(terms) and all_lie_at(terms, saved.records(dictionary.postings), name, first))
        == (name < keys.size and lines_up(parts, keys[name], first))
    } by {
      terms_line_up_as_parts_do(dictionary, saved, keys, parts, found, name, first)
    }

    if name < keys.size { words_match_as_the_key_does(parts, wanted, keys[name]) }
  }
}
