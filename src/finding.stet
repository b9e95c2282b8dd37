// Counts and scores the names in a dictionary that have a fragment in them, from postings alone.
part proofs/finding

import ./dictionary { Dictionary, Found, has_number }
import ./number_sets { NumberSet }
import ./postings { next_posting, places_in }
import ./tables { Reader, Saved, Table }
import ./tallies { Matches, Tally, has_name }
import ./words {
  Contact, Part, Start, are_parts_of, lines_up, parts_of, words_match_as_the_key_does,
}

// The words that one part of the fragment can lie in.
data Term { position: Size, words: List<Found> }

fn Term.cost(self) -> Int { @words.sum(word => word.postings_size) }

// The terms are in order of cost.
pub type Plan { wanted_size: Size, terms: List<Term> } where terms.size > 0

// `wanted` is a search key. Returns none if it's already plain that no name matches.
pub fn plan(dictionary: Dictionary, edit reader: Reader, wanted: [u8]) -> Plan? {
  claim reader.follows(old reader)

  // It finds a name exactly when the name's key contains `wanted`.
  claim every keys: List<List<u8>> {
    if succeeds and reader.is_intact and dictionary.describes(reader.saved, keys) {
      every name: Size {
        has_match(keys, name, wanted)
          == (result is some(planned)
            and planned.finds(reader.saved.records(dictionary.postings), name))
      }
    }
  }

  parts = parts_of(wanted)
  terms = find_terms(dictionary, edit reader, parts)
  prove every keys: List<List<u8>> {
    if reader.is_intact and dictionary.describes(reader.saved, keys) {
      every name: Size {
        has_match(keys, name, wanted)
          == (terms is some(all) and any first: Int {
            all_lie_at(all, reader.saved.records(dictionary.postings), name, first)
          })
      }
    }
  } by {
    terms_find_the_matches(dictionary, reader.saved, keys, wanted, parts, terms)
  }

  Plan { wanted_size: wanted.size, terms: try terms }
}

pub spec fn has_match(keys: [List<u8>], name: Int, wanted: [u8]) -> Bool {
  0 <= name < keys.size and keys[name].contains(wanted)
}

// Returns none if there's a part that lies in no word.
fn find_terms(dictionary: Dictionary, edit reader: Reader, parts: [Part]) -> List<Term>? {
  claim reader.follows(old reader)
  claim if succeeds and reader.is_intact and dictionary.is_indexed(reader.saved) {
    are_terms_of(result, dictionary, reader.saved, parts)
  }

  // A longer part is quicker to look up, and likelier to be missing.
  var terms = List<Term>()
  order = parts.sorted_indexes((a, b) => a.text.size > b.text.size)
  for done, position in order {
    invariant terms.size == done and every at, term in terms { term.position == order[at] }
    invariant if reader.is_intact and dictionary.is_indexed(reader.saved) {
      every term in terms { term.is_for(dictionary, reader.saved, parts) }
    }

    words = dictionary.find(edit reader, parts[position])
    if words.is_empty() { return none }
    terms.push(Term { position, words })
  }

  terms.sort_by(term => term.cost())
  terms
}

// Whether the name has a word of each term, one after another. `lists` has each word's postings.
pub spec fn Plan.finds(self, lists: [List<u8>], name: Int) -> Bool {
  any first: Int { all_lie_at(@terms, lists, name, first) }
}

// Leaves out the names that are in `gone`.
pub fn Plan.run(
  self,
  postings: Table,
  edit reader: Reader,
  take gone: NumberSet,
  limit: Int,
) -> Matches {
  claim reader.follows(old reader)
  claim if succeeds { result.reports_its_names(limit) }
  claim if succeeds and reader.is_intact {
    every name: Size {
      result.names.has(name)
        == (@finds(reader.saved.records(postings), name) and not gone.contains(name))
    }
  }

  spec lists = reader.saved.records(postings)
  var tally = Tally(@wanted_size, gone, limit)
  if @terms is [term] {
    tally_term(term, postings, edit reader, edit tally)
    prove every name: Size { @finds(lists, name) == any_has_name(term.words, lists, name) } by {
      one_term_lies_anywhere(self, lists, name)
    }
  } else {
    occurrences = phrase_occurrences(@terms, postings, edit reader, tally.seen.bound)
    prove every found in occurrences {
      if reader.is_intact { @finds(lists, found.name) }
    } by {
      prove occurs(occurrences, found.name, found.first_word)
    }

    tally_occurrences(occurrences, edit tally)
  }

  tally.finish()
}

fn tally_term(term: Term, postings: Table, edit reader: Reader, edit tally: Tally) {
  claim reader.follows(old reader)
  claim if succeeds and reader.is_intact {
    every name: Size {
      tally.seen.contains(name)
        == ((old tally.seen).contains(name)
          or any_has_name(term.words, reader.saved.records(postings), name))
    }
  }

  spec lists = reader.saved.records(postings)
  for done, start in Start.all {
    invariant if reader.is_intact {
      every name: Size {
        tally.seen.contains(name)
          == ((old tally.seen).contains(name) or any word in term.words {
            Int(word.contact.start) < done and has_name(places_of(word, lists), name)
          })
      }
    }

    words = term.words.filter(word => word.contact.start == start)
    tally_words(words, postings, edit reader, edit tally)
  }
}

fn tally_words(words: [Found], postings: Table, edit reader: Reader, edit tally: Tally) {
  claim reader.follows(old reader)
  claim if succeeds and reader.is_intact {
    every name: Size {
      tally.seen.contains(name)
        == ((old tally.seen).contains(name)
          or any_has_name(words, reader.saved.records(postings), name))
    }
  }

  spec lists = reader.saved.records(postings)
  numbers = words.map(word => word.number)
  for at, word in words {
    invariant if reader.is_intact {
      every name: Size {
        tally.seen.contains(name)
          == ((old tally.seen).contains(name) or any_has_name(words[..at], lists, name))
      }
    }

    reader.load(postings, numbers, at)
    tally.add_list(word.contact, reader.record())
  }
}

// A place where the fragment may be. `first_word` is the position that its first part would have.
data Occurrence { name: Size, first_word: Int, key_size: Size, contact: Contact }

fn tally_occurrences(occurrences: [Occurrence], edit tally: Tally) {
  claim every name: Size {
    tally.seen.contains(name)
      == ((old tally.seen).contains(name) or any found in occurrences { found.name == name })
  }

  for done, start in Start.all {
    invariant every found in occurrences {
      if Int(found.contact.start) < done { tally.seen.contains(found.name) }
    }

    for found in occurrences {
      if found.contact.start == start { tally.add(found.name, found.key_size, found.contact) }
    }
  }
}

// Starts with the rarest term, and keeps the places where each of the others lines up with it.
fn phrase_occurrences(
  terms: [Term],
  postings: Table,
  edit reader: Reader,
  name_count: Size,
) -> List<Occurrence> {
  claim reader.follows(old reader)
  claim if succeeds and reader.is_intact {
    are_occurrences_of(result, terms, reader.saved.records(postings))
  }

  var kept = terms[0].occurrences(postings, edit reader, name_count, among: none)
  for at in 1..terms.size {
    // What's kept is where the terms so far line up.
    invariant if reader.is_intact {
      are_occurrences_of(kept, terms[..at], reader.saved.records(postings))
    }

    if kept.is_empty() { break }
    kept = terms[at].narrow(kept, postings, edit reader, name_count, terms.size)
  }

  kept
}

// Returns those of `kept` that this term lines up with.
fn Term.narrow(
  self,
  take kept: List<Occurrence>,
  postings: Table,
  edit reader: Reader,
  name_count: Size,
  term_count: Size,
) -> List<Occurrence> {
  claim reader.follows(old reader)
  claim if succeeds and reader.is_intact {
    every name: Size {
      every first: Int {
        occurs(result, name, first)
          == (occurs(old kept, name, first)
            and @lies_at(reader.saved.records(postings), name, first))
      }
    }
  }

  // Few names have both, so the rest are dropped before anything is sorted.
  var others = @occurrences(postings, edit reader, name_count, among: names_of(kept, name_count))
  other_names = names_of(others, name_count)
  kept.retain(occurrence => other_names.has(occurrence.name))
  sort_by_name(edit kept)
  sort_by_name(edit others)
  lined_up(kept, others, @position == 0, @position == term_count - 1)
}

// Returns those in the names `among`, or if that's none, in any name.
fn Term.occurrences(
  self,
  postings: Table,
  edit reader: Reader,
  name_count: Size,
  among: NumberSet?,
) -> List<Occurrence> {
  claim reader.follows(old reader)
  claim if succeeds and reader.is_intact {
    every name: Size {
      every first: Int {
        occurs(result, name, first)
          == (is_among(among, name) and @lies_at(reader.saved.records(postings), name, first))
      }
    }
  }

  spec lists = reader.saved.records(postings)
  var found = List<Occurrence>()
  numbers = @words.map(word => word.number)
  for at, word in @words {
    invariant if reader.is_intact {
      every name: Size {
        every first: Int {
          occurs(found, name, first)
            == (is_among(among, name)
              and any_has_place(@words[..at], lists, name, first + @position))
        }
      }
    }

    reader.load(postings, numbers, at)
    @add_occurrences(reader.record(), word.contact, name_count, among, edit found)
  }

  found
}

fn Term.add_occurrences(
  self,
  list: [u8],
  contact: Contact,
  name_count: Size,
  among: NumberSet?,
  edit found: List<Occurrence>,
) {
  claim if succeeds {
    every name: Size {
      every first: Int {
        occurs(found, name, first)
          == (occurs(old found, name, first)
            or (is_among(among, name) and places_in(list, 0).has((name, first + @position))))
      }
    }
  }

  var at: Size = 0
  spec var done = List<(Int, Int)>()
  loop {
    invariant places_in(list, 0) == done + places_in(list, at)
    invariant every name: Size {
      every first: Int {
        occurs(found, name, first)
          == (occurs(old found, name, first)
            or (is_among(among, name) and done.has((name, first + @position))))
      }
    }

    posting = next_posting(list, name_count, edit at) else return
    spec done = done + [(posting.name, posting.position)]
    if among is some(names) and not names.has(posting.name) { continue }

    (name, key_size) = (posting.name, posting.key_size)
    found.push(Occurrence { name, first_word: posting.position - @position, key_size, contact })
  }
}

fn names_of(occurrences: [Occurrence], name_count: Size) -> NumberSet {
  claim every occurrence in occurrences { result.contains(occurrence.name) }

  var names = NumberSet(name_count)
  for occurrence in occurrences { names.add(occurrence.name) }
  names
}

fn sort_by_name(edit occurrences: List<Occurrence>) {
  claim is_by_name(occurrences)
  claim every name: Size {
    every first: Int {
      occurs(occurrences, name, first) == occurs(old occurrences, name, first)
    }
  }

  occurrences.sort_by_int(occurrence => occurrence.name)
}

// Returns those of `kept` that are also in `others`, which come from the fragment's first part,
// its last or neither.
fn lined_up(
  kept: [Occurrence],
  others: [Occurrence],
  is_first: Bool,
  is_last: Bool,
) -> List<Occurrence> {
  proved require is_by_name(kept), is_by_name(others)
  claim every name: Size {
    every first: Int {
      occurs(result, name, first) == (occurs(kept, name, first) and occurs(others, name, first))
    }
  }

  var both = List<Occurrence>(), from = 0
  for done, occurrence in kept {
    invariant done == kept.size or every at in 0..from { others[at].name < kept[done].name }

    while from < others.size and others[from].name < occurrence.name { from += 1 }
    other = contact_at(occurrence, others, from) else continue
    start = if is_first { other.start } else { occurrence.contact.start }
    ends_stem = if is_last { other.ends_stem } else { occurrence.contact.ends_stem }
    both.push(Occurrence { ..occurrence, contact: Contact { start, ends_stem } })
  }

  both
}

// Looks for one of `others` at the same place, starting at `from`.
inline fn contact_at(place: Occurrence, others: [Occurrence], from: Size) -> Contact? {
  proved require is_by_name(others), from <= others.size
  proved require every at in 0..from { others[at].name < place.name }
  claim (result is not none) == occurs(others, place.name, place.first_word)

  for at in from..others.size {
    other = others[at]
    if other.name > place.name { break }
    if other.name == place.name and other.first_word == place.first_word { return other.contact }
  }

  none
}
