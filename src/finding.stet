// Counts and scores the names in a dictionary that have a fragment in them, from postings alone.
import ./dictionary { Dictionary, Found }
import ./name_sets { NameSet }
import ./postings { next_posting }
import ./tables { Reader, Table }
import ./tallies { Matches, Tally }
import ./words { Contact, Start, parts_of }

// The words that one part of the fragment can lie in.
data Term { position: Size, words: List<Found> }

fn Term.cost(self) -> Int { @words.sum(word => word.postings_size) }

// The terms are in order of cost.
pub type Plan { wanted_size: Size, terms: List<Term> } where terms.size > 0

// `wanted` is a search key. Returns none if it's already plain that no name matches.
pub fn plan(dictionary: Dictionary, edit reader: Reader, wanted: [u8]) -> Plan? {
  // A longer part is quicker to look up, and likelier to be missing.
  parts = parts_of(wanted)
  var terms = List<Term>()
  for position in parts.sorted_indexes((a, b) => a.text.size > b.text.size) {
    words = dictionary.find(edit reader, parts[position])
    if words.is_empty() { return none }
    terms.push(Term { position, words })
  }

  terms.sort_by(term => term.cost())
  Plan { wanted_size: wanted.size, terms }
}

// Leaves out the names that are in `gone`.
pub fn Plan.run(
  self,
  postings: Table,
  edit reader: Reader,
  take gone: NameSet,
  limit: Int,
) -> Matches {
  name_count = gone.name_count
  var tally = Tally(@wanted_size, gone, limit)
  if @terms is [term] {
    for start in Start.all {
      words = term.words.filter(word => word.contact.start == start)
      each_list(postings, edit reader, words, (contact, list) => { tally.add_list(contact, list) })
    }
  } else {
    occurrences = phrase_occurrences(@terms, postings, edit reader, name_count)
    for start in Start.all {
      for found in occurrences {
        if found.contact.start == start { tally.add(found.name, found.key_size, found.contact) }
      }
    }
  }

  tally.finish()
}

fn each_list<E>(
  postings: Table,
  edit reader: Reader,
  words: [Found],
  handle: fn(Contact, [u8]) fails E,
) {
  var at = 0
  reader.each(postings, words.map(word => word.number), (_, list) => {
    handle(words[at].contact, list)
    at += 1
  })
}

// A place where the fragment may be. `first_word` is the position that its first part would have.
data Occurrence { name: Size, first_word: Int, key_size: Size, contact: Contact }

// Starts with the rarest term, and keeps the places where each of the others lines up with it.
fn phrase_occurrences(
  terms: [Term],
  postings: Table,
  edit reader: Reader,
  name_count: Size,
) -> List<Occurrence> {
  var kept = terms[0].occurrences(postings, edit reader, name_count, _ => true)
  for term in terms[1..] {
    if kept.is_empty() { break }

    // Few names have both, so the rest are dropped before anything is sorted.
    kept_names = names_of(kept, name_count)
    var others = term.occurrences(postings, edit reader, name_count, name => kept_names.has(name))
    other_names = names_of(others, name_count)
    kept.retain(occurrence => other_names.has(occurrence.name))
    kept.sort_by_int(occurrence => occurrence.name)
    others.sort_by_int(occurrence => occurrence.name)
    kept = lined_up(kept, others, term.position == 0, term.position == terms.size - 1)
  }

  kept
}

fn Term.occurrences(
  self,
  postings: Table,
  edit reader: Reader,
  name_count: Size,
  is_wanted: fn(Size) -> Bool,
) -> List<Occurrence> {
  var found = List<Occurrence>()
  each_list(postings, edit reader, @words, (contact, list) => {
    var at: Size = 0
    while next_posting(list, name_count, edit at) is some(posting) {
      if not is_wanted(posting.name) { continue }

      (name, key_size) = (posting.name, posting.key_size)
      found.push(Occurrence { name, first_word: posting.position - @position, key_size, contact })
    }
  })

  found
}

fn names_of(occurrences: [Occurrence], name_count: Size) -> NameSet {
  var names = NameSet(name_count)
  for occurrence in occurrences { names.add(occurrence.name) }
  names
}

// Returns those of `kept` that are also in `others`, which come from the fragment's first part,
// its last or neither. Both are in the order of their names.
fn lined_up(
  kept: [Occurrence],
  others: [Occurrence],
  is_first: Bool,
  is_last: Bool,
) -> List<Occurrence> {
  var both = List<Occurrence>(), from = 0
  for occurrence in kept {
    while from < others.size and others[from].name < occurrence.name { from += 1 }
    for other in others[from..] {
      if other.name > occurrence.name { break }
      if other.first_word != occurrence.first_word { continue }

      start = if is_first { other.contact.start } else { occurrence.contact.start }
      ends_stem = if is_last { other.contact.ends_stem } else { occurrence.contact.ends_stem }
      both.push(Occurrence { ..occurrence, contact: Contact { start, ends_stem } })
    }
  }

  both
}
