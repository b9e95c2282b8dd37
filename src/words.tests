import ./matching { fit_of }

fn words_of(key: [u8]) -> List<(List<u8>, Role)> {
  var words = List<(List<u8>, Role)>()
  each_word(key, (_, word) => words.push((copy word.text, word.role)))
  words
}

fn cut(key: Str) -> Text { words_of(key).map(word => word.0.utf8_lossy()).join("|") }

test cut {
  "old plan.txt" => "old| plan|.txt"
  ".a - é_"      => ".a| - é|_"
  ""             => ""
}

// Tries the fragment's parts at each of the key's words, and keeps the best fit.
fn fit_by_words(key: [u8], fragment: [u8]) -> Fit? {
  (words, parts) = (words_of(key), parts_of(fragment))
  var fits = List<Fit>()
  for first in 0..=words.size - parts.size {
    contacts = List
      .filled_by(parts.size, at => {
        parts[at].contact(Word { text: words[first + at].0, role: words[first + at].1 })
      })
      .filter_map(contact => contact)
    if contacts.size < parts.size { continue }

    whole = Contact { start: contacts[0].start, ends_stem: contacts[parts.size - 1].ends_stem }
    fits.push(whole.fit(key.size == fragment.size))
  }

  fits.min_by(fit => Int(fit))
}

// Every text of up to `max_size` of these bytes.
fn all_texts(bytes: [u8], max_size: Int) -> List<List<u8>> {
  var texts: List<List<u8>> = [[]], at = 0
  while texts[at].size < max_size {
    for byte in bytes { texts.push(concat([texts[at], [byte]])) }
    at += 1
  }

  texts
}

test "words grade every short name and fragment as the whole key does" {
  fragments = all_texts("ab.-", 3)
  for key in all_texts("ab.-", 5) {
    for fragment in fragments { expect fit_by_words(key, fragment) == fit_of(key, fragment) }
  }
}

test "words grade any part of any key as the whole key does" (
  front: List<u8>,
  fragment: List<u8>,
  back: List<u8>,
) {
  key = concat([front, fragment, back])
  expect fit_by_words(key, fragment) == fit_of(key, fragment)
  expect fit_by_words(front, fragment) == fit_of(front, fragment)
}
