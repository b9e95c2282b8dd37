fn check_against_map(words: [(List<u8>, u8)]) {
  var vocabulary = Vocabulary(), expected = Map<(List<u8>, u8), List<u8>>()
  for name, (text, role) in words {
    posting = Posting { name, position: 0, key_size: 1 }
    vocabulary.add(Word { text, role }, posting)
    put_posting(edit expected.get_or_insert((text, role), []), posting)
  }

  var found = List<(List<u8>, u8, List<u8>)>()
  vocabulary.each_sorted(
    text => text.size,
    (word, list) => { found.push((copy word.text, word.role, copy list)) },
  )

  rows = expected.map((word, list) => (word.0, word.1, list))
  expect found == rows.sorted_by(row => row.0.size)
}

test "it keeps what a Map would" (words: List<(List<u8>, u8)>) { check_against_map(words + words) }

test "words that differ only in their size, role or last byte are kept apart, however many" {
  var words = List<(List<u8>, u8)>()
  for size in 0..20 {
    for last in 0..40 {
      for role in [u8(0), 7] {
        words.push((concat([List.filled(size, u8(0)), [u8(last)]]), role))
      }
    }
  }

  check_against_map(words + words)
}
