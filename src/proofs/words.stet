// Why a key contains a fragment exactly when the fragment's parts line up with its words.
part of words

// The position of the word that has this byte of the key.
spec fn word_at(key: [u8], at: Int) -> Int {
  opaque

  claim 0 <= result <= max(at, 0)
  claim if 0 <= at < key.size {
    word_start(key, result) <= at < word_end(key, word_start(key, result))
  }

  if at <= 0 { 0 } else { word_at(key, at - 1) + Int(is_cut(key, at)) }
}

// A cut depends only on the bytes on either side of it.
proof fn a_match_has_the_same_cuts(fragment: [u8], key: [u8], at: Int, start: Int) {
  require appears_at(key, fragment, at), 0 <= start < fragment.size
  claim word_end(fragment, start) == min(word_end(key, at + start) - at, fragment.size)
}

proof fn words_end_together(fragment: [u8], key: [u8], at: Int, position: Int) {
  require appears_at(key, fragment, at), fragment.size > 0, has_word(fragment, position)
  claim word_start(fragment, position + 1)
    == min(word_start(key, word_at(key, at) + position + 1) - at, fragment.size)

  a_match_has_the_same_cuts(fragment, key, at, word_start(fragment, position))
  if position > 0 { words_end_together(fragment, key, at, position - 1) }
}

proof fn a_part_of_a_match_lies_in_its_word(
  parts: [Part],
  fragment: [u8],
  key: [u8],
  at: Int,
  position: Int,
) {
  require are_parts_of(parts, fragment), 0 <= position < parts.size
  require appears_at(key, fragment, at), fragment.size > 0
  claim parts[position].lies_at(key, word_at(key, at) + position)

  (part, word) = (parts[position], word_at(key, at) + position)
  words_end_together(fragment, key, at, position)
  if position > 0 { words_end_together(fragment, key, at, position - 1) }
  prove appears_at(
    word_text(key, word),
    part.text,
    at + word_start(fragment, position) - word_start(key, word),
  )
}

proof fn lined_up_parts_are_a_match(parts: [Part], fragment: [u8], key: [u8], first: Int) {
  require are_parts_of(parts, fragment), lines_up(parts, key, first)
  claim key.contains(fragment)

  if parts.size > 1 { lined_up_parts_join(parts, fragment, key, first, parts.size) }
}

// Where a fragment starts, if its first part ends the word `first`.
spec fn match_start(fragment: [u8], key: [u8], first: Int) -> Int {
  word_start(key, first + 1) - word_start(fragment, 1)
}

proof fn lined_up_parts_join(parts: [Part], fragment: [u8], key: [u8], first: Int, count: Int) {
  require are_parts_of(parts, fragment), lines_up(parts, key, first)
  require first >= 0, parts.size > 1, 1 <= count <= parts.size
  claim appears_at(key, fragment[..word_start(fragment, count)], match_start(fragment, key, first))
  claim count == parts.size
    or word_start(key, first + count)
      == match_start(fragment, key, first) + word_start(fragment, count)

  if count > 1 { lined_up_parts_join(parts, fragment, key, first, count - 1) }
}
