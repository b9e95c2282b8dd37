// Names repeat the same few words, so the index keeps each word once, with the names that have it.
// This module says how a fragment can be matched and graded from a name's words alone.
//
// A word is a run of separators and then a run of other bytes, so "old plan.txt" is cut into "old",
// " plan" and ".txt". A fragment is cut in the same way, and so its parts line up with the words of
// any name that has it: the first ends a word, the last starts one, and the others are whole words.
part proofs/words

import ./matching { Fit, is_separator }

// What a grade depends on, besides a word's text. It's a set of the bits below.
pub type Role = u8

const starts_name: Role = 1
const holds_last_dot: Role = 2
const precedes_last_dot: Role = 4

pub data Word { text: [u8], role: Role }

// Passes on each word with its position. An empty key has one empty word.
pub inline fn each_word(key: [u8], handle: fn(Size, Word)) {
  last_dot = key.find_last('.') else -1
  var start = 0, position = 0
  loop {
    invariant start == word_start(key, position) and has_word(key, position)

    end = end_of_word(key, start)
    role = (if start == 0 { starts_name } else { 0 })
      | (if (start <= last_dot) & (last_dot < end) { holds_last_dot } else { 0 })
      | (if last_dot == end { precedes_last_dot } else { 0 })
    handle(position, Word { text: key[start..end], role })
    if end == key.size { return }
    (start, position) = (end, position + 1)
  }
}

const separators: [Bool; 256] = separator_table()

fn separator_table() -> [Bool; 256] {
  var table = [false; 256]
  for byte, edit is_one in table { is_one = is_separator(u8(byte)) }
  table
}

fn end_of_word(key: [u8], start: Size) -> Size {
  claim result == word_end(key, start)

  var end = start + key[start..].size - without_separators(key[start..]).size
  while end < key.size and not separators[key[end]] { end += 1 }
  end
}

// Drops the separators that a word begins with.
pub fn without_separators(text: [u8]) -> [u8] {
  var start = 0
  while start < text.size and separators[text[start]] { start += 1 }
  text[start..]
}

pub data Part { text: [u8], is_first: Bool, is_last: Bool }

pub fn parts_of(fragment: [u8]) -> List<Part> {
  claim are_parts_of(result, fragment)

  var parts = List<Part>(), start = 0
  loop {
    invariant start == word_start(fragment, parts.size) and has_word(fragment, parts.size)
    invariant every at, part in parts {
      has_word(fragment, at)
        and part.text == word_text(fragment, at)
        and part.is_first == (at == 0)
        and not part.is_last
    }

    end = end_of_word(fragment, start)
    is_last = end == fragment.size
    parts.push(Part { text: fragment[start..end], is_first: start == 0, is_last })
    if is_last { return parts }
    start = end
  }
}

// How a match begins, as its first word shows, and whether it stops at the name's last dot, as its
// last word does.
pub data Contact { start: Start, ends_stem: Bool }
pub type Start = of_name | of_word | inside_word

// Returns none unless this part of a fragment can lie in the word.
pub fn Part.contact(self, word: Word) -> Contact? {
  claim (result is not none) == @lies_in(word.text)

  text = word.text
  at = if @is_first and @is_last {
    try text.find_bytes(@text)
  } else if @is_first {
    (try text.strip_suffix(@text)).size
  } else if text.starts_with(@text) and (@is_last or text.size == @text.size) {
    0
  } else {
    return none
  }

  end = at + @text.size
  ends_stem = (word.role & precedes_last_dot != 0 and end == text.size)
    or (word.role & holds_last_dot != 0 and text.find_last('.') == end)
  if at == 0 and word.role & starts_name != 0 { return Contact { start: :of_name, ends_stem } }

  for later in max(at, 1)..=text.size - without_separators(text).size {
    if text[later..].starts_with(@text) { return Contact { start: :of_word, ends_stem } }
  }

  Contact { start: :inside_word, ends_stem }
}

// `is_whole` says whether the name's key is as long as the fragment's.
pub fn Contact.fit(self, is_whole: Bool) -> Fit {
  match @start {
    :of_name if is_whole => :whole_name
    :of_name => if @ends_stem { :all_but_extension } else { :start_of_name }
    :of_word => :start_of_word
    :inside_word => :inside_word
  }
}

// The rest says what the claims mean by a key's words. They're numbered from 0.
spec fn is_cut(key: [u8], at: Int) -> Bool {
  0 < at < key.size and separators[key[at]] and not separators[key[at - 1]]
}

spec fn word_end(key: [u8], start: Int) -> Int {
  opaque

  decreases key.size - start
  claim min(start + 1, key.size) <= result <= key.size
  claim result == key.size or is_cut(key, result)
  claim every at in start + 1..result { not is_cut(key, at) }

  if start + 1 >= key.size { return key.size }
  if is_cut(key, start + 1) { start + 1 } else { word_end(key, start + 1) }
}

spec fn word_start(key: [u8], position: Int) -> Int {
  claim position.clamp(0, key.size) <= result <= key.size

  if position <= 0 { 0 } else { word_end(key, word_start(key, position - 1)) }
}

pub spec fn has_word(key: [u8], position: Int) -> Bool {
  position == 0 or (position > 0 and word_start(key, position) < key.size)
}

pub spec fn word_text(key: [u8], position: Int) -> [u8] {
  key[word_start(key, position)..word_end(key, word_start(key, position))]
}

pub spec fn are_parts_of(parts: [Part], fragment: [u8]) -> Bool {
  parts.size > 0 and not has_word(fragment, parts.size) and every at, part in parts {
    has_word(fragment, at)
      and part.text == word_text(fragment, at)
      and part.is_first == (at == 0)
      and part.is_last == (at == parts.size - 1)
  }
}

pub spec fn Part.lies_in(self, word: [u8]) -> Bool {
  claim if result { word.contains(@text) }

  if @is_first and @is_last { return word.contains(@text) }
  if @is_first { return appears_at(word, @text, word.size - @text.size) }
  appears_at(word, @text, 0) and (@is_last or word.size == @text.size)
}

pub spec fn Part.lies_at(self, key: [u8], position: Int) -> Bool {
  has_word(key, position) and @lies_in(word_text(key, position))
}

// Whether the parts lie in the key's words, one after another, from the word `first`.
pub spec fn lines_up(parts: [Part], key: [u8], first: Int) -> Bool {
  claim if result and parts.size > 0 { 0 <= first <= key.size }

  every at, part in parts { part.lies_at(key, first + at) }
}

// Matching word by word finds a fragment in exactly the keys that contain it.
pub proof fn words_match_as_the_key_does(parts: [Part], fragment: [u8], key: [u8]) {
  require are_parts_of(parts, fragment)
  claim key.contains(fragment) == any first in 0..=key.size { lines_up(parts, key, first) }

  prove every first in 0..=key.size {
    if lines_up(parts, key, first) { key.contains(fragment) }
  } by {
    lined_up_parts_are_a_match(parts, fragment, key, first)
  }

  if fragment.size > 0 and key.find_bytes(fragment) is some(at) {
    first = word_at(key, at)
    prove every position, part in parts { part.lies_at(key, first + position) } by {
      a_part_of_a_match_lies_in_its_word(parts, fragment, key, at, position)
    }

    prove lines_up(parts, key, first)
  }
}
