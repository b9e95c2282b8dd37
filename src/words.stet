// Names repeat the same few words, so the index keeps each word once, with the names that have it.
// This module says how a fragment can be matched and graded from a name's words alone.
//
// A word is a run of separators and then a run of other bytes, so "old plan.txt" is cut into "old",
// " plan" and ".txt". A fragment is cut in the same way, and so its parts line up with the words of
// any name that has it: the first ends a word, the last starts one, and the others are whole words.
import ./matching { Fit, is_separator }

// What a grade depends on, besides a word's text. It's a set of the bits below.
pub type Role = u8

const starts_name: Role = 1
const holds_last_dot: Role = 2
const precedes_last_dot: Role = 4

pub data Word { text: [u8], role: Role }

// An empty key has one empty word.
pub inline fn each_word(key: [u8], handle: fn(Word)) {
  last_dot = key.find_last('.') else -1
  var start = 0
  loop {
    end = end_of_word(key, start)
    role = (if start == 0 { starts_name } else { 0 })
      | (if (start <= last_dot) & (last_dot < end) { holds_last_dot } else { 0 })
      | (if last_dot == end { precedes_last_dot } else { 0 })
    handle(Word { text: key[start..end], role })
    if end == key.size { return }
    start = end
  }
}

const separators: [Bool; 256] = separator_table()

fn separator_table() -> [Bool; 256] {
  var table = [false; 256]
  for byte, edit is_one in table { is_one = is_separator(u8(byte)) }
  table
}

fn end_of_word(key: [u8], start: Size) -> Size {
  var end = start + key[start..].size - without_separators(key[start..]).size
  while end < key.size and not separators[key[end]] { end += 1 }
  end
}

// Drops the separators that a word begins with.
pub fn without_separators(text: [u8]) -> [u8] {
  var start = 0
  while start < text.size and separators[text[start]] { start += 1 }
  text[start..]
}

pub data Part { text: [u8], is_first: Bool, is_last: Bool }

pub fn parts_of(fragment: [u8]) -> List<Part> {
  var parts = List<Part>(), start = 0
  loop {
    end = end_of_word(fragment, start)
    is_last = end == fragment.size
    parts.push(Part { text: fragment[start..end], is_first: start == 0, is_last })
    if is_last { return parts }
    start = end
  }
}

// How a match begins, as its first word shows, and whether it stops at the name's last dot, as its
// last word does.
pub data Contact { start: Start, ends_stem: Bool }
pub type Start = of_name | of_word | inside_word

// Returns none unless this part of a fragment can lie in the word.
pub fn Part.contact(self, word: Word) -> Contact? {
  text = word.text
  at = if @is_first and @is_last {
    try text.find_bytes(@text)
  } else if @is_first {
    (try text.strip_suffix(@text)).size
  } else if text.starts_with(@text) and (@is_last or text.size == @text.size) {
    0
  } else {
    return none
  }

  end = at + @text.size
  ends_stem = (word.role & precedes_last_dot != 0 and end == text.size)
    or (word.role & holds_last_dot != 0 and text.find_last('.') == end)
  if at == 0 and word.role & starts_name != 0 { return Contact { start: :of_name, ends_stem } }

  for later in max(at, 1)..=text.size - without_separators(text).size {
    if text[later..].starts_with(@text) { return Contact { start: :of_word, ends_stem } }
  }

  Contact { start: :inside_word, ends_stem }
}

// `is_whole` says whether the name's key is as long as the fragment's.
pub fn Contact.fit(self, is_whole: Bool) -> Fit {
  match @start {
    :of_name if is_whole => :whole_name
    :of_name => if @ends_stem { :all_but_extension } else { :start_of_name }
    :of_word => :start_of_word
    :inside_word => :inside_word
  }
}
