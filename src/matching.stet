// Decides whether a name has a fragment in it, and how well the two fit.
import crc
import text_search
import unicode

// The form in which names and fragments are compared: lower case, with no accents and none of the
// invisible characters that ordinary names pick up.
pub fn search_key(name: [u8]) -> List<u8> {
  if name.is_ascii() { return name.lower_ascii() }

  // Each character is folded by itself, so that the key of a part of a name is a part of its key.
  var key = List<u8>(), at = 0
  while at < name.size {
    if name.decode_char(at) is some((char, size)) {
      for part in decomposed(char) {
        if Int(part) < 0x80 {
          key.push(u8(Int(part)).lower_ascii())
        } else {
          key.extend(fold(part))
        }
      }

      at += size
    } else {
      key.extend(key_of_odd(name[at]))
      at += 1
    }
  }

  key
}

// It begins with 0xc0 or 0xc1, which UTF-8 never has, so a byte that isn't UTF-8 matches only
// itself.
fn key_of_odd(byte: u8) -> [u8; 2] { [0xc0 | ((byte >> 6) & 1), 0x80 | (byte & 0x3f)] }

// Takes a letter apart from its accents, and a ligature apart into its letters.
fn decomposed(char: Char) -> List<Char> {
  parts = if is_shaped(char) { unicode.nfkd("{char}") } else { unicode.nfd("{char}") }
  parts.char_list()
}

// Unicode would also make such characters as ² and ™ plain, but we don't.
fn is_shaped(char: Char) -> Bool {
  match Int(char) {
    0x2000..=0x200a | 0x205f => true  // spaces
    0xfb00..=0xfdff | 0xfe70..=0xfefc => true  // ligatures, and Hebrew and Arabic shapes
    0xff01..=0xff60 | 0xffe0..=0xffe2 | 0xffe4..=0xffe6 => true  // full-width forms
    else => false
  }
}

// The library would also drop such characters as U+202E, which can disguise an extension.
fn fold(char: Char) -> Text {
  // These are dropped, and otherwise nothing but an accent, whatever the library does.
  claim if is_ignored(char) { result.is_empty() }
  claim if result.is_empty() { is_ignored(char) or is_accent(char) }

  if is_ignored(char) { return "" }

  folded = text_search.fold("{usual_form(char)}")
  if folded.is_empty() and not is_accent(char) { "{char}" } else { folded }
}

// The library knows only the commoner quotes and dashes, and the case of the commoner letters.
fn usual_form(char: Char) -> Char {
  match char {
    '\u{201a}' | '\u{201b}' => '\''
    '\u{201f}' => '"'
    '\u{2015}' => '-'
    '￣' => '¯'
    '\u{345}' => char  // The subscript iota is an accent, but its case would fold to a letter.
    else => unicode.fold_char(char)
  }
}

fn is_accent(char: Char) -> Bool { unicode.category(char) is :nonspacing_mark }

fn is_ignored(char: Char) -> Bool {
  match Int(char) {
    0xad | 0x200b..=0x200d | 0x2060 | 0xfeff => true  // hints on where to break or join
    0x61c | 0x200e | 0x200f | 0x202a..=0x202c | 0x2066..=0x2069 => true  // direction marks
    0x640 => true  // the tatweel, which only stretches an Arabic word
    0xfe00..=0xfe0f => true  // variation selectors
    else => false
  }
}

// Tells this build's folding from any other's. It's worked out from every character's key as the
// program is built, so it changes by itself when the libraries or `search_key` do.
pub const current_folding: u32 = checksum_of_keys()

fn checksum_of_keys() -> u32 {
  var checksum: u32 = 0
  for byte in 0..256 { checksum = crc.crc32c(checksum, search_key([u8(byte), '/'])) }
  for code in 0x80..0x11_0000 {
    char = Char.of(u32(code)) else continue

    // Most codes have no character, and a constant may take only so many steps to work out.
    if unicode.category(char) is :unassigned { continue }

    checksum = crc.crc32c(checksum, search_key("{char}/"))
  }

  checksum
}

// Makes the keys of many names, and folds each character only once.
pub type KeyMaker { folded: Map<u64, List<u8>> = Map() }

pub fn KeyMaker.new() -> KeyMaker { KeyMaker {} }

// Replaces what's in `key` with `search_key(name)`.
pub fn KeyMaker.make(edit self, name: [u8], edit key: List<u8>) {
  key.clear()
  if name.is_ascii() {
    key.extend(name)
    for edit byte in key { byte = byte.lower_ascii() }
    return
  }

  var at = 0
  while at < name.size {
    if name[at] < 0x80 {
      key.push(name[at].lower_ascii())
      at += 1
    } else {
      char = name[at..at + (name.decode_char(at)?.1 else 1)]
      key.extend(@folded.get_or_insert_by(char.load_le64_padded(), () => search_key(char)))
      at += char.size
    }
  }
}

// From best to worst.
pub type Fit = whole_name | all_but_extension | start_of_name | start_of_word | inside_word

// What a search looks for.
pub type Query { fragment: [u8], pub readonly key: List<u8> }

pub fn Query.new(fragment: [u8]) -> Query { Query { fragment, key: search_key(fragment) } }

// Fragments count as one if they have the same key, or the same bytes where their keys are empty.
pub fn Query.identity(self) -> ([u8], [u8]) {
  (@key, if @key.is_empty() { @fragment } else { [] })
}

// Every name's key contains an empty one. So a fragment that folds to nothing is looked for as it
// was typed, and all its matches fit equally well.
pub fn Query.fit(self, name: [u8], name_key: [u8]) -> Fit? {
  claim (result is not none) == @is_in(name, name_key)

  if not @key.is_empty() { return fit_of(name_key, @key) }
  if name.contains(@fragment) { :inside_word } else { none }
}

pub spec fn Query.is_in(self, name: [u8], name_key: [u8]) -> Bool {
  if @key.is_empty() { name.contains(@fragment) } else { name_key.contains(@key) }
}

// Both arguments are search keys.
pub fn fit_of(name: [u8], fragment: [u8]) -> Fit? {
  claim (result is not none) == name.contains(fragment)

  first = try name.find_bytes(fragment)
  if first == 0 {
    if name.size == fragment.size { return :whole_name }
    return if name.find_last('.') == fragment.size { :all_but_extension } else { :start_of_name }
  }

  for at in first..name.size {
    if is_separator(name[at - 1]) and name[at..].starts_with(fragment) { return :start_of_word }
  }

  :inside_word
}

pub fn is_separator(byte: u8) -> Bool {
  byte < 0x80 and not byte.is_letter() and not byte.is_digit()
}
