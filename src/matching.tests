fn fit(name: [u8], fragment: [u8]) -> Fit? { fit_of(search_key(name), search_key(fragment)) }

test fit {
  "Plan", "pLAN"                   => :whole_name
  "plan.txt", "plan"               => :all_but_extension
  "plan.tar.gz", "plan"            => :start_of_name
  "planet", "plan"                 => :start_of_name
  "old_plan.txt", "plan"           => :start_of_word
  "airplane plan", "plan"          => :start_of_word
  "airplane", "plan"               => :inside_word
  "pla n", "plan"                  => none
  "Résumé", "resume"               => :whole_name
  "Re\u{301}sume\u{301}", "RÉSUMÉ" => :whole_name
  "Straße", "STRASSE"              => :whole_name
  "ΟΔΟΣ", "οδος"                   => :whole_name
  "年度報告", "報"                 => :inside_word
  ['A', 0xe9, 'B'], [0xe9, 'b']    => :inside_word
  ['A', 0xe9], [0xc9]              => none
  "é", [0xa9]                      => none
  "\u{10fe80}", [0xf4]             => none
}

test "case, spaces, quotes, dashes, ligatures and widths don't hide a name" {
  (name, fragment) = each(
    ("ᏣᎳᎩ", "ꮳꮃꭹ"),
    ("Ⓐ ꞋⱭ", "ⓐ ꞌɑ"),
    ("old\u{2003}plan\u{2007}2", "old plan 2"),
    ("‚Plan‘", "'plan'"),
    ("報告―2026", "報告-2026"),
    ("teﬆ", "test"),
    ("￥500", "¥500"),
  )

  expect fit(name, fragment) == :whole_name
}

// A Mac may spell these letters in parts.
test "it doesn't matter how a letter is composed" {
  (composed, in_parts) =
    each(("й", "и\u{306}"), ("が", "か\u{3099}"), ("한", "\u{1112}\u{1161}\u{11ab}"))
  expect fit(in_parts, composed) == :whole_name
}

test "a name is found by any run of its characters" (before: Text, fragment: Text, after: Text) {
  expect fit("{before}{fragment}{after}", fragment) is not none
}

test "a name is found by a part of a letter that's spelled in parts" {
  expect fit("か\u{3099}", "か") is not none
  expect fit("и\u{306}", "и") is not none
}

test "the short cut for ASCII gives the same keys" {
  name = List.filled_by(128, code => u8(code))
  expect search_key(concat([name, "é"])) == concat([search_key(name), "e"])
}

test "a KeyMaker makes the plain keys" (names: List<(List<u8>, Text, List<u8>)>) {
  var maker = KeyMaker(), key = List<u8>()
  odd = concat(["Straße É \u{10fe80}\u{10ffff} 한", [0xed, 0xa0, 0x80, 0xc0, 0xaf, 0xe5, 0xa0]])
  for name in names.map(parts => concat([parts.0, parts.1, parts.2])) + [odd, "Aa".bytes, odd] {
    maker.make(name, edit key)
    expect key == search_key(name)
  }
}

test "an invisible character that README.md doesn't list matches just itself" {
  char = each("\u{202d}", "\u{202e}", "\u{2061}", "\u{206a}", "\u{180e}", "\u{e0100}")
  expect fit("plan", char) is none
  expect fit("plan{char}fdp.exe", char) == :inside_word
}

// All that folding may merge, beyond what Unicode calls another form of the same character.
const look_alikes: [(Str, Str)] = [
  ("'", "‘’‚‛′ʻʼ"),
  ("\"", "“”„\u{201f}\u{2033}"),
  ("-", "‐‑‒–—―−"),
  ("a", "Ⱥⱥ"),
  ("ae", "Ææ"),
  ("b", "ƀƁƂƃɃɓ"),
  ("c", "ƇƈȻȼ"),
  ("d", "ÐðĐđƉƊƋƌɖɗ"),
  ("e", "ƎƏƐǝɆɇəɛ"),
  ("f", "Ƒƒ"),
  ("g", "ƓƔǤǥɠɣ"),
  ("h", "Ħħ"),
  ("i", "ıƖƗɨɩ"),
  ("j", "Ɉɉ"),
  ("k", "ĸƘƙ"),
  ("l", "ĿŀŁłƚȽ"),
  ("n", "ŉŊŋƝƞȠɲ"),
  ("o", "ØøƆƟɔɵ"),
  ("oe", "Œœ"),
  ("p", "Ƥƥ"),
  ("q", "Ɋɋ"),
  ("r", "Ɍɍ"),
  ("s", "Ʃʃ"),
  ("t", "ŦŧƬƭƮȾʈⱦ"),
  ("u", "ƱɄʉʊ"),
  ("v", "ƲɅʋʌ"),
  ("y", "ƳƴɎɏ"),
  ("z", "ƵƶƷȤȥʒ"),
  ("г", "Ґґ"),
  ("եվ", "և"),
  ("\u{643}", "\u{6a9}"),
  ("\u{64a}", "\u{649}\u{6cc}"),
  ("\u{10fb}", "\u{1cbb}"),
  ("\u{10fc}", "\u{1cbc}"),
]

fn plain_form(text: Str) -> Text {
  bare = unicode.nfkd(text).char_list().filter(char => not is_listed_as_dropped(char))
  unicode.fold_full(bare.map(char => "{char}").join(""))
}

fn is_listed_as_dropped(char: Char) -> Bool {
  is_listed_accent(char) or listed_invisibles.any(((first, last)) => first <= Int(char) <= last)
}

const listed_invisibles: [(Int, Int)] = [
  (0xad, 0xad),
  (0x61c, 0x61c),
  (0x640, 0x640),
  (0x200b, 0x200f),
  (0x202a, 0x202c),
  (0x2060, 0x2060),
  (0x2066, 0x2069),
  (0xfe00, 0xfe0f),
  (0xfeff, 0xfeff),
]

// Those of Latin, Greek and Cyrillic, and then the vowel marks of Hebrew and of Arabic.
fn is_listed_accent(char: Char) -> Bool {
  Int(char) is 0x300..=0x36f | 0x591..=0x5bd | 0x5bf | 0x5c1 | 0x5c2 | 0x5c7 | 0x64b..=0x65f | 0x670
}

// If a new library fails this, decide whether its change is wanted, and say so in README.md.
test "no character is dropped or merged with another, unless README.md says so" {
  set_time_limit(120s)
  var unlisted = List<(Int, Text)>()
  for code in 0..0x11_0000 {
    char = Char.of(u32(code)) else continue
    text = "{char}"
    folded = search_key(text).utf8_lossy()
    if folded == text or unicode.nfd(text) != text { continue }

    is_allowed = plain_form(folded) == plain_form(text)
      or (unicode.nfkd(text) != text and search_key(unicode.nfkd(text)) == folded.bytes)
      or (unicode.digit_value(char) is some(digit) and folded == "{digit}")
      or look_alikes.any(((plain, others)) => folded == plain and others.contains(text))
    if not is_allowed { unlisted.push((code, folded)) }
  }

  expect unlisted == []
}

test "a byte that isn't UTF-8 matches itself, and no other byte or character" {
  set_time_limit(120s)
  odd_keys = List.filled_by(128, at => search_key([u8(128 + at)]))
  for at, key in odd_keys {
    expect odd_keys.count(other => other.contains(key)) == 1 and odd_keys.find(key) == at
  }

  var all_keys = List<u8>()
  all_odd = odd_keys.flatten()
  for code in 0..0x11_0000 {
    char = Char.of(u32(code)) else continue
    key = search_key("{char}")
    expect key.is_empty() or not all_odd.contains(key)
    all_keys.extend(key)
  }

  expect not odd_keys.any(key => all_keys.contains(key))
}

// What else README.md lets someone type for this character, going by Unicode's own tables.
fn other_spellings(char: Char) -> List<Text> {
  // The Greek subscript iota is an accent, though it has a capital.
  if is_listed_as_dropped(char) { return [""] }

  cases = [unicode.lower_char(char), unicode.upper_char(char), unicode.title_char(char)]
  var spellings = cases.filter(other => other != char).map(other => "{other}")
  match Int(char) {
    0x2018..=0x201b => spellings.push("'")
    0x201c..=0x201f => spellings.push("\"")
    0x2010..=0x2015 => spellings.push("-")
    0xffe3 => spellings.push("¯")  // Unicode would go on to make that a space and an accent.
    0x132 | 0x133 | 0x1c4..=0x1cc | 0x1f1..=0x1f3 | 0xfb00..=0xfdff | 0xfef5..=0xfefc => {
      spellings.push(unicode.nfkd("{char}"))  // ligatures
    }
    0xff01..=0xff60 | 0xffe0..=0xffe6 => spellings.push(unicode.nfkd("{char}"))  // full widths
    else => if unicode.category(char) is :space_separator { spellings.push(unicode.nfkd("{char}")) }
  }

  spellings
}

test "every character is found by each spelling that README.md allows" {
  set_time_limit(120s)
  var missed = List<Int>()
  for code in 0..0x11_0000 {
    char = Char.of(u32(code)) else continue
    if other_spellings(char).any(other => search_key(other) != search_key("{char}")) {
      missed.push(code)
    }
  }

  expect missed == []
}

test "quotes, dashes, spaces and letters that are hard to type are found by plain ones" {
  for (plain, others) in look_alikes {
    for char in others.chars { expect search_key("{char}") == plain.bytes }
  }

  expect search_key("\u{a0}\u{202f}\u{3000}Ａﬁ\u{663}") == "   afi3".bytes
}

test "a name is found whole when it's typed without the characters that are dropped" (
  parts: List<(Text, u8, u8)>,
) {
  var name = "", typed = ""
  for (text, range, offset) in parts {
    (first, last) = listed_invisibles[Int(range) % listed_invisibles.size]
    char = Char.of(u32(first + Int(offset) % (last - first + 1))) else panic("they're characters")
    name.add("{text}{char}")
    typed.add(text)
  }

  expect fit(name, typed) == :whole_name and fit(typed, name) == :whole_name
}
