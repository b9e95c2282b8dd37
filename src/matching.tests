fn fit(name: [u8], fragment: [u8]) -> Fit? { fit_of(search_key(name), search_key(fragment)) }

test fit {
  "Plan", "pLAN"                   => :whole_name
  "plan.txt", "plan"               => :all_but_extension
  "plan.tar.gz", "plan"            => :start_of_name
  "planet", "plan"                 => :start_of_name
  "old_plan.txt", "plan"           => :start_of_word
  "airplane plan", "plan"          => :start_of_word
  "airplane", "plan"               => :inside_word
  "pla n", "plan"                  => none
  "Résumé", "resume"               => :whole_name
  "Re\u{301}sume\u{301}", "RÉSUMÉ" => :whole_name
  "Straße", "STRASSE"              => :whole_name
  "ΟΔΟΣ", "οδος"                   => :whole_name
  "年度報告", "報"                 => :inside_word
  ['A', 0xe9, 'B'], [0xe9, 'b']    => :inside_word
  ['A', 0xe9], [0xc9]              => none
  "é", [0xa9]                      => none
}

// A Mac may spell these letters in parts.
test "it doesn't matter how a letter is composed" {
  (composed, in_parts) =
    each(("й", "и\u{306}"), ("が", "か\u{3099}"), ("한", "\u{1112}\u{1161}\u{11ab}"))
  expect fit(in_parts, composed) == :whole_name
}

test "a name is found by any run of its characters" (before: Text, fragment: Text, after: Text) {
  expect fit("{before}{fragment}{after}", fragment) is not none
}

test "a name is found by a part of a letter that's spelled in parts" {
  expect fit("か\u{3099}", "か") is not none
  expect fit("и\u{306}", "и") is not none
}

test "the short cut for ASCII gives the same keys" {
  name = List.filled_by(128, code => u8(code))
  expect search_key(concat([name, "é"])) == concat([search_key(name), "e"])
}

test "a KeyMaker makes the plain keys" (names: List<(List<u8>, Text, List<u8>)>) {
  var maker = KeyMaker(), key = List<u8>()
  odd = concat(["Straße É \u{10fe80}\u{10ffff} 한", [0xed, 0xa0, 0x80, 0xc0, 0xaf, 0xe5, 0xa0]])
  for name in names.map(parts => concat([parts.0, parts.1, parts.2])) + [odd, "Aa".bytes, odd] {
    maker.make(name, edit key)
    expect key == search_key(name)
  }
}
