fn escaped_text(name: [u8]) -> Text { escape(name).into_text() else panic("it isn't UTF-8") }

test escaped_text {
  "Budget 2026.xlsx" => "Budget 2026.xlsx"
  "résumé 報告 🙂"   => "résumé 報告 🙂"
  "a\nb\tc"          => `a\x0ab\x09c`
  "\u{1b}[2J\u{7f}"  => `\x1b[2J\x7f`
  `a\x0a`            => `a\\x0a`
  "\u{9b}"           => `\xc2\x9b`
  "a\u{202e}fdp.exe" => `a\xe2\x80\xaefdp.exe`
  "a\u{a0}b\u{200b}" => `a\xc2\xa0b\xe2\x80\x8b`
  ['c', 0xe9, 0xff]  => `c\xe9\xff`
  [0xe5, 0xa0, 'a']  => `\xe5\xa0a`
  [0xc3, 0xa9, 0xa9] => `é\xa9`
  [0xed, 0xa0, 0x80] => `\xed\xa0\x80`
}

test "blanks can't push a name's real ending out of sight" {
  expect escaped_text("bill.pdf\u{2800}.exe") == `bill.pdf\xe2\xa0\x80.exe`
}

// Unicode has no property for a letter, a mark or a symbol that's drawn with no ink.
table Inkless         | code: Int {
  braille_blank       | 0x2800
  half_fill_space     | 0x303f
  object_placeholder  | 0xfffc
  egyptian_full_blank | 0x1_3441
  egyptian_half_blank | 0x1_3442
  khitan_filler       | 0x1_6fe4
  null_notehead       | 0x1_d159
}

fn can_be_seen(char: Char) -> Bool {
  has_no_shape =
    unicode.category(char).label.starts_with("C") or unicode.category(char).label.starts_with("Z")
  not (has_no_shape
    or unicode.is_default_ignorable(char)
    or Inkless.all.any(it => it.code == Int(char)))
}

test "a character that isn't ASCII is printed as it is exactly when it can be seen" {
  set_time_limit(120s)
  var escaper = Escaper(), wrong = List<Text>()
  for code in 0x80..0x11_0000 {
    char = Char.of(u32(code)) else continue
    name = concat(["{char}"])
    if (escaper.escape(name) == name) != can_be_seen(char) { wrong.push(code.hex(4)) }
  }

  expect wrong == []
}

test "any name is shown as text that's safe to print" (
  front: List<u8>,
  text: Text,
  back: List<u8>,
) {
  for char in escaped_text(concat([front, text, back])).chars {
    expect not char.is_unsafe_to_print()
  }
}

test "an Escaper escapes as the plain function does" (names: List<(Text, List<u8>)>) {
  var escaper = Escaper()
  for (text, odd) in names {
    for name in [
      concat([text]),
      concat([text, odd]),
      concat(["é報 a", odd.first_items(2), "\u{202e}"]),
    ] {
      expect escaper.escape(name) == escape(name)
    }
  }
}

test "an Escaper escapes any one character as the plain function does" {
  var escaper = Escaper()
  for code in 0..0x2100 {
    char = Char.of(u32(code)) else continue
    for name in [concat(["é{char}é"]), concat(["a{char}"]), concat(["é", [u8.wrap(code)]])] {
      expect escaper.escape(name) == escape(name)
    }
  }
}
