// Makes a name or a path safe to print, whatever bytes it has.
import unicode

// Writes each odd byte as \xHH and each backslash as \\, which `printf %b` undoes.
pub fn escape(name: [u8]) -> List<u8> {
  // A name can't start a new line, add a column or begin an ESC sequence.
  claim every byte in result { byte >= 0x20 and byte != 0x7f }

  // Nothing is lost, so two names are never printed as the same bytes.
  claim unescaped(result) == name

  var shown = List<u8>(), visible_until = 0
  for at, byte in name {
    // What has been shown so far reads back as the bytes so far.
    invariant is_whole(shown) and unescaped(shown) == name[..at]

    if name.decode_char(at) is some((char, size)) and is_visible(char) { visible_until = at + size }
    spec before = shown
    if byte == '\\' {
      shown.extend(['\\', '\\'])
    } else if 0x20 <= byte < 0x7f or (byte >= 0x80 and at < visible_until) {
      shown.push(byte)
    } else {
      shown.extend(['\\', 'x', hex_digit(byte / 16), hex_digit(byte % 16)])
    }

    spec added = shown[before.size..]

    // What was just added reads back as this byte, whatever came before it.
    prove is_whole(added) and unescaped(added) == [byte]
    proof reads_in_parts(before, added)
  }

  shown
}

// Escapes many names. Few have anything to escape, and that's quick to see.
pub type Escaper { visible: Set<Char> = Set() }

pub fn Escaper.new() -> Escaper { Escaper {} }

// Returns `escape(name)`.
pub fn Escaper.escape(edit self, take name: List<u8>) -> List<u8> {
  claim every byte in result { byte >= 0x20 and byte != 0x7f }
  claim unescaped(result) == name

  if not is_plain(name) or not @is_all_visible(name) { return escape(name) }

  proof reads_as_itself(name)
  name
}

simd fn is_plain(name: [u8]) -> Bool {
  name.all(byte => (byte >= 0x20) & (byte != 0x7f) & (byte != '\\'))
}

const ascii = ascii_set_where(_ => true)

fn Escaper.is_all_visible(edit self, name: [u8]) -> Bool {
  var at = name.skip(0, ascii)
  while at < name.size {
    (char, size) = name.decode_char(at) else return false
    if not @visible.has(char) {
      if not is_visible(char) { return false }
      @visible.add(char)
    }

    at += size
    if name.get(at) is some(next) and next < 0x80 { at = name.skip(at, ascii) }
  }

  true
}

// False for controls, marks that reorder text, and characters that look like a space or nothing.
fn is_visible(char: Char) -> Bool {
  unicode.is_printable(char) and not unicode.is_default_ignorable(char) and not is_blank(char)
}

// Unicode calls these printable, but they have no ink. The first is the empty braille cell.
fn is_blank(char: Char) -> Bool {
  Int(char) is 0x2800 | 0x303f | 0xfffc | 0x1_3441 | 0x1_3442 | 0x1_6fe4 | 0x1_d159
}

fn hex_digit(value: u8) -> u8 {
  require value < 16

  if value < 10 { '0' + value } else { 'a' + (value - 10) }
}

// How a reader gets the bytes back.
spec fn unescaped(shown: [u8]) -> [u8] {
  if shown.size == 0 or shown.size < first_size(shown) { return [] }
  byte = if first_size(shown) == 4 {
    u8.wrap(16 * digit_value(shown[2]) + digit_value(shown[3]))
  } else {
    shown[0]
  }

  [byte] + unescaped(shown[first_size(shown)..])
}

// How many of the printed bytes stand for the name's first byte.
spec fn first_size(shown: [u8]) -> Int {
  if shown.size == 0 or shown[0] != '\\' {
    1
  } else if shown.size > 1 and shown[1] == '\\' {
    2
  } else {
    4
  }
}

spec fn digit_value(digit: u8) -> Int {
  if digit <= '9' { Int(digit) - '0' } else { Int(digit) - 'a' + 10 }
}

// Whether `shown` doesn't end in the middle of an escape.
spec fn is_whole(shown: [u8]) -> Bool {
  shown.size == 0 or (shown.size >= first_size(shown) and is_whole(shown[first_size(shown)..]))
}

proof fn reads_in_parts(front: [u8], back: [u8]) {
  require is_whole(front), is_whole(back)
  claim is_whole(front + back) and unescaped(front + back) == unescaped(front) + unescaped(back)

  if front.size > 0 {
    size = first_size(front)
    reads_in_parts(front[size..], back)
  }
}

proof fn reads_as_itself(shown: [u8]) {
  require every byte in shown { byte != '\\' }
  claim unescaped(shown) == shown

  if shown.size > 0 { reads_as_itself(shown[1..]) }
}
