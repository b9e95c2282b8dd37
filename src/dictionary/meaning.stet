// What a dictionary's tables mean, for the claims. That the writer agrees is tested.
part of dictionary

pub spec fn has_number(found: [Found], number: Int) -> Bool {
  any word in found { word.number == number }
}

// The texts of a page's words, from the one at `at`.
spec fn texts_in(page: [u8], at: Int) -> List<List<u8>> {
  decreases page.size - at
  claim every text in result { page.contains(text) }

  if at >= page.size { return [] }
  [bytes_at(page, at)] + texts_in(page, size_end(page, bytes_end(page, at) + 1))
}

spec fn fits_at(texts: [List<u8>], at: Int, part: Part) -> Bool {
  0 <= at < texts.size and part.lies_in(texts[at])
}

pub spec fn Dictionary.text_of(self, saved: Saved, number: Int) -> List<u8>? {
  texts_in(try saved.records(@pages).get(number / words_per_page), 0).get(number % words_per_page)
}

pub spec fn Dictionary.fits(self, saved: Saved, number: Int, part: Part) -> Bool {
  @text_of(saved, number) is some(text) and part.lies_in(text)
}

spec fn gaps_of(record: [u8], at: Int, piece: Piece) -> [u8] {
  decreases record.size - at

  if at < 0 or at + 4 > record.size { return [] }
  if little_endian(record[at..at + 4]) == piece { return bytes_at(record, at + 4) }
  gaps_of(record, bytes_end(record, at + 4), piece)
}

spec fn Dictionary.lists(self, saved: Saved, piece: Piece, page: Int) -> Bool {
  opaque

  records = saved.records(@pieces)
  records.size > 0
    and has_page(gaps_of(records[hash_of(piece >> 8) % records.size], 0, piece), page)
}

// Whether the page is listed under each of the text's bytes, and each of its padded pieces.
spec fn Dictionary.lists_all_of(self, saved: Saved, text: [u8], page: Int) -> Bool {
  every at, byte in text {
    @lists(saved, piece_of(byte, 0, 0), page)
      and (at + 1 == text.size
        or @lists(saved, piece_of(byte, text[at + 1], text.get(at + 2) else 0), page))
  }
}

// Whether the pages and the pieces are as the top of this file describes them.
pub spec fn Dictionary.is_indexed(self, saved: Saved) -> Bool {
  saved.has_all_of(@pages)
    and saved.has_all_of(@pieces)
    and every number, page in saved.records(@pages) {
      texts_in(page, 0).size <= words_per_page
        and every text in texts_in(page, 0) { @lists_all_of(saved, text, number) }
    }
}

// Whether it's the dictionary of these keys: each posting is a word of a key, and each word of a
// key has a posting.
pub spec fn Dictionary.describes(self, saved: Saved, keys: [List<u8>]) -> Bool {
  lists = saved.records(@postings)
  @is_indexed(saved)
    and lists.size <= 1 << 56
    and (every number, list in lists {
      every place in places_in(list, 0) {
        keys.get(place.0) is some(key)
          and has_word(key, place.1)
          and @text_of(saved, number) == word_text(key, place.1)
      }
    })
    and every name, key in keys {
      every position in 0..=key.size {
        if has_word(key, position) {
          any list in lists { places_in(list, 0).has((name, position)) }
        }
      }
    }
}

pub spec fn Dictionary.has_just(self, saved: Saved, found: [Found], part: Part) -> Bool {
  every number: Size { has_number(found, number) == @fits(saved, number, part) }
}

// Whether the page is listed under all that's looked up for this text.
spec fn Dictionary.may_have(self, saved: Saved, page: Int, text: [u8]) -> Bool {
  if text.size == 1 { return @lists(saved, piece_of(text[0], 0, 0), page) }
  if text.size == 2 {
    return any third: u8 { @lists(saved, piece_of(text[0], text[1], third), page) }
  }

  every at in 0..text.size - 2 {
    @lists(saved, piece_of(text[at], text[at + 1], text[at + 2]), page)
  }
}

proof fn a_word_is_on_a_candidate_page(
  dictionary: Dictionary,
  saved: Saved,
  number: Size,
  part: Part,
) {
  require dictionary.is_indexed(saved), dictionary.fits(saved, number, part)
  claim dictionary.may_have(saved, number / words_per_page, part.text)

  if dictionary.text_of(saved, number) is some(text) and text.find_bytes(part.text) is some(start) {
    prove dictionary.lists_all_of(saved, text, number / words_per_page)
  }
}
