// Finds the words that a part of a fragment can lie in.
part of dictionary

// A word that a part of a fragment can lie in. `number` is that of its postings' record.
pub data Found { number: Size, contact: Contact, postings_size: Size }

// Returns the words in the order of their numbers.
pub fn Dictionary.find(self, edit reader: Reader, part: Part) -> List<Found> {
  claim reader.follows(old reader)

  // It finds exactly the words that the part can lie in.
  claim if succeeds and reader.is_intact and @is_indexed(reader.saved) {
    @has_just(reader.saved, result, part)
  }

  var found = List<Found>()
  pages = @candidate_pages(edit reader, part.text)
  spec start = reader
  for at, page_number in pages {
    invariant if reader.is_intact and @is_indexed(start.saved) {
      every number: Size {
        has_number(found, number)
          == (pages[..at].has(number / words_per_page) and @fits(start.saved, number, part))
      }
    }

    reader.load(@pages, pages, at)
    find_in_page(reader.record(), page_number * words_per_page, part, edit found)
  }

  prove every number: Size {
    if @is_indexed(start.saved) and @fits(start.saved, number, part) {
      @may_have(start.saved, number / words_per_page, part.text)
    }
  } by {
    a_word_is_on_a_candidate_page(self, start.saved, number, part)
  }

  found
}

// `first` is the number of the page's first word.
fn find_in_page(page: [u8], first: Size, part: Part, edit found: List<Found>) {
  claim if succeeds {
    every number: Size {
      has_number(found, number)
        == (has_number(old found, number) or fits_at(texts_in(page, 0), number - first, part))
    }
  }

  spec texts = texts_in(page, 0)
  if not page.contains(part.text) { return }

  var at = 0, number = first
  while at < page.size {
    invariant first <= number <= first + texts.size
      and texts_in(page, at) == texts[number - first..]
    invariant every other: Size {
      has_number(found, other)
        == (has_number(old found, other)
          or (other < number and fits_at(texts, other - first, part)))
    }

    text = read_bytes(page, edit at)
    role = page.get(at) else fail Unusable.damaged
    at += 1
    postings_size = read_size(page, edit at)
    if part.contact(Word { text, role }) is some(contact) {
      found.push(Found { number, contact, postings_size })
    }

    number += 1
  }
}

// Returns, in order, some pages that include all those with this text in a word.
fn Dictionary.candidate_pages(self, edit reader: Reader, text: [u8]) -> List<Size> {
  claim reader.follows(old reader)
  claim if succeeds
      and reader.is_intact
      and reader.saved.has_all_of(@pieces)
      and reader.saved.has_all_of(@pages) {
    every page: Size {
      if page < reader.saved.records(@pages).size and @may_have(reader.saved, page, text) {
        result.has(page)
      }
    }
  }

  if text.is_empty() { return all_pages(@pages.count()) }
  if text.size == 1 { return @pages_with(edit reader, piece_of(text[0], 0, 0)) }
  if text.size == 2 {
    return @pages_with_pair(edit reader, piece_of(text[0], text[1], 0))
  }

  pieces = pieces_of(text)
  var candidates = @pages_with(edit reader, pieces[0])
  for piece in reverse pieces[1..] {
    invariant if reader.is_intact and reader.saved.has_all_of(@pieces) {
      every page: Size {
        if @may_have(reader.saved, page, text) { candidates.has(page) }
      }
    }

    // Reading a page costs about as much as looking up another piece.
    if candidates.size <= 2 { break }
    candidates = common_pages(candidates, @pages_with(edit reader, piece))
  }

  candidates
}

fn all_pages(count: Size) -> List<Size> {
  claim every page: Size { result.has(page) == (page < count) }

  List.filled_by(count, page => Size(page))
}

fn Dictionary.pages_with(self, edit reader: Reader, piece: Piece) -> List<Size> {
  claim reader.follows(old reader)
  claim if succeeds { is_rising(result) }
  claim if succeeds and reader.is_intact and reader.saved.has_all_of(@pieces) {
    every page: Size { result.has(page) == @lists(reader.saved, piece, page) }
  }

  @load_pieces_near(edit reader, piece)
  read_pages(find_gaps(reader.record(), piece), @pages.count()) else fail Unusable.damaged
}

fn find_gaps(record: [u8], piece: Piece) -> [u8] fails Unusable {
  claim if succeeds { result == gaps_of(record, 0, piece) }

  var at = 0
  while at < record.size {
    invariant gaps_of(record, at, piece) == gaps_of(record, 0, piece)

    (other, gaps) = read_piece(record, edit at)
    if other == piece { return gaps }
  }

  []
}

inline fn read_piece(record: [u8], edit at: Int) -> (Piece, [u8]) fails Unusable {
  piece = record.le32(at) else fail Unusable.damaged
  at += 4
  (piece, read_bytes(record, edit at))
}

// Returns the pages with any piece that has this one's first two bytes.
fn Dictionary.pages_with_pair(self, edit reader: Reader, piece: Piece) -> List<Size> {
  claim reader.follows(old reader)
  claim if succeeds and reader.is_intact and reader.saved.has_all_of(@pieces) {
    every near: Piece {
      every page: Size {
        if near >> 8 == piece >> 8 and @lists(reader.saved, near, page) { result.has(page) }
      }
    }
  }

  @load_pieces_near(edit reader, piece)
  find_pair(reader.record(), piece >> 8, @pages.count())
}

fn find_pair(record: [u8], pair: u32, page_count: Size) -> List<Size> {
  claim if succeeds {
    every piece: Piece {
      every page: Size {
        if piece >> 8 == pair and has_page(gaps_of(record, 0, piece), page) { result.has(page) }
      }
    }
  }

  var has_pair = List.filled(page_count, false), at = 0
  while at < record.size {
    invariant every piece: Piece {
      every page: Size {
        if piece >> 8 == pair and has_page(gaps_of(record, 0, piece), page) {
          has_pair.get(page) == true or has_page(gaps_of(record, at, piece), page)
        }
      }
    }

    (other, gaps) = read_piece(record, edit at)
    if other >> 8 == pair {
      mark(edit has_pair, read_pages(gaps, page_count) else fail Unusable.damaged)
    }
  }

  all_pages(page_count).filter(page => has_pair[page])
}

fn mark(edit is_marked: [Bool], pages: [Size]) {
  claim every page: Size {
    (is_marked.get(page) == true) == ((old is_marked).get(page) == true or pages.has(page))
  }

  for page in pages { is_marked[page] = true }
}

// Loads the record that this piece would be in.
inline fn Dictionary.load_pieces_near(self, edit reader: Reader, piece: Piece) {
  if @pieces.count() == 0 { fail Unusable.damaged }

  reader.load(@pieces, [record_of(piece, @pieces.count())], 0)
}
