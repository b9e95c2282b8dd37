// The distinct words of some names, indexed by their three-byte pieces. Its tables are:
// - `pages`, which have the words in order, each with its role and the size of its postings
// - `postings`, with a record for each word
// - `pieces`, which gives the pages that have each piece. The pieces that begin with the same two
//   bytes share a record, and each word is padded with a zero, so two bytes can be looked up too.
//   A single byte is looked up as a piece that ends with two zeros.
import ./fields { put_bytes, put_size, read_bytes, read_size }
import ./pieces { PageList, Piece, common_pages, is_rising, pieces_of, read_pages }
import ./postings { Posting }
import ./tables { Reader, Table, TableWriter }
import ./unusable { Unusable }
import ./vocabulary { Vocabulary }
import ./words { Contact, Part, Word, each_word, has_word, without_separators, word_text }

const words_per_page = 32

pub data Dictionary { pages: Table, postings: Table, pieces: Table }

pub type DictionaryWriter { vocabulary: Vocabulary }

pub fn DictionaryWriter.new() -> DictionaryWriter { DictionaryWriter { vocabulary: Vocabulary() } }

pub fn DictionaryWriter.add(edit self, name: Size, key: [u8]) {
  // Each of the key's words gets a posting, with the name and the word's own position.
  claim before Vocabulary.add(_, word, posting) {
    posting.name == name
      and posting.key_size == key.size
      and posting.position == Vocabulary.add.calls.size
      and has_word(key, posting.position)
      and word.text == word_text(key, posting.position)
  }

  claim any Vocabulary.add(_, _, posting) returned _ { not has_word(key, posting.position + 1) }

  each_word(key, (position, word) => {
    @vocabulary.add(word, Posting { name, position, key_size: key.size })
  })
}

pub fn DictionaryWriter.word_count(self) -> Size { @vocabulary.size() }

pub fn DictionaryWriter.finish(take self) -> Dictionary {
  var pages = PageWriter {}, postings = TableWriter()
  (take @vocabulary).each_sorted(sort_key, (word, list) => {
    pages.add(word, list.size)
    postings.add(list)
    if postings.count % words_per_page == 0 { pages.end_page() }
  })

  if not pages.page.is_empty() { pages.end_page() }
  pieces = save_pieces(pages.by_piece, record_count: min(pages.table.count + 1, 4096))
  Dictionary { pages: (take pages.table).finish(), postings: postings.finish(), pieces }
}

type PageWriter {
  table: TableWriter = TableWriter(),
  by_piece: Map<Piece, PageList> = Map(),
  page: List<u8> = [],
  has_byte: [Bool; 256] = [false; 256],
  padded: List<u8> = [],
  last_padded: List<u8> = [],
}

fn PageWriter.add(edit self, word: Word, postings_size: Size) {
  put_bytes(edit @page, word.text)
  @page.push(word.role)
  put_size(edit @page, postings_size)
  for byte in word.text { @has_byte[byte] = true }

  swap(edit @padded, edit @last_padded)
  @padded.clear()
  @padded.extend(word.text)
  @padded.push(0)

  // The pieces that it shares with the word before it are on this page already.
  shared_size = @padded.common_suffix(@last_padded).size
  for piece in pieces_of(@padded.first_items(@padded.size - shared_size + 2)) { @note(piece) }
}

fn PageWriter.note(edit self, piece: Piece) {
  @by_piece.get_or_insert(piece, PageList()).add(@table.count)
}

fn PageWriter.end_page(edit self) {
  for byte in 0..256 {
    if replace(edit @has_byte[byte], false) { @note(padded_piece([u8(byte)])) }
  }

  @table.add(@page)
  @page.clear()
  @padded.clear()
}

fn padded_piece(text: [u8]) -> Piece { pieces_of(concat([text, [0, 0]]))[0] }

// It puts a word beside those that differ only in their separators or roles.
fn sort_key(text: [u8]) -> Int {
  Int(without_separators(text).first_items(7).load_le64_padded().swap_bytes() >> 8)
}

fn save_pieces(pages_by_piece: Map<Piece, PageList>, record_count: Int) -> Table {
  var records = List.filled(record_count, List<u8>()), table = TableWriter()
  for piece, pages in pages_by_piece {
    edit record = records[record_of(piece, record_count)]
    record.put_le32(piece)
    put_bytes(edit record, pages.gaps)
  }

  for record in records { table.add(record) }
  table.finish()
}

fn record_of(piece: Piece, record_count: Int) -> Size {
  Int(((piece >> 8) *% 0x9e37_79b1) >> 16) % record_count
}

// A word that a part of a fragment can lie in. `number` is that of its postings' record.
pub data Found { number: Size, contact: Contact, postings_size: Size }

// Returns the words in the order of their numbers.
pub fn Dictionary.find(self, edit reader: Reader, part: Part) -> List<Found> {
  var found = List<Found>()
  reader.each(@pages, @candidate_pages(edit reader, part.text), (page_number, page) => {
    if not page.contains(part.text) { return }

    var at = 0, number = page_number * words_per_page
    while at < page.size {
      text = read_bytes(page, edit at)
      role = page.get(at) else fail Unusable.damaged
      at += 1
      postings_size = read_size(page, edit at)
      if part.contact(Word { text, role }) is some(contact) {
        found.push(Found { number, contact, postings_size })
      }

      number += 1
    }
  })

  found
}

// Returns, in order, some pages that include all those with this text in a word.
fn Dictionary.candidate_pages(self, edit reader: Reader, text: [u8]) -> List<Size> {
  if text.is_empty() { return List.filled_by(@pages.count(), page => Size(page)) }
  if text.size == 1 { return @pages_with(edit reader, padded_piece(text)) }
  if text.size == 2 { return @pages_with_pair(edit reader, padded_piece(text)) }

  pieces = pieces_of(text)
  var candidates = @pages_with(edit reader, pieces[0])
  for piece in reverse pieces[1..] {
    // Reading a page costs about as much as looking up another piece.
    if candidates.size <= 2 { break }
    candidates = common_pages(candidates, @pages_with(edit reader, piece))
  }

  candidates
}

fn Dictionary.pages_with(self, edit reader: Reader, piece: Piece) -> List<Size> {
  claim if succeeds { is_rising(result) }

  var gaps = List<u8>()
  @each_piece_near(edit reader, piece, (other, its_gaps) => {
    if other == piece { gaps.extend(its_gaps) }
  })

  read_pages(gaps, @pages.count()) else fail Unusable.damaged
}

// Returns the pages with any piece that has this one's first two bytes.
fn Dictionary.pages_with_pair(self, edit reader: Reader, piece: Piece) -> List<Size> {
  var has_pair = List.filled(@pages.count(), false)
  @each_piece_near(edit reader, piece, (other, gaps) => {
    if other >> 8 != piece >> 8 { return }
    for page in read_pages(gaps, has_pair.size) else fail Unusable.damaged { has_pair[page] = true }
  })

  List.filled_by(has_pair.size, page => Size(page)).filter(page => has_pair[page])
}

// Passes on the pieces that are in the same record as this one would be.
fn Dictionary.each_piece_near(
  self,
  edit reader: Reader,
  piece: Piece,
  handle: fn(Piece, [u8]) fails Unusable,
) {
  if @pieces.count() == 0 { fail Unusable.damaged }

  reader.each(@pieces, [record_of(piece, @pieces.count())], (_, record) => {
    var at = 0
    while at < record.size {
      other = record.le32(at) else fail Unusable.damaged
      at += 4
      handle(other, read_bytes(record, edit at))
    }
  })
}
