// The distinct words of some names, indexed by their three-byte pieces. Its tables are:
// - `pages`, which have the words in order, each with its role and the size of its postings
// - `postings`, with a record for each word
// - `pieces`, which gives the pages that have each piece. The pieces that begin with the same two
//   bytes share a record, and each word is padded with a zero, so two bytes can be looked up too.
//   A single byte is looked up as a piece that ends with two zeros.
part dictionary/lookup, dictionary/meaning

import ./fields { bytes_at, bytes_end, put_bytes, put_size, read_bytes, read_size, size_end }
import ./pieces {
  PageList, Piece, common_pages, has_page, is_rising, piece_of, pieces_of, read_pages,
}
import ./postings { Posting, places_in }
import ./tables { Reader, Saved, Table, TableWriter }
import ./unusable { Unusable }
import ./vocabulary { Vocabulary }
import ./words { Contact, Part, Word, each_word, has_word, without_separators, word_text }

const words_per_page = 32

pub data Dictionary { pages: Table, postings: Table, pieces: Table }

pub type DictionaryWriter { vocabulary: Vocabulary }

pub fn DictionaryWriter.new() -> DictionaryWriter { DictionaryWriter { vocabulary: Vocabulary() } }

pub fn DictionaryWriter.add(edit self, name: Size, key: [u8]) {
  // Each of the key's words gets a posting, with the name and the word's own position.
  claim before Vocabulary.add(_, word, posting) {
    posting.name == name
      and posting.key_size == key.size
      and posting.position == Vocabulary.add.calls.size
      and has_word(key, posting.position)
      and word.text == word_text(key, posting.position)
  }

  claim any Vocabulary.add(_, _, posting) returned _ { not has_word(key, posting.position + 1) }

  each_word(key, (position, word) => {
    @vocabulary.add(word, Posting { name, position, key_size: key.size })
  })
}

pub fn DictionaryWriter.word_count(self) -> Size { @vocabulary.size() }

pub fn DictionaryWriter.finish(take self) -> Dictionary {
  var pages = PageWriter {}, postings = TableWriter()
  (take @vocabulary).each_sorted(sort_key, (word, list) => {
    pages.add(word, list.size)
    postings.add(list)
    if postings.count % words_per_page == 0 { pages.end_page() }
  })

  if not pages.page.is_empty() { pages.end_page() }
  pieces = save_pieces(pages.by_piece, record_count: min(pages.table.count + 1, 4096))
  Dictionary { pages: (take pages.table).finish(), postings: postings.finish(), pieces }
}

type PageWriter {
  table: TableWriter = TableWriter(),
  by_piece: Map<Piece, PageList> = Map(),
  page: List<u8> = [],
  has_byte: [Bool; 256] = [false; 256],
  padded: List<u8> = [],
  last_padded: List<u8> = [],
}

fn PageWriter.add(edit self, word: Word, postings_size: Size) {
  put_bytes(edit @page, word.text)
  @page.push(word.role)
  put_size(edit @page, postings_size)
  for byte in word.text { @has_byte[byte] = true }

  swap(edit @padded, edit @last_padded)
  @padded.clear()
  @padded.extend(word.text)
  @padded.push(0)

  // The pieces that it shares with the word before it are on this page already.
  shared_size = @padded.common_suffix(@last_padded).size
  for piece in pieces_of(@padded.first_items(@padded.size - shared_size + 2)) { @note(piece) }
}

fn PageWriter.note(edit self, piece: Piece) {
  @by_piece.get_or_insert(piece, PageList()).add(@table.count)
}

fn PageWriter.end_page(edit self) {
  for byte in 0..256 {
    if replace(edit @has_byte[byte], false) { @note(piece_of(u8(byte), 0, 0)) }
  }

  @table.add(@page)
  @page.clear()
  @padded.clear()
}

// It puts a word beside those that differ only in their separators or roles.
fn sort_key(text: [u8]) -> Int {
  Int(without_separators(text).first_items(7).load_le64_padded().swap_bytes() >> 8)
}

fn save_pieces(pages_by_piece: Map<Piece, PageList>, record_count: Int) -> Table {
  var records = List.filled(record_count, List<u8>()), table = TableWriter()
  for piece, pages in pages_by_piece {
    edit record = records[record_of(piece, record_count)]
    record.put_le32(piece)
    put_bytes(edit record, pages.gaps)
  }

  for record in records { table.add(record) }
  table.finish()
}

fn record_of(piece: Piece, record_count: Int) -> Size { hash_of(piece >> 8) % record_count }

fn hash_of(pair: u32) -> Size { Int((pair *% 0x9e37_79b1) >> 16) }
