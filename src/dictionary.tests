import random
import system { FakeDisk }
import ./output { Outbox, Output }
import ./postings { next_posting }
import ./saved_output { saved_output }
import ./words { parts_of }

with Fs, Disk, FileInfo, FileControl = FakeDisk.new(), Output = Outbox(0)

pub fn dictionary_of(keys: [List<u8>]) -> Dictionary {
  var writer = DictionaryWriter()
  for name, key in keys { writer.add(name, key) }
  writer.finish()
}

// Enough words for many pages.
fn numbered_keys() -> List<List<u8>> { List.filled_by(2000, number => concat(["n{number}x.pdf"])) }

test "a word is found by any part of it, with the names that have it" {
  keys = numbered_keys()
  dictionary = dictionary_of(keys)
  file = saved_output()
  var reader = Reader(file)
  for text in ["", "7", "z", "9x", "df", "x7", "n12", "345", "1234x", "n1999x", "1000n", ".pdf"] {
    found = dictionary.find(edit reader, parts_of(text)[0])
    var names = Set<Size>()
    reader.each(dictionary.postings, found.map(word => word.number), (_, list) => {
      var at: Size = 0
      while next_posting(list, keys.size, edit at) is some(posting) { names.add(posting.name) }
    })

    expect names.keys().sorted().map(name => keys[name]) == keys.filter(key => key.contains(text))
  }
}

test "only a few pages are candidates for a rare text" {
  dictionary = dictionary_of(numbered_keys())
  file = saved_output()
  var reader = Reader(file)
  expect dictionary.pages.count() == 63
  expect dictionary.candidate_pages(edit reader, "n1234x").size <= 2
  expect dictionary.candidate_pages(edit reader, each("df", "f")).size == 1
  expect dictionary.candidate_pages(edit reader, each("z", "zq", "zzz")) == []
}

fn records_of(table: Table, edit reader: Reader) -> (Table, List<List<u8>>) {
  var records = List<List<u8>>()
  reader.each_of_all(table, (_, record) => records.push(copy record))
  (table, records)
}

data Written { dictionary: Dictionary, tables: List<(Table, List<List<u8>>)> }

fn write_and_read(keys: [List<u8>]) -> Written {
  tested claim if succeeds {
    result.dictionary.describes(Saved { tables: result.tables }, keys)
  }

  dictionary = dictionary_of(keys)
  file = saved_output()
  var reader = Reader(file), tables = List<(Table, List<List<u8>>)>()
  for table in [dictionary.pages, dictionary.postings, dictionary.pieces] {
    tables.push(records_of(table, edit reader))
  }

  Written { dictionary, tables }
}

test "what's written is what the proofs of a search suppose" (seed: u32) {
  set_time_limit(120s)
  var rng = random.new(seed)
  keys =
    List.filled_by(60, _ => List.filled_by(rng.below(12), _ => "aab1 .\u{e9}".bytes[rng.below(8)]))
  expect write_and_read(keys).dictionary.pages.count() > 1
}
