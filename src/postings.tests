fn read_postings(bytes: [u8], name_count: Size) -> List<Posting> {
  var postings = List<Posting>()
  each_posting(bytes, name_count, posting => postings.push(posting))
  postings
}

fn bytes_of(postings: [Posting]) -> List<u8> {
  var list = PostingList()
  for posting in postings { list.add(posting) }
  list.bytes
}

test "postings are read back as they were added" (rows: List<(u16, u8, u8)>) {
  postings = rows.sorted().map(row => Posting { name: row.0, position: row.1, key_size: row.2 })
  expect read_postings(bytes_of(postings), 1 << 16) == postings
}

test "a posting is read back on either side of what fits in three bytes" {
  posting = Posting { name: each(8191, 8192), position: each(15, 16), key_size: each(0, 63, 64) }
  expect read_postings(bytes_of([posting, posting]), 9999) == [posting, posting]
}

test "a list that's cut off or runs past the last name is refused" {
  bytes = bytes_of([Posting { name: each(5, 9999), position: 0, key_size: 1 }])
  expect read_postings(bytes, name_count: 5) fails Unusable.damaged
  expect read_postings(bytes[..each(1..bytes.size)], 10_000) fails Unusable.damaged
}
