fn read_postings(bytes: [u8], name_count: Size) -> List<Posting> {
  var postings = List<Posting>(), at: Size = 0
  while next_posting(bytes, name_count, edit at) is some(posting) { postings.push(posting) }
  postings
}

fn bytes_of(postings: [Posting]) -> List<u8> {
  var bytes = List<u8>()
  for posting in postings { put_posting(edit bytes, posting) }
  bytes
}

test "postings are read back as they were added" (rows: List<(u32, u8, u8)>) {
  postings = rows.map(row => Posting { name: row.0, position: row.1, key_size: row.2 })
  expect read_postings(bytes_of(postings), 1 << 32) == postings
}

test "a posting is read back on either side of what fits in four bytes" {
  name = each((1 << 21) - 1, 1 << 21)
  posting = Posting { name, position: each(15, 16), key_size: each(0, 63, 64) }
  expect read_postings(bytes_of([posting, posting]), name + 1) == [posting, posting]
}

test "a list that's cut off or runs past the last name is refused" {
  bytes = bytes_of([Posting { name: each(5, 1 << 21), position: 0, key_size: 1 }])
  expect read_postings(bytes, name_count: 5) fails Unusable.damaged
  expect read_postings(bytes[..each(1..bytes.size)], 1 << 22) fails Unusable.damaged
}
