expect pieces_of("ab") == []
expect pieces_of("abcd") == [0x616263, 0x626364]
expect common_pages([1, 3, 5, 9], [0, 3, 4, 9, 12]) == [3, 9]

test "a list of pages is read back with each page once" (added: List<u32>) {
  var pages = added.sorted().map(page => Size(page)), list = PageList {}
  for page in pages { list.add(page) }
  pages.dedup()
  expect read_pages(list.gaps, 1 << 32) == pages
}

test "a list that's cut off or runs past the last page is refused" {
  expect read_pages([0, 1], page_count: 3) == [0, 2]
  expect read_pages([0, 2], page_count: 3) is none
  expect read_pages([0x80], page_count: 3) is none
}
