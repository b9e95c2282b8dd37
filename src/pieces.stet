// The three-byte pieces of names, and the pages on which each one appears.
import leb128
import ./fields { size_at, size_end }

pub type Piece = u32

pub fn pieces_of(key: [u8]) -> List<Piece> {
  claim result.size == max(key.size - 2, 0)
  claim every at in 0..result.size { result[at] == piece_at(key, at) }

  List.filled_by(max(key.size - 2, 0), at => piece_at(key, at))
}

fn piece_at(key: [u8], at: Int) -> Piece { piece_of(key[at], key[at + 1], key[at + 2]) }

pub fn piece_of(first: u8, second: u8, third: u8) -> Piece {
  claim result >> 8 == Int(first) * 256 + second

  (u32(first) << 16) | (u32(second) << 8) | u32(third)
}

// Rising page numbers. Each is kept as the count of pages since the one before, as a varint.
pub type PageList { pub readonly gaps: List<u8> = [], next: Size = 0 }

pub fn PageList.new() -> PageList { PageList {} }

// Does nothing if this page was the last to be added.
pub fn PageList.add(edit self, page: Size) {
  require page >= @next - 1

  if page < @next { return }
  leb128.put(edit @gaps, u64(page - @next))
  @next = page + 1
}

// Returns none unless these are the gaps of a list whose pages are all below `page_count`.
pub fn read_pages(gaps: [u8], page_count: Size) -> List<Size>? {
  claim if result is some(pages) { is_rising(pages) }
  claim if result is some(pages) {
    every page: Size { pages.has(page) == has_page(gaps, page) }
  }

  var pages = List<Size>(), at = 0, next = 0
  while at < gaps.size {
    invariant every page: Size {
      has_page(gaps, page) == (pages.has(page) or has_page_from(gaps, at, next, page))
    }

    gap = try Size.of(try leb128.read(gaps, edit at))
    if gap >= page_count - next { return none }
    pages.push(next + gap)
    next += gap + 1
  }

  pages
}

pub spec fn has_page(gaps: [u8], page: Int) -> Bool { has_page_from(gaps, 0, 0, page) }

spec fn has_page_from(gaps: [u8], at: Int, next: Int, page: Int) -> Bool {
  decreases gaps.size - at

  if at >= gaps.size { return false }
  listed = next + size_at(gaps, at)
  listed == page or has_page_from(gaps, size_end(gaps, at), listed + 1, page)
}

pub spec fn is_rising(pages: [Size]) -> Bool {
  every i in 0..pages.size {
    every j in i + 1..pages.size { pages[i] < pages[j] }
  }
}

pub fn common_pages(first: [Size], second: [Size]) -> List<Size> {
  proved require is_rising(first), is_rising(second)
  claim is_rising(result)
  claim every page: Size { result.has(page) == (first.has(page) and second.has(page)) }

  var common = List<Size>(), at = 0
  for done, page in first {
    invariant done == first.size or every j in 0..at { second[j] < first[done] }

    while at < second.size and second[at] < page { at += 1 }
    if at < second.size and second[at] == page { common.push(page) }
  }

  common
}
