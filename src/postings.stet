// The places where one word appears.
//
// Most postings take four bytes. From the lowest bit up, they have a 0, the key's size in 6 bits,
// the position in 4, and the name's number in 21. One that doesn't fit has a byte of 1, and then
// those three numbers as varints.
import ./fields { put_size, read_size, size_at, size_end }
import ./unusable { Unusable }

// `position` counts the words before this one in the name. The size of the name's key is here so
// that a match can be ranked without reading the name.
pub data Posting { name: Size, position: Size, key_size: Size }

pub inline fn put_posting(edit bytes: List<u8>, posting: Posting) {
  Posting { name, position, key_size } = posting
  if (key_size < 1 << 6) & (position < 1 << 4) & (name < 1 << 21) {
    bytes.put_le32(u32((key_size << 1) | (position << 7) | (name << 11)))
  } else {
    bytes.push(1)
    for number in [key_size, position, name] { put_size(edit bytes, number) }
  }
}

// Returns the posting at `at`, if there's one left, and moves past it. Fails if it's cut off, or if
// its name isn't below `name_count`.
pub inline fn next_posting(bytes: [u8], name_count: Size, edit at: Size) -> Posting? {
  claim if succeeds {
    match result {
      some(posting) => posting.name < name_count
        and places_in(bytes, old at) == [(posting.name, posting.position)] + places_in(bytes, at)
      none => places_in(bytes, old at).is_empty()
    }
  }

  if at + 4 > bytes.size {
    if at != bytes.size { fail Unusable.damaged }
    return none
  }

  packed = bytes.load_le32(at)
  (posting, end) = if packed & 1 == 0 { (unpack(packed), at + 4) } else { read_large(bytes, at) }
  if posting.name >= name_count { fail Unusable.damaged }
  at = end
  posting
}

fn unpack(packed: u32) -> Posting {
  Posting { name: packed >> 11, position: (packed >> 7) & 15, key_size: (packed >> 1) & 63 }
}

// Returns the posting whose byte of 1 is at `start`, and where it ends.
fn read_large(bytes: [u8], start: Size) -> (Posting, Int) {
  var at = start + 1
  key_size = read_size(bytes, edit at)
  position = read_size(bytes, edit at)
  name = read_size(bytes, edit at)
  (Posting { name, position, key_size }, at)
}

// The name and the position of each posting, from the one at `at`.
pub spec fn places_in(bytes: [u8], at: Int) -> List<(Int, Int)> {
  opaque

  decreases bytes.size - at
  claim every place in result { 0 <= place.1 <= 1 << 56 }

  if at < 0 or at + 4 > bytes.size { return [] }
  packed = little_endian(bytes[at..at + 4])
  if packed % 2 == 0 {
    return [(packed / 2048, packed / 128 % 16)] + places_in(bytes, at + 4)
  }

  position_at = size_end(bytes, at + 1)
  name_at = size_end(bytes, position_at)
  [(size_at(bytes, name_at), size_at(bytes, position_at))]
    + places_in(bytes, size_end(bytes, name_at))
}
