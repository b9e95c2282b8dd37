// The places where one word appears, in the order of the names.
//
// Most postings take three bytes. From the lowest bit up, they have a 0, the key's size in 6 bits,
// the position in 4, and the count of names since the last posting in 13. One that doesn't fit has
// a byte of 1, and then those three numbers as varints.
import ./fields { put_size, read_size }
import ./unusable { Unusable }

// `position` counts the words before this one in the name. The size of the name's key is here so
// that a match can be ranked without reading the name.
pub data Posting { name: Size, position: Size, key_size: Size }

pub type PostingList { pub readonly bytes: List<u8> = [], last_name: Size = 0 }

pub fn PostingList.new() -> PostingList { PostingList {} }

pub inline fn PostingList.add(edit self, posting: Posting) {
  require posting.name >= @last_name

  Posting { name, position, key_size } = posting
  gap = name - @last_name
  @last_name = name
  if (key_size < 1 << 6) & (position < 1 << 4) & (gap < 1 << 13) {
    packed = (key_size << 1) | (position << 7) | (gap << 11)
    @bytes.extend([u8.wrap(packed), u8.wrap(packed >> 8), u8.wrap(packed >> 16)])
  } else {
    @bytes.push(1)
    for number in [key_size, position, gap] { put_size(edit @bytes, number) }
  }
}

// Fails unless these are the bytes of a list whose names are all below `name_count`.
pub inline fn each_posting(bytes: [u8], name_count: Size, handle: fn(Posting)) {
  var at = 0, name = 0
  while at + 3 <= bytes.size {
    packed = Int(bytes.load_le16(at)) | (Int(bytes[at + 2]) << 16)
    var key_size: Size = (packed >> 1) & 63, position: Size = (packed >> 7) & 15
    if packed & 1 == 0 {
      name += packed >> 11
      at += 3
    } else {
      at += 1
      key_size = read_size(bytes, edit at)
      position = read_size(bytes, edit at)
      name += read_size(bytes, edit at)
    }

    if name >= name_count { fail Unusable.damaged }
    handle(Posting { name, position, key_size })
  }

  if at != bytes.size { fail Unusable.damaged }
}
