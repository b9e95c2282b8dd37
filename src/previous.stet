// The last scan's listings. They're looked up by stamp and never by path, so a listing is found
// again wherever its folder has moved.
import ./names { Names }
import ./reuse { Basis, Stamp }

// Its names, and the bytes of its subfolders, start where those of the listing before it end.
pub data Listing { basis: Basis, names_end: Size, subfolders_end: Size }

// `slots` is a hash table of listings' numbers plus 1, with 0 for an empty slot. A Map would take
// several times the memory, since it would keep every stamp again.
pub type Previous {
  pub readonly listings: List<Listing> = [],
  subfolders: List<u8> = [],
  slots: List<u32>,
  ambiguous: Set<Size> = Set(),
}
  claim (@listings.last()?.subfolders_end else 0) == @subfolders.size
  claim every listing in @listings { listing.subfolders_end <= @subfolders.size }

// `count` is the most listings that will be added.
pub fn Previous.new(count: Size) -> Previous {
  var previous = Previous { slots: List.filled(2 * count + 1, 0) }
  previous.listings.reserve_exact(count)
  previous
}

// `subfolders` is packed as in Names. The listing isn't found until it has been offered.
pub fn Previous.add(edit self, basis: Basis, name_count: Size, subfolders: [u8]) {
  require 2 * @listings.size + 1 < @slots.size
  claim @listings.size == old @listings.size + 1 and (old @listings).is_prefix_of(@listings)
  claim @listings[old @listings.size].basis == basis
  claim @names_start(@listings.size) == @names_start(old @listings.size) + name_count
  claim every number in 0..@listings.size {
    @subfolders_at(number)
      == if number < old @listings.size { (old self).subfolders_at(number) } else { subfolders }
  }

  names_end = @names_before(@listings.size) + name_count
  @subfolders.extend(subfolders)
  @listings.push(Listing { basis, names_end, subfolders_end: @subfolders.size })
}

pub spec fn Previous.names_start(self, number: Int) -> Int {
  @listings.get(number - 1)?.names_end else 0
}

// Counts the names in the listings before this one.
pub fn Previous.names_before(self, number: Size) -> Size {
  if number == 0 { 0 } else { @listings[number - 1].names_end }
}

pub fn Previous.name_count_of(self, number: Size) -> Size {
  @listings[number].names_end - @names_before(number)
}

// Lets the listings that haven't gone be found. A stamp that has been seen with two different
// listings identifies neither.
pub fn Previous.offer_all<E>(
  edit self,
  is_gone: [Bool],
  names_of: fn(Previous, Size) -> Names fails E,
) {
  require is_gone.size == @listings.size

  for number in 0..is_gone.size {
    if is_gone[number] { continue }

    slot = @slot_of(@listings[number].basis.stamp)
    if @listing_in(slot) is some(twin) {
      if @ambiguous.has(twin) { continue }
      if names_of(self, twin) != names_of(self, number) { @ambiguous.add(twin) }
    } else {
      @slots[slot] = u32(number + 1)
    }
  }
}

pub fn Previous.find(self, stamp: Stamp) -> Size? {
  number = try @listing_in(@slot_of(stamp))
  if @ambiguous.has(number) { none } else { number }
}

pub spec fn Previous.subfolders_at(self, number: Int) -> [u8] {
  opaque

  start = @listings.get(number - 1)?.subfolders_end else 0
  end = @listings.get(number)?.subfolders_end else 0
  if start <= end <= @subfolders.size { @subfolders[start..end] } else { [] }
}

pub fn Previous.subfolders_of(self, number: Size) -> [u8] {
  claim result == @subfolders_at(number)

  start = if number == 0 { 0 } else { @listings[number - 1].subfolders_end }
  @subfolders[start..@listings[number].subfolders_end]
}

fn Previous.listing_in(self, slot: Size) -> Size? { Size.of(Int(@slots[slot]) - 1) }

// Returns the slot that has this stamp, or else the empty one where it would go.
fn Previous.slot_of(self, stamp: Stamp) -> Size {
  var hash: u64 = 0
  for field in [stamp.device, stamp.changed.seconds, stamp.changed.subsecond_nanos, stamp.inode] {
    hash = (hash.rotate_left(29) ^ u64.wrap(field)) *% 0x9e37_79b9_7f4a_7c15
  }

  var slot = Size(hash.mul_high(u64(@slots.size)))
  while @listing_in(slot) is some(number) and @listings[number].basis.stamp != stamp {
    slot = if slot + 1 == @slots.size { 0 } else { slot + 1 }
  }

  slot
}
