// The last scan's listings. They're looked up by stamp and never by path, so a listing is found
// again wherever its folder has moved.
import ./reuse { Basis, Stamp }

// Its subfolders start where those of the listing before it end.
pub data Listing { basis: Basis, name_count: Size, subfolders_end: Size }

// `slots` is a hash table of listings' numbers plus 1, with 0 for an empty slot. A Map would take
// several times the memory, since it would keep every stamp again.
pub type Previous {
  pub readonly listings: List<Listing> = [],
  subfolders: List<u8> = [],
  slots: List<u32>,
  ambiguous: Set<Size> = Set(),
}

// `count` is the most listings that will be added.
pub fn Previous.new(count: Size) -> Previous {
  var previous = Previous { slots: List.filled(2 * count + 1, 0) }
  previous.listings.reserve_exact(count)
  previous
}

// `subfolders` is packed as in Names. The listing isn't found until it has been offered.
pub fn Previous.add(edit self, basis: Basis, name_count: Size, subfolders: [u8]) {
  require 2 * @listings.size + 1 < @slots.size

  @subfolders.extend(subfolders)
  @listings.push(Listing { basis, name_count, subfolders_end: @subfolders.size })
}

// A stamp that's offered with two different listings identifies neither.
pub fn Previous.offer<E>(edit self, number: Size, have_same_names: fn(Size, Size) -> Bool fails E) {
  slot = @slot_of(@listings[number].basis.stamp)
  if @listing_in(slot) is some(twin) {
    if not @ambiguous.has(twin) and not have_same_names(twin, number) { @ambiguous.add(twin) }
  } else {
    @slots[slot] = u32(number + 1)
  }
}

pub fn Previous.find(self, stamp: Stamp) -> Size? {
  number = try @listing_in(@slot_of(stamp))
  if @ambiguous.has(number) { none } else { number }
}

pub fn Previous.subfolders_of(self, number: Size) -> [u8] {
  start = if number == 0 { 0 } else { @listings[number - 1].subfolders_end }
  @subfolders[start..@listings[number].subfolders_end]
}

fn Previous.listing_in(self, slot: Size) -> Size? { Size.of(Int(@slots[slot]) - 1) }

// Returns the slot that has this stamp, or else the empty one where it would go.
fn Previous.slot_of(self, stamp: Stamp) -> Size {
  var hash: u64 = 0
  for field in [stamp.device, stamp.changed.seconds, stamp.changed.subsecond_nanos, stamp.inode] {
    hash = (hash.rotate_left(29) ^ u64.wrap(field)) *% 0x9e37_79b9_7f4a_7c15
  }

  var slot = Size(hash.mul_high(u64(@slots.size)))
  while @listing_in(slot) is some(number) and @listings[number].basis.stamp != stamp {
    slot = if slot + 1 == @slots.size { 0 } else { slot + 1 }
  }

  slot
}
