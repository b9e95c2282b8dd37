// How well a name's own text fits the fragments of a search.
import ./matching { Fit }

// It counts the fragments that aren't in the name, and then those with each fit, from the worst.
// Less is better. Of two names with as many fragments, the one with fewer of the worst fit where
// they differ is the one that wins when their fits are compared from the worst up.
pub data Standing {
  absent: u32,
  inside_word: u32 = 0,
  start_of_word: u32 = 0,
  start_of_name: u32 = 0,
  all_but_extension: u32 = 0,
  key_size: u32 = 0,
}

pub Standing is Ordered

// Notes that one more of the fragments is in the name.
pub inline fn Standing.add(edit self, fit: Fit, key_size: Size) {
  @absent -= 1
  @key_size = u32(key_size)
  match fit {
    :inside_word => @inside_word += 1
    :start_of_word => @start_of_word += 1
    :start_of_name => @start_of_name += 1
    :all_but_extension => @all_but_extension += 1
    :whole_name => {}
  }
}

test "more fragments come first, then the better fits from the worst up, and then the shorter key" (
  pairs: List<(Fit?, Fit?)>,
  sizes: [u8; 2],
) {
  both = [pairs.filter_map(pair => pair.0), pairs.filter_map(pair => pair.1)]
  if both.any(fits => fits.is_empty()) { return }

  var standings = List.filled(2, Standing { absent: u32(pairs.size) })
  for side, fits in both {
    for fit in fits { standings[side].add(fit, sizes[side]) }
  }

  plain = List.filled_by(2, side => {
    (-both[side].size, both[side].map(fit => Int(fit)).sorted().reversed(), sizes[side])
  })

  expect (standings[0] < standings[1]) == (plain[0] < plain[1])
}
