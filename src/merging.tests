fn merged(loads: [(Int, Int)], new_weight: Int, purges: Bool) -> List<Bool> {
  choose_merged(loads.map(((live, gone)) => Load { live, gone }), new_weight, Weights {}, purges)
}

test merged {
  [(500_000, 0), (500_000, 0)], 0, false       => [false, false]
  [(500_000, 250_001), (500_000, 9)], 0, false => [true, false]
  [(500_000, 1), (500_000, 0)], 0, true        => [true, false]
  [(500_000, 9), (45, 0), (20, 0)], 10, false  => [false, false, false]
  [(500_000, 9), (45, 0), (20, 0)], 20, false  => [false, false, true]
  [(500_000, 9), (45, 0), (20, 0)], 25, false  => [false, true, true]
  [(0, 5)], 0, false                           => [true]
}

test "however many refreshes add a little, few segments are light" (added: List<u8>) {
  weights = Weights { most: 1 << 16 }
  var loads = List<Load>()
  for weight in added {
    is_merged = choose_merged(loads, weight, weights, purges: false)
    var live = Int(weight), kept = List<Load>()
    for at, load in loads {
      if is_merged[at] { live += load.live } else { kept.push(load) }
    }

    loads = kept + [Load { live, gone: 0 }]
    light = loads.filter(load => load.live <= weights.most / 8)
    expect light.size <= 1 + light.sum(load => load.live).bit_width()
  }
}

test "segments that are full of words aren't merged again and again" {
  full = Load { live: 30_000, gone: 0, word_count: Weights {}.most_words }
  expect choose_merged([full, full], 30_000, Weights {}, purges: false) == [false, false]
}
