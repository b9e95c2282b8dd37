// Chooses the old segments whose listings a refresh moves into a new one. Without that, each
// refresh would leave another segment for searches to read, and names that have gone would pile up.
import ./building { Weights }
import ./owners { Holding }
import ./segments { Segment }

// The weights of a segment's listings that have owners, and of those that don't.
pub data Load { live: Int, gone: Int, word_count: Int = 0, needs_refolding: Bool = false }

pub fn Load.of(segment: Segment, holdings: [Holding]) -> Load {
  claim result.needs_refolding == segment.needs_refolding()

  var load = Load {
    live: 0,
    gone: 0,
    word_count: segment.dictionary.postings.count(),
    needs_refolding: segment.needs_refolding(),
  }

  for holding in holdings {
    weight = 1 + holding.name_count
    if holding.owner is none { load.gone += weight } else { load.live += weight }
  }

  load
}

fn Load.is_light(self, weights: Weights) -> Bool {
  @live <= weights.most / 8 and @word_count <= weights.most_words / 2
}

// Says for each segment whether to merge it. `new_weight` is what the new segment has already. With
// `purges`, no segment is kept that has anything gone.
pub fn choose_merged(loads: [Load], new_weight: Int, weights: Weights, purges: Bool) -> List<Bool> {
  claim result.size == loads.size
  claim every at, load in loads {
    if load.needs_refolding { result[at] }
  }

  var is_merged =
    loads.map(load => load.needs_refolding or load.gone > if purges { 0 } else { load.live / 2 })

  // A light segment is merged once all that's lighter weighs as much as it does. So the segment
  // that a listing is in doubles each time that it's moved, and there are few light ones.
  var lighter = new_weight, heaviest_merged = 0
  for load in loads.filter(load => load.is_light(weights)).sorted_by(load => load.live) {
    if load.live <= lighter { heaviest_merged = load.live }
    lighter += load.live
  }

  for at, load in loads {
    if load.is_light(weights) and load.live <= heaviest_merged { is_merged[at] = true }
  }

  is_merged
}
