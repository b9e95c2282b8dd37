import random
import system { FakeDisk }
import ./dictionary { DictionaryWriter }
import ./matching { fit_of }
import ./output { Outbox, Output }
import ./saved_output { saved_output }
import ./shortlists { Candidate, score_of }

with Fs, Disk, FileInfo, FileControl = FakeDisk.new(), Output = Outbox(0)

// Checks each fragment against a look at every key. The first `gone_count` names have gone.
fn check_matches(keys: [List<u8>], fragments: [List<u8>], gone_count: Size = 0) {
  var writer = DictionaryWriter()
  for name, key in keys { writer.add(name, key) }
  dictionary = writer.finish()
  file = saved_output()
  var reader = Reader(file), gone = NumberSet(keys.size)
  gone.add_range(0, gone_count)

  for fragment in fragments {
    var expected = List<Candidate<Size>>()
    for name in gone_count..keys.size {
      fit = fit_of(keys[name], fragment) else continue
      expected.push(Candidate { score: score_of(fit, keys[name].size), item: name })
    }

    planned = plan(dictionary, edit reader, fragment)
    for limit in [1, 3, Int.max_value()] {
      matches = planned.map(it => it.run(dictionary.postings, edit reader, gone, limit))
        else Matches {}
      bar = expected.map(candidate => candidate.score).sorted().get(limit - 1) else Int.max_value()
      expect matches.total == expected.size
      expect matches.best.sorted_by(candidate => candidate.item)
        == expected.filter(candidate => candidate.score <= bar)
    }
  }
}

fn random_text(edit rng: random.Rng, max_size: Int) -> List<u8> {
  List.filled_by(rng.below(max_size + 1), _ => "aab1 .-".bytes[rng.below(7)])
}

test "postings give the fits that whole keys do" (seed: u32, gone_count: u8) {
  var rng = random.new(seed)
  keys = List.filled_by(300, _ => random_text(edit rng, 9))
  fragments = List.filled_by(10, _ => random_text(edit rng, 5)) + keys[295..]
  check_matches(keys, fragments, gone_count % 20)
}

test "a long name with many words is matched" {
  long = concat(["a.".repeat(100), "end"])
  check_matches([long, long[2..], "end".bytes], [long, long[1..], long[150..], "a.a.".bytes, []])
}
