// Keeps the matches that may be among the best, before it's known how their ties will be broken.
import ./matching { Fit }

// How well a name fits one fragment. Less is better: the fit counts first, and then the size of the
// name's key. It's a Standing in one Int, for speed, since a search may score every name.
pub type Score = Int

// A Size can be 2^56, so it takes this many bits. The fit is in those above.
const key_size_bits = 57

pub inline fn score_of(fit: Fit, key_size: Size) -> Score { (Int(fit) << key_size_bits) | key_size }

pub inline fn fit_in(score: Score) -> Fit { Fit.all[score >> key_size_bits] }

pub inline fn key_size_in(score: Score) -> Size { score & ((1 << key_size_bits) - 1) }

pub data Candidate<T> { score: Score, item: T }

// Nothing that scores more than `bar` can be among the best `limit`.
pub type Shortlist<T> {
  pub readonly limit: Int,
  pub readonly bar: Score = Int.max_value(),
  pub readonly kept: List<Candidate<T>> = [],
  size_when_cut: Size = 0,
} where limit > 0

pub fn Shortlist.new<T>(limit: Int) -> Shortlist<T> {
  require limit > 0

  Shortlist { limit }
}

pub fn Shortlist.add<T>(edit self, score: Score, take item: T) {
  if score > @bar { return }

  @kept.push(Candidate { score, item })
  if @kept.size / 2 > @size_when_cut + 32 { @cut() }
}

fn Shortlist.cut<T>(edit self) {
  if @kept.size > @limit {
    var scores = @kept.map(candidate => candidate.score)
    scores.sort_by_int(score => score)
    bar = scores[@limit - 1]
    @kept.retain(candidate => candidate.score <= bar)
    @bar = bar
  }

  @size_when_cut = @kept.size
}

// Returns the best `limit`, and all that tie with the last of them, in the order they were added.
pub fn Shortlist.finish<T>(take self) -> List<Candidate<T>> {
  @cut()
  take @kept
}

test "it keeps exactly those that fewer than the limit beat" (few: List<u8>, limit: u8) {
  scores = few.repeat(3).map(score => Int(score) / 4)
  var shortlist = Shortlist<Int>(Int(limit) + 1)
  for at, score in scores { shortlist.add(score, at) }
  expected = List
    .filled_by(scores.size, at => at)
    .filter(at => scores.count(other => other < scores[at]) <= limit)
  expect shortlist.finish().map(candidate => candidate.item) == expected
}
