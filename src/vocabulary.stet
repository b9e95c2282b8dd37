// Collects the postings of each distinct word. It's a hash table that looks words up in batches, so
// that the processor can wait for many misses of its cache at once.
import ./postings { Posting, put_posting }
import ./words { Word }

const batch_size = 128
const max_short = 14
const long_mark = 0xff

// A word in 16 bytes, which are its text, its size and its role. For a longer text they're its
// number in `long_texts`, `long_mark` and its role.
data Spelling { low: u64, high: u64 }

data Entry { spelling: Spelling, postings: List<u8> }
data Pending { spelling: Spelling, hash: u64, posting: Posting, entry: Size = 0 }

// Each slot has an entry's number plus 1, or 0. The seeds stop anyone from choosing names that
// collide, and don't affect what's saved.
pub type Vocabulary {
  seeds: (u64, u64),
  slots: List<u32> = List.filled(1024, 0),
  entries: List<Entry> = [],
  long_texts: Map<List<u8>, Size> = Map(),
  pending: List<Pending> = [],
}

pub fn Vocabulary.new() -> Vocabulary {
  seeds = Random.bytes(16)
  Vocabulary { seeds: (seeds.load_le64(0), seeds.load_le64(8)) }
}

pub inline fn Vocabulary.add(edit self, word: Word, posting: Posting) {
  size = word.text.size
  spelling = if size <= max_short {
    high = word.text[min(size, 8)..].load_le64_padded() | (u64(size) << 48)
    Spelling { low: word.text.load_le64_padded(), high: high | (u64(word.role) << 56) }
  } else {
    number = @long_texts.get_or_insert(word.text, @long_texts.size)
    Spelling { low: u64(number), high: (u64(long_mark) << 48) | (u64(word.role) << 56) }
  }

  hash = @hash_of(spelling)
  @slots.prefetch(@first_slot(hash))
  @pending.push(Pending { spelling, hash, posting })
  if @pending.size == batch_size { @add_pending() }
}

// Counts the distinct words, apart from those that are waiting for their batch.
pub fn Vocabulary.size(self) -> Size { @entries.size }

inline fn Vocabulary.hash_of(self, spelling: Spelling) -> u64 {
  (low, high) = (spelling.low ^ @seeds.0, spelling.high ^ @seeds.1)
  (low.mul_high(high) ^ (low *% high)) *% 0x9e37_79b9_7f4a_7c15
}

inline fn Vocabulary.first_slot(self, hash: u64) -> Size { Size(hash.mul_high(u64(@slots.size))) }

fn Vocabulary.add_pending(edit self) {
  if 2 * (@entries.size + batch_size) > @slots.size { @grow() }

  for waiting in @pending {
    @entries.prefetch(Int(@slots[@first_slot(waiting.hash)]) - 1)
  }

  for at in 0..@pending.size {
    slot = @slot_of(@pending[at].spelling, @pending[at].hash)
    if @slots[slot] == 0 {
      @entries.push(Entry { spelling: @pending[at].spelling, postings: [] })
      @slots[slot] = u32(@entries.size)
    }

    entry = Int(@slots[slot]) - 1
    @pending[at].entry = entry
    @entries[entry].postings.prefetch(@entries[entry].postings.size - 1)
  }

  for waiting in @pending {
    put_posting(edit @entries[waiting.entry].postings, waiting.posting)
  }

  @pending.clear()
}

// Returns the slot that has this word, or else the empty one where it would go.
inline fn Vocabulary.slot_of(self, spelling: Spelling, hash: u64) -> Size {
  var slot = @first_slot(hash)
  while @slots[slot] != 0 and @entries[Int(@slots[slot]) - 1].spelling != spelling {
    slot = if slot + 1 == @slots.size { 0 } else { slot + 1 }
  }

  slot
}

fn Vocabulary.grow(edit self) {
  @slots = List.filled(2 * @slots.size, 0)
  for number in 0..@entries.size {
    spelling = @entries[number].spelling
    @slots[@slot_of(spelling, @hash_of(spelling))] = u32(number + 1)
  }
}

// Passes on each word with the bytes of its postings, in order of `sort_key`.
pub fn Vocabulary.each_sorted(take self, sort_key: fn([u8]) -> Int, handle: fn(Word, [u8])) {
  @add_pending()
  var long_texts = List<[u8]>(), text = List<u8>()
  for long_text, _ in @long_texts { long_texts.push(long_text) }

  var order = List.filled_by(@entries.size, number => {
    @entries[number].spelling.spell(long_texts, edit text)
    (sort_key(text), number)
  })

  order.sort_by_int(row => row.0)
  for at, (_, number) in order {
    if order.get(at + 16) is some((_, later)) { @entries.prefetch(later) }
    if order.get(at + 8) is some((_, sooner)) { @entries[sooner].postings.prefetch(0) }

    Entry { spelling, postings } = @entries[number]
    spelling.spell(long_texts, edit text)
    handle(Word { text, role: u8(spelling.high >> 56) }, postings)
  }
}

fn Spelling.spell(self, long_texts: [[u8]], edit text: List<u8>) {
  text.clear()
  size = u8.wrap(@high >> 48)
  if size == long_mark { return text.extend(long_texts[Int(@low)]) }

  text.put_le64(@low)
  text.put_le64(@high)
  text.truncate(size)
}
