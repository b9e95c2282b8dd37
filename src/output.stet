// Collects the bytes that a refresh adds to the index, from any core.

// `end` is the offset in the file that the next bytes will have.
pub type Outbox { end: Size, held: List<List<u8>> = [] }
pub locked port Output = Outbox { add, take_held }

pub fn Outbox.new(start: Size) -> Outbox { Outbox { end: start } }

// Returns the offset that they're given.
fn Outbox.add(edit self, bytes: [u8]) -> Size {
  at = @end
  @end += bytes.size
  @held.push(copy bytes)
  at
}

// Returns what each call has added, in the order of the offsets.
fn Outbox.take_held(edit self) -> List<List<u8>> { @held.take() }
