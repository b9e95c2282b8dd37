// Collects the bytes that a refresh adds to the index, from any core. They're written to a new file
// as they come if there is one, and are otherwise held until the refresh knows where they go.
import file_changes { Writer }

// `end` is the offset in the file that the next bytes will have.
pub type Outbox { end: Size, held: List<List<u8>> = [], writer: Writer? = none }
pub locked port Output = Outbox { add, take_held, take_writer }

pub fn Outbox.new(start: Size) -> Outbox { Outbox { end: start } }

pub fn Outbox.writing_to(take writer: Writer) -> Outbox {
  Outbox { end: writer.position(), writer }
}

// Returns the offset that they're given.
fn Outbox.add(edit self, bytes: [u8]) -> Size {
  at = @end
  @end += bytes.size
  if edit @writer is some(writer) {
    // Once a Writer has failed, so does every later call, and the save then reports it.
    writer.add(bytes) catch _ {}
  } else {
    @held.push(copy bytes)
  }

  at
}

// Returns what each call has added, in the order of the offsets.
fn Outbox.take_held(edit self) -> List<List<u8>> { @held.take() }

fn Outbox.take_writer(edit self) -> Writer? { @writer.take() }
