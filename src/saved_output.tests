// Lets a test read back what it has added to Output.
import io
import ./output { Output }

// The Outbox has to have started at 0.
pub fn saved_output() -> io.File {
  io.save("output", Output.take_held().flatten())
  io.open("output")
}
