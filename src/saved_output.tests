// Lets a test read back what it has added to Output.
import io
import ./index_files { IndexFile }
import ./output { Output }

// The Outbox has to have started at 0.
pub fn saved_output() -> IndexFile {
  io.save("output", Output.take_held().flatten())
  IndexFile.without_header(io.open("output"))
}
