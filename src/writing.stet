// Writes a whole new index file, which is its beginning, the chunks and its finish.
import bytes
import file_changes { Writer }
import ./headers { Header, header_at, header_size, signature }
import ./index { Index, Root, output_start }
import ./tables { Reader }

pub fn begin(edit out: Writer) {
  out.add(signature)
  out.add([0; 2 * header_size])
}

// Each of the root's chunks is in `last`, or else is among `held`, which follow one another from
// `output_start(last)`. Returns the root with the places that they have in the new file.
pub fn copy_chunks(edit out: Writer, take root: Root, last: read Index?, held: [List<u8>]) -> Root {
  var held_by_offset = Map<Int, [u8]>(), end = output_start(last)
  for chunk in held {
    held_by_offset[end] = chunk
    end += chunk.size
  }

  var reader = last.map(index => Reader(index.file))
  root.edit_chunks((edit chunk) => {
    at = out.position()
    if held_by_offset.get(chunk.at) is some(new) {
      out.add(new)
    } else {
      edit old_reader = reader else panic("a chunk that isn't new is in the last index")
      out.add(old_reader.chunk(chunk))
    }

    chunk.at = at
  })

  root
}

// Adds the root, fills in the headers and syncs the file.
pub fn finish(edit out: Writer, root: Root) {
  (at, encoded) = (out.position(), bytes.encode(root))
  out.add(encoded)
  out.rewrite(header_at, Header.of(at, encoded).encode().repeat(2))
  out.sync()
}
