// A table is a list of numbered records in a file, each of which can be read and checked without
// the others. It's written a chunk at a time, so its chunks may be anywhere in the file. A chunk
// has:
// - each record, followed by its CRC-32C
// - the offset in the chunk at which each record starts, and the one at which the last ends
import crc
import io
import ./output { Output }
import ./unusable { Unusable }

const usual_chunk_size = 512 * 1024

// It's quicker to read up to `max_gap` bytes that aren't wanted than to make another system call.
// A read of up to `max_read` bytes stays in the processor's cache.
const max_gap = 4096
const max_read = 64 * 1024

// `checksum` covers the whole chunk, so that a refresh can check it in one go.
pub data Chunk { at: Size, size: Size, count: Size, checksum: u32 }
pub data Table { chunks: List<Chunk> = [] }

pub fn Table.count(self) -> Int { @chunks.sum(chunk => chunk.count) }

// It covers the record's number too, so a wrong offset can't pass off one record as another.
fn checksum(number: Int, record: [u8]) -> u32 { crc.crc32c(u32.wrap(number), record) }

pub type TableWriter {
  chunk_size: Size,
  table: Table = Table {},
  pub readonly count: Size = 0,
  chunk: List<u8> = [],
  starts: List<Size> = [],
}

pub fn TableWriter.new(chunk_size: Size = usual_chunk_size) -> TableWriter {
  TableWriter { chunk_size }
}

pub fn TableWriter.add(edit self, record: [u8]) {
  if not @starts.is_empty() and @chunk.size + record.size > @chunk_size { @flush() }

  @starts.push(@chunk.size)
  @chunk.extend(record)
  @chunk.put_le32(checksum(@count, record))
  @count += 1
}

fn TableWriter.flush(edit self) {
  count = @starts.size
  @starts.push(@chunk.size)
  @chunk.put_le64s(@starts, start => u64(start))
  at = Output.add(@chunk)
  @table.chunks.push(Chunk { at, size: @chunk.size, count, checksum: crc.crc32c(0, @chunk) })
  @chunk.clear()
  @starts.clear()
}

pub fn TableWriter.finish(take self) -> Table {
  if not @starts.is_empty() { @flush() }
  take @table
}

// Its methods fail with Unusable if what they read is damaged. The chunks that they're given have
// to lie within the file, since memory is allocated by their sizes.
pub type Reader { file: read io.File, offsets: List<u8> = [], buffer: List<u8> = [] }

pub fn Reader.new(file: read io.File) -> Reader { Reader { file } }

pub fn Reader.record(edit self, table: Table, number: Size) -> List<u8> {
  var found = List<u8>()
  @each(table, [number], (_, record) => found.extend(record))
  found
}

pub fn Reader.each_of_all<E>(edit self, table: Table, handle: fn(Size, [u8]) fails E) {
  @each(table, List.filled_by(table.count(), number => Size(number)), handle)
}

// Passes on the records with these numbers, which have to be in order. Records that are near each
// other are read together.
pub fn Reader.each<E>(edit self, table: Table, numbers: [Size], handle: fn(Size, [u8]) fails E) {
  var rest = numbers, first = 0
  for chunk in table.chunks {
    while rest.first() is some(next) and next < first + chunk.count {
      var count = 1
      while count < rest.size
          and rest[count] < first + chunk.count
          and rest[count] - rest[count - 1] <= max_gap / 8
          and rest[count] - next < max_read / 8 {
        count += 1
      }

      @each_nearby(chunk, first, rest[..count], handle)
      rest = rest[count..]
    }

    first += chunk.count
  }

  if not rest.is_empty() { fail Unusable.damaged }
}

// `first` is the number of the chunk's first record.
fn Reader.each_nearby<E>(
  edit self,
  chunk: Chunk,
  first: Int,
  numbers: [Size],
  handle: fn(Size, [u8]) fails E,
) {
  (low, high) = (numbers[0], numbers[numbers.size - 1])
  records_size = Size.of(chunk.size - 8 * (chunk.count + 1)) else fail Unusable.damaged
  read_into(@file, chunk.at + records_size + 8 * (low - first), 8 * (high - low + 2), edit @offsets)

  var done = 0
  while done < numbers.size {
    var (start, end) = bounds_of(@offsets, numbers[done] - low, records_size), until = done + 1
    while until < numbers.size {
      (next_start, next_end) = bounds_of(@offsets, numbers[until] - low, records_size)
      if not (end <= next_start <= end + max_gap) or next_end - start > max_read { break }
      (end, until) = (next_end, until + 1)
    }

    read_into(@file, chunk.at + start, end - start, edit @buffer)
    for number in numbers[done..until] {
      (from, to) = bounds_of(@offsets, number - low, records_size)
      record = @buffer[from - start..to - start - 4]
      if @buffer.load_le32(to - start - 4) != checksum(number, record) { fail Unusable.damaged }
      handle(number, record)
    }

    done = until
  }
}

// Returns where a record starts, and where its checksum ends.
fn bounds_of(offsets: [u8], position: Int, records_size: Size) -> (Size, Size) {
  (start, end) = (offsets.load_le64(8 * position), offsets.load_le64(8 * position + 8))
  if end > u64(records_size) or start > end or end - start < 4 { fail Unusable.damaged }

  (Size(start), Size(end))
}

// Returns a chunk's bytes, once they've been checked.
pub fn Reader.chunk(edit self, chunk: Chunk) -> edit [u8] fails Unusable | io.Error {
  read_into(@file, chunk.at, chunk.size, edit @buffer)
  if crc.crc32c(0, @buffer[..chunk.size]) != chunk.checksum { fail Unusable.damaged }

  @buffer[..chunk.size]
}

// Fills the first `size` bytes of the buffer, which never shrinks.
fn read_into(file: io.File, at: Int, size: Int, edit buffer: List<u8>) {
  buffer.grow_to(size, 0)
  match Disk.read_at(file.handle, at, edit buffer[..size]) {
    :ok(count) => if count < size { fail Unusable.damaged }
    :failed(reason) => fail file.error(reason)
  }
}
