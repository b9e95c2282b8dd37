// A table is a list of numbered records in a file, each of which can be read and checked without
// the others. It's written a chunk at a time, so its chunks may be anywhere in the file. A chunk
// has:
// - each record, followed by its CRC-32C
// - the offset in the chunk at which each record starts, and the one at which the last ends
import crc
import io
import ./index_files { IndexFile }
import ./output { Output }
import ./unusable { Unusable }

const usual_chunk_size = 512 * 1024

// It's quicker to read up to `max_gap` bytes that aren't wanted than to make another system call.
// A read of up to `max_read` bytes stays in the processor's cache.
const max_gap = 4096
const max_read = 64 * 1024

// `checksum` covers the whole chunk, so that a refresh can check it in one go.
pub data Chunk { at: Size, size: Size, count: Size, checksum: u32 }
pub data Table { chunks: List<Chunk> = [] }

pub fn Table.count(self) -> Int { @chunks.sum(chunk => chunk.count) }

// It covers the record's number too, so a wrong offset can't pass off one record as another.
fn checksum(number: Int, record: [u8]) -> u32 { crc.crc32c(u32.wrap(number), record) }

pub type TableWriter {
  chunk_size: Size,
  table: Table = Table {},
  pub readonly count: Size = 0,
  chunk: List<u8> = [],
  starts: List<Size> = [],
}

pub fn TableWriter.new(chunk_size: Size = usual_chunk_size) -> TableWriter {
  TableWriter { chunk_size }
}

pub fn TableWriter.add(edit self, record: [u8]) {
  if not @starts.is_empty() and @chunk.size + record.size > @chunk_size { @flush() }

  @starts.push(@chunk.size)
  @chunk.extend(record)
  @chunk.put_le32(checksum(@count, record))
  @count += 1
}

fn TableWriter.flush(edit self) {
  count = @starts.size
  @starts.push(@chunk.size)
  @chunk.put_le64s(@starts, start => u64(start))
  at = Output.add(@chunk)
  @table.chunks.push(Chunk { at, size: @chunk.size, count, checksum: crc.crc32c(0, @chunk) })
  @chunk.clear()
  @starts.clear()
}

pub fn TableWriter.finish(take self) -> Table {
  if not @starts.is_empty() { @flush() }
  take @table
}

// Its methods fail with Unusable if what they read is damaged. The chunks that they're given have
// to lie within the file, since memory is allocated by their sizes.
//
// A proof can't see the file, so `saved` stands for its tables. No code can read that field, and so
// a claim that begins `if reader.is_intact` holds for any tables that the reads have agreed with.
pub type Reader {
  file: read IndexFile,
  window: Window = Window {},
  pub readonly saved: ProofOnly<Saved> = proof_only(Saved { tables: [] }),
  pub readonly is_intact: ProofOnly<Bool> = proof_only(true),
}

pub spec data Saved { tables: List<(Table, List<List<u8>>)> }

pub spec fn Saved.records(self, table: Table) -> List<List<u8>> {
  opaque

  if @tables.find_where(pair => pair.0 == table) is some(at) { @tables[at].1 } else { [] }
}

pub spec fn Saved.has_all_of(self, table: Table) -> Bool {
  @records(table).size == table.chunks.sum(chunk => chunk.count)
}

pub fn Reader.new(file: read IndexFile) -> Reader { Reader { file } }

// Moves to the record `numbers[at]`. The numbers have to be in order, and to be loaded one after
// another from the first, since records that are near each other are read together.
pub fn Reader.load(edit self, table: Table, numbers: [Size], at: Size) {
  claim @follows(old self)
  claim if succeeds {
    @is_intact == (old @is_intact and @saved.records(table).get(numbers[at]) == @record())
  }

  if at == 0 { @window.rewind() }
  @window.load(@file, table, numbers, at)
  @is_intact = proof_only(@is_intact and @saved.records(table).get(numbers[at]) == @record())
}

// Returns the record that was last loaded.
pub fn Reader.record(self) -> [u8] { @window.buffer[@window.record_start..@window.record_end] }

pub spec fn Reader.follows(self, earlier: Reader) -> Bool {
  identical(@saved, earlier.saved) and (earlier.is_intact or not @is_intact)
}

pub fn Reader.each_of_all<E>(edit self, table: Table, handle: fn(Size, [u8]) fails E) {
  @each(table, List.filled_by(table.count(), number => Size(number)), handle)
}

// Passes on the records with these numbers, which have to be in order.
pub fn Reader.each<E>(edit self, table: Table, numbers: [Size], handle: fn(Size, [u8]) fails E) {
  for at, number in numbers {
    @load(table, numbers, at)
    handle(number, @record())
  }
}

// What has been read ahead from one chunk. Each `_until` is a position in the wanted numbers.
type Window {
  chunk: Size = 0,
  first: Int = 0,  // the number of the chunk's first record
  records_size: Size = 0,
  offsets: List<u8> = [],
  offsets_first: Size = 0,  // the number of the record that `offsets` begins with
  offsets_until: Size = 0,
  buffer: List<u8> = [],
  buffer_start: Size = 0,  // as an offset in the chunk
  buffer_until: Size = 0,
  record_start: Size = 0,  // as an offset in the buffer
  record_end: Size = 0,
}

fn Window.rewind(edit self) {
  (@chunk, @first, @offsets_until, @buffer_until) = (0, 0, 0, 0)
}

fn Window.load(edit self, file: IndexFile, table: Table, numbers: [Size], at: Size) {
  if at >= @offsets_until { @read_offsets(file, table, numbers, at) }
  if at >= @buffer_until { @read_records(file, table.chunks[@chunk], numbers, at) }

  (from, to) = @bounds_of(numbers[at])
  (start, end) = (from - @buffer_start, to - @buffer_start - 4)
  if @buffer.load_le32(end) != checksum(numbers[at], @buffer[start..end]) { fail Unusable.damaged }

  (@record_start, @record_end) = (start, end)
}

fn Window.read_offsets(edit self, file: IndexFile, table: Table, numbers: [Size], at: Size) {
  low = numbers[at]
  while table.chunks.get(@chunk) is some(passed) and low >= @first + passed.count {
    (@chunk, @first) = (@chunk + 1, @first + passed.count)
  }

  chunk = table.chunks.get(@chunk) else fail Unusable.damaged
  var until = at + 1
  while until < numbers.size
      and numbers[until] < @first + chunk.count
      and numbers[until] - numbers[until - 1] <= max_gap / 8
      and numbers[until] - low < max_read / 8 {
    until += 1
  }

  @records_size = Size.of(chunk.size - 8 * (chunk.count + 1)) else fail Unusable.damaged
  size = 8 * (numbers[until - 1] - low + 2)
  read_into(file, chunk.at + @records_size + 8 * (low - @first), size, edit @offsets)
  (@offsets_first, @offsets_until) = (low, until)
}

fn Window.read_records(edit self, file: IndexFile, chunk: Chunk, numbers: [Size], at: Size) {
  var (start, end) = @bounds_of(numbers[at]), until = at + 1
  while until < @offsets_until {
    (next_start, next_end) = @bounds_of(numbers[until])
    if not (end <= next_start <= end + max_gap) or next_end - start > max_read { break }
    (end, until) = (next_end, until + 1)
  }

  read_into(file, chunk.at + start, end - start, edit @buffer)
  (@buffer_start, @buffer_until) = (start, until)
}

// Returns where a record starts, and where its checksum ends.
fn Window.bounds_of(self, number: Size) -> (Size, Size) {
  at = 8 * (number - @offsets_first)
  (start, end) = (@offsets.load_le64(at), @offsets.load_le64(at + 8))
  if end > u64(@records_size) or start > end or end - start < 4 { fail Unusable.damaged }

  (Size(start), Size(end))
}

// Returns a chunk's bytes, once they've been checked.
pub fn Reader.chunk(edit self, chunk: Chunk) -> edit [u8] fails Unusable | io.Error {
  read_into(@file, chunk.at, chunk.size, edit @window.buffer)
  if crc.crc32c(0, @window.buffer[..chunk.size]) != chunk.checksum { fail Unusable.damaged }

  @window.buffer[..chunk.size]
}

// Fills the first `size` bytes of the buffer, which never shrinks.
fn read_into(file: IndexFile, at: Int, size: Int, edit buffer: List<u8>) {
  buffer.grow_to(size, 0)
  file.read(at, edit buffer[..size])
}
