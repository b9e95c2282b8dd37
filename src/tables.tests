import system { FakeDisk }
import ./output { Outbox }
import ./saved_output { saved_output }

with Fs, Disk, FileInfo, FileControl = FakeDisk.new(), Output = Outbox(0)

fn table_of(records: [List<u8>], chunk_size: Size) -> Table {
  var writer = TableWriter(chunk_size)
  for record in records { writer.add(record) }
  writer.finish()
}

fn records_at(file: IndexFile, table: Table, numbers: [Size]) -> List<List<u8>> {
  var reader = Reader(file), records = List<List<u8>>()
  reader.each(table, numbers, (number, record) => {
    expect number == numbers[records.size]
    records.push(copy record)
  })

  records
}

fn check_chunks(file: IndexFile, table: Table) {
  var reader = Reader(file)
  for chunk in table.chunks { _ = reader.chunk(chunk) }
}

const sample: List<List<u8>> = ["one".bytes, [], [], "three".bytes]

test "any choice of records is read back as it was written" (
  rows: List<(List<u8>, Bool)>,
  chunk_size: u8,
) {
  table = table_of(rows.map(row => row.0), chunk_size)
  file = saved_output()
  numbers = List.filled_by(rows.size, number => Size(number)).filter(number => rows[number].1)
  expect table.count() == rows.size
  expect records_at(file, table, numbers) == numbers.map(number => rows[number].0)
  check_chunks(file, table)
}

test "records are read back whether they're near each other or far apart" {
  records = List.filled_by(10_000, number => {
    List.filled(if number % 3000 == 0 { 70_000 } else { number % 23 }, u8.wrap(number))
  })

  table = table_of(records, usual_chunk_size)
  step = each(1, 7, 300, 1000)
  numbers = List.filled_by(records.size / step, position => Size(position * step))
  expect records_at(saved_output(), table, numbers) == numbers.map(number => records[number])
}

test "a record that a table lacks is damage" {
  table = table_of(sample, 8)
  expect records_at(saved_output(), table, [4]) fails Unusable.damaged
}

test "any flipped bit is noticed, in a record and in its chunk" {
  table = table_of(sample, 12)
  whole = saved_output().opened.read_all()
  for at in 0..whole.size {
    for bit in 0..8 {
      var changed = copy whole
      changed[at] ^= 1 << bit
      Fs.write_file("output", changed)
      expect records_at(IndexFile.without_header(io.open("output")), table, [
        0, 1, 2, 3,
      ]) fails Unusable.damaged
      expect check_chunks(IndexFile.without_header(io.open("output")), table) fails Unusable.damaged
    }
  }
}

test "a file that's cut short is noticed" {
  table = table_of(sample, 12)
  whole = saved_output().opened.read_all()
  Fs.write_file("output", whole[..each(0..whole.size)])
  expect records_at(IndexFile.without_header(io.open("output")), table, [
    0, 1, 2, 3,
  ]) fails Unusable.damaged
}
