import system { FakeDisk }
import ./page_index { large, read_back, save_page, saved_pages, twin }
import ./small_index { saved_index }

with Fs, Disk, FileInfo, FileControl = FakeDisk.new()

test "an append leaves what was there, and an open index stays as it was" {
  save_page(none, large)
  (first, before) = (saved_index(), io.read("index"))
  expect save_page(first, "two", appends: true)
  expect read_back() == [large, "two"] and saved_pages(first) == [large]
  expect io.read("index")[chunks_start..].starts_with(before[chunks_start..])
}

type Doubt = replaced | appended | linked | locked | torn_header | torn_end | copied_over

test "nothing is appended to a file that there's any doubt about" {
  save_page(none, large)
  var last = saved_index(), contents = io.read("index")
  other = io.open_to_write("index")
  match each(Doubt.all) {
    :replaced => save_page(none, large)
    :appended => expect save_page(last, "other", appends: true)
    :linked => file_details.make_hard_link("index", "backup")
    :locked => other.lock()
    :torn_header => other.write_at(header_at, [~contents[header_at]])
    :torn_end => {
      other.add("torn")
      last = saved_index()
    }
    :copied_over => other.write_at(0, twin(large.size))
  }

  contents = io.read("index")
  expect not save_page(last, "two", appends: true)
  expect io.read("index") == contents
}

test "nothing is appended to a file that would be mostly waste" {
  save_page(none, "one")
  expect not save_page(saved_index(), "two", appends: true)
}
