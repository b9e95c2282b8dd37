import system { FakeDisk }
import ./output { Outbox, Output }
import ./saved_output { saved_output }

with Fs, Disk, FileInfo, FileControl = FakeDisk.new(), Output = Outbox(0)

table Bulk | name_count: Size {
  empty    | 0
  single   | 1
  some_few | 23
  record   | 2048
  large    | 3001
}

test "each name has its listing's owner, or has gone" (rows: List<(Bulk, Owner?)>) {
  holdings = rows.first_items(12).map(row => Holding { name_count: row.0.name_count, owner: row.1 })
  expected = holdings.flat_map(holding => List.filled(holding.name_count, holding.owner))
  ownership = Ownership.save(holdings)
  file = saved_output()
  var reader = Reader(file), gone_listings = List<Size>()

  gone = ownership.gone_names(edit reader, holdings.size, expected.size)
  names = List.filled_by(expected.size, name => Size(name))
  expect names.all(name => gone.has(name) == (expected[name] is none))
  expect ownership.owners_of(edit reader, names.filter(name => not gone.has(name)))
    == expected.filter_map(owner => owner)

  var by_run = List<Owner?>()
  ownership.each_run(edit reader, expected.size, (start, end, owner) => {
    expect start == by_run.size
    for name in start..end {
      by_run.push(if gone.has(name) { none } else { owner })
    }
  })

  by_run.grow_to(expected.size, none)
  expect by_run == expected

  ownership.each_gone(edit reader, holdings.size, expected.size, (listing, _, _) => {
    gone_listings.push(listing)
  })

  expect gone_listings
    == List.filled_by(holdings.size, at => Size(at)).filter(at => holdings[at].owner is none)
}

test "a listing that's gone from past the segment's end is damage" {
  ownership = Ownership.save([Holding { name_count: 5, owner: none }])
  file = saved_output()
  var reader = Reader(file)
  (listing_count, name_count) = each((0, 5), (1, 4))
  expect ownership.gone_names(edit reader, listing_count, name_count) fails Unusable.damaged
}
