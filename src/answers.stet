// What a search finds. It may be every name, so the bytes of its paths share one list.

pub data Span { start: Size = 0, end: Size = 0 }

// A folder that holds a match. Its path is absolute, and ends with a slash.
pub data Place { path: Span, confirmed_at: Moment }

// `place` is a position in the answer's places. A folder's name ends with a slash.
pub data Hit { place: Size = 0, name: Span = Span {} }

// `hits` has the best of the `total` matches, with the very best first. The last refresh began at
// `as_of`, and skipped so many folders.
pub data Answer {
  total: Int,
  as_of: Moment,
  skipped_count: Size,
  hits: List<Hit> = [],
  places: List<Place> = [],
  bytes: List<u8> = [],
}

pub fn Answer.add_place(edit self, top: [u8], below: [u8], confirmed_at: Moment) {
  @places.push(Place { path: @add_bytes(top, below), confirmed_at })
}

pub fn Answer.add_name(edit self, name: [u8], is_folder: Bool) -> Span {
  @add_bytes(name, if is_folder { "/" } else { "" })
}

fn Answer.add_bytes(edit self, front: [u8], back: [u8]) -> Span {
  start = @bytes.size
  @bytes.extend(front)
  @bytes.extend(back)
  Span { start, end: @bytes.size }
}

// Passes on each hit's full path and its time, from the best down.
pub fn Answer.each_path<E>(self, handle: fn([u8], Moment) fails E) {
  var path = List<u8>()
  for at, hit in @hits {
    // The bytes are in the index's order, and not in this one.
    if @hits.get(at + 16) is some(later) { @places.prefetch(later.place) }
    if @hits.get(at + 8) is some(sooner) {
      @bytes.prefetch(sooner.name.start)
      span = @places[sooner.place].path
      for line_start in span.start..span.end + 63 by 64 { @bytes.prefetch(line_start) }
    }

    place = @places[hit.place]
    path.clear()
    path.extend(@bytes[place.path.start..place.path.end])
    path.extend(@bytes[hit.name.start..hit.name.end])
    handle(path, place.confirmed_at)
  }
}
