// What a search finds.

// A folder's path ends with a slash.
pub data Hit { path: List<u8>, confirmed_at: Moment }

// `hits` has the best of the `total` matches, with the very best first. The last refresh began at
// `as_of`, and skipped so many folders.
pub data Answer { hits: List<Hit>, total: Int, as_of: Moment, skipped_count: Size }
