pub table Unusable | message: LogLine {
  not_an_index     | "it isn't an index"
  damaged          | "the index is damaged"
}
