// Replaces the file with an index that has this root, whatever is there. `last` and `held` are as
// for `copy_chunks`.
pub fn write_index(path: Path, root: Root, last: read Index?, held: [List<u8>] = []) {
  file_changes.save_by_writer(path, (edit out) => {
    begin(edit out)
    moved = copy_chunks(edit out, root, last, held)
    finish(edit out, moved)
  })
}
