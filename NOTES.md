# Notes

## Open questions
None.

## Rules that must always hold
1. A search goes by the tree as the last refresh found it, less the names that it was told to leave out and all
   below them. It finds a name if at least one fragment is in it, and each of the others is in it or in the name
   of a folder between it and the top. It finds each once, and nothing else. So the names in a branch that has
   moved are never found by where they were. A refresh that keeps the old index doesn't count as the last.
2. The order of the fragments never changes the answer. `--in`, `--files` and `--folders` only remove matches,
   and the rest keep their order.
3. A search reads only the index, and all that it prints comes from one version of it.
4. Folding drops and merges just what README.md lists, so typing a name without those characters finds it.
   Words that were folded in another way are never believed.
5. A result never says that it was confirmed later than it really was.
6. No name can control the terminal, fake a line of results or be printed as another name's bytes.
7. On a still tree, a refreshed index gives the same answers as a new one that leaves out the same names, apart
   from their times.
8. A refresh checks every subfolder, even if its parent hasn't changed, except those that it leaves out. It never
   opens one of those, since opening a snapshot makes the server mount it.
9. A listing that's known to have been cut short is never saved as whole, or reused.
10. A folder that changed within the same clock tick as its last listing is always listed again. A tick is
    3 seconds: a change gets a time that's at most that far behind the drive's clock, and neither that clock
    nor ours is reset between a change and the listings that follow it. A server's is never compared with ours.
11. A refresh changes nothing but the index and its temporary copy. If it fails or is killed, the old index
    still works.
12. A damaged index is reported and never believed.
13. These hold whenever the index is replaced:
    - After `--rebuild`, nothing in the index comes from the old one.
    - Without `--rebuild`, a folder's sound index that has names never gives way to an empty one of the same
      folder, even if it's empty because `--exclude` leaves out every name.
    - The index keeps the mode and group that it has.

    They have one limit, since refreshes don't wait for one another. They're checked against the index that's
    there once the new file has been written and synced. A second run that replaces it, or a `chmod`, in the
    instant between that check and the rename isn't seen.

## Other rules
### Searching
- A fragment may be as short as one byte, but not empty. It's never matched across a `/` in a path. Fragments may
  overlap in a name. Those that fold alike count once, or if they fold to nothing, those with the same bytes.
- A byte that isn't UTF-8 matches only that odd byte, and not a part of a valid character.
- Each fragment gets its best fit in a name, and one that folds to nothing always fits as "anywhere else". Names
  are compared by their worst fits, then their next worst, and so on.
- A word starts after any ASCII character that isn't a letter or a digit. A name's length, for ranking, is its
  bytes once it's folded, and a byte that isn't UTF-8 counts as two.
- `-n`, the count of matches and the exit code go by what `--in`, `--files` and `--folders` leave.
- `--in` works out `.`, `..` and extra slashes from the text alone. A relative path starts from the current
  folder's real path, and not from the shell's `$PWD`. An empty one is refused, and so is a second `--in` that
  names the same folder. A folder that the last refresh skipped is accepted, and nothing is found there.
- Paths are absolute, with links resolved as they were at the last refresh. The top's own name isn't a result.
- A result's time is when the folder that holds it was last checked, rounded down to a second.
- A search says on standard error if it left out matches, found none, or used an index that skipped folders.
- A search isn't stopped by damage to a part of the index that it doesn't need, or to just one of the header's
  two copies.
- An index from the first version is judged by its size and modification time, so a `touch` during a search has
  it called damaged.

### Scanning
- A link is indexed by its own name and never followed, except as the FOLDER that's given.
- Hidden names are indexed, and other drives that are mounted in the tree are entered. A folder that's mounted
  inside itself is reported and skipped.
- After an error, the drive is asked again, and a folder counts as gone if its path leads to nothing, a file or a
  link. If the drive can't say, or another folder has taken its place, it counts as still there, unless the drive
  says that the one which was being listed has been deleted. A listing that ends in "no such file" though its
  folder stays is a failure of the drive.
- FOLDER counts as moved if its path, with links resolved, is no longer the same, even if a link now leads from
  the old place to the new. That stops a rebuild too. A refresh looks in each second in which it confirms a
  folder, and once more at the end of its scan. A move after that, or one that's undone between two looks, stops
  nothing.
- A listing isn't reused if our clock is now earlier than when it was made, or if two folders with different
  names in them had the same identity and times.
- A NAME for `--exclude` is compared byte for byte. One that's empty or has a `/` is refused, and one that nothing
  has is no error. Their order and repeats don't matter.
- `--exclude` doesn't apply to the paths of INDEX and FOLDER. So a snapshot can be FOLDER, and an INDEX that's in
  a folder which is left out is still read and saved there.
- What's left out is in none of the summary's counts, and causes no warning from a refresh or a search, even if
  it's private.

### Saving
- A refresh refuses to replace a file that doesn't begin as an index does, unless it's empty. It makes a damaged
  index again, with a warning.
- A refresh rewrites the file once half of it would be waste. It also does, and clears out all the names that
  have gone, if it's given another FOLDER or other names to leave out, or if it's denied a path that the last
  refresh wasn't.
- A refresh converts an index from the first version, and folds again any names that were folded in another way.
- The index records the NAMEs that `--exclude` was given, so whoever can read the file can find them there.
- A refresh leaves a hard link to the old index as it was.
- A refresh starts again, with no warning, if a rebuild overtakes it, or if the index's mode, owner or group
  changes while it writes a new file.
