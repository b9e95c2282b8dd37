# qfi: quick filename index

Finds files on a large drive by fragments of their names, and by where they're kept. It keeps an index of
three-byte pieces of names, and a refresh lists only the folders that may have changed. It's for Linux.

    stet build -o out/qfi
    out/qfi refresh /tmp/share.qfi /usr/share    # makes the index, and later updates it
    out/qfi search /tmp/share.qfi python -n 3

A search prints when each result was last confirmed (in UTC), a tab and its path:

    2027-01-06T06:23:27Z	/usr/share/gcc/python/
    2027-01-06T06:23:27Z	/usr/share/gdb/python/
    2027-01-06T06:23:27Z	/usr/share/python3/python.mk

## Searching
    qfi search INDEX FRAGMENT... [-n N] [--in FOLDER] [--files | --folders]

This prints the best 20 matches, or the best N. It reads only the index, so it works while the drive is
away. It exits with 1 if nothing matched, and 2 if it failed. Put `--` before a fragment like `-old`.

- A name matches if at least one fragment is in the name itself, and each of the others is in it or in the
  name of a folder above it. So `acme budget` finds Acme/2024/budget.xlsx. The index's top folder, and those
  above that, don't count.
- Each argument is one fragment, even if it has a space, and none may be empty. Their order doesn't matter,
  and they may overlap. Those that fold alike count once, or if they fold to nothing, those with the same bytes.
- A fragment is looked for within one name, once both are *folded*:
  - Case is ignored in every script. So are the usual accents of Latin, Greek and Cyrillic, and the vowel
    marks of Hebrew and Arabic.
  - These are dropped too: the soft hyphen U+00AD, U+061C, the tatweel U+0640, U+200B to U+200F, U+202A to
    U+202C, U+2060, U+2066 to U+2069, U+FE00 to U+FE0F, and U+FEFF. Nothing else is, so any other invisible
    character, such as U+202D or U+202E, matches only itself.
  - Curly quotes and primes, long dashes and the minus sign, and spaces of any width are made plain.
  - So are ligatures, the shaped forms of Hebrew and Arabic letters, full-width forms, the digits of several
    scripts, and letters such as ø, ł, æ and ß. src/matching.tests lists those letters, quotes and dashes.
- A fragment that folds to nothing, such as an accent alone, matches just the names that contain its exact
  bytes. That search reads every name, so it's slower, and it always fits as "anywhere else".
- A name that has more of the fragments in itself ranks first. Then each of those gets its best fit: the
  whole name, all but the extension, the start of the name, the start of a word, or anywhere else. Names are
  compared by their worst fits, then their next worst, and so on. Ties go to the shorter folded name, the
  shallower path, and then the path's order.
- A folder's path ends with `/`. A backslash is shown as `\\`, and any byte that isn't part of a
  visible character as `\xHH`. Bash's `printf %b` undoes that.

These options only remove matches. `-n`, the count of matches and the exit code go by what's left.
- `--folders` keeps only folders, and `--files` everything else, links included. Giving both is refused.
- `--in FOLDER` keeps only the names below that folder, at any depth. FOLDER is absolute, or relative to the
  current folder. It has to be the index's top or a folder in the index, or the search exits with 2.
- **Links in FOLDER aren't followed.** `.`, `..` and extra slashes are worked out from the text alone, and
  the rest is compared byte for byte. So spell it as the results do, even if you refreshed through a link.

## Refreshing
`qfi refresh INDEX FOLDER` opens every folder, and reuses its old listing if its device, inode number
and times are the same, wherever it has moved. Renaming a branch relists just its top and its old and
new parents. A listing is never reused if it was made within 3 seconds of the folder's last change.

| Drive | Listings are reused |
|-|-|
| ext2 to ext4, XFS, Btrfs, F2FS, ZFS, tmpfs | Yes |
| NFS, SMB with `serverino`, Ceph, Lustre | Once two refreshes, over 3 seconds apart, have listed the folder unchanged. So the server's clock needn't be right |
| Any other, such as FAT, FUSE or an overlay | Never, since their folders' times may not move |

A drive is trusted by its kind alone. But unlocking an encrypted folder (fscrypt) changes its names and not
its times, an SMB server may hide the names that a user can't read, and NFS with `nocto` may answer from its
cache. There an old listing could be reused and called confirmed, so use `--rebuild`.

If FOLDER has no names, as when its drive isn't mounted, and INDEX is a sound index of that same folder that
has some, the refresh keeps the index and exits with 2, even with `--keep-going`. That only guards FOLDER
itself: an unmounted drive further down looks like an emptied folder, and its names are dropped.

`qfi refresh INDEX FOLDER --rebuild` accepts an empty tree, lists every folder, reuses nothing and writes a
whole new file. Otherwise it's like any refresh.

A folder that's private, or goes away during the refresh, is reported and skipped, and the exit code
is 1. After any other error the drive is asked again, and the folder is skipped in the same way if it no
longer exists. If it's still there, or the drive can't say, the refresh exits with 2 and keeps the old
index, unless you pass `--keep-going`. Searches and other refreshes can run during a refresh.

Refreshes don't wait for one another. Just before one replaces the index, it checks that it isn't undoing a
rebuild, or putting an empty index in place of one with names. A second run that replaces the index in the
instant after that check isn't seen.

A new index is private to you, since it shows every name that you can list. To share it, `chmod` it.
Refreshes keep its mode. One that's interrupted may leave a hidden file beside it, `.INDEX.….saving~`,
which the next one removes.

A refresh usually adds its changes to the end of the index, and rewrites the file when half of it
would be waste. So the file can be twice the size of a new one, and its bytes can still hold names that
no search shows any more, such as those of a folder that was moved into a private one. Whoever can read the
file can find them there. To be rid of those, use `--rebuild`.

An index from the first version of qfi can still be searched, by reading every name, and its next refresh
converts it.

An index records how its names were folded. If another version of qfi folded them differently, a search
gives the right answer by reading every name, which is slower, and the next refresh folds them again. A
version from before that record can't search a newer index, and nor can one from before `--exclude`, which
calls it damaged. So upgrade everyone who shares an index together.

### Leaving names out
    qfi refresh INDEX FOLDER --exclude .snapshot --exclude Thumbs.db

`--exclude NAME` leaves out every file, link or folder called NAME, at any depth, and everything below such a
folder, which is never opened. Give it any number of times, in any order. It works with `--keep-going` and
`--rebuild`, and like them it's for one refresh, so give it each time, or the names come back.

- NAME is a whole name, compared byte for byte, with no folding and no wildcards. One that nothing has is no
  error. One that's empty or has a `/` is refused with exit code 2.
- The name of FOLDER itself, and those above it, don't count, so you can still index a snapshot as FOLDER.
- What's left out is in none of the summary's counts, and causes no warning, even if it's private. Searches
  say nothing of it, and `--in` with such a folder exits with 2.
- Listings are reused as usual while the NAMEs are the same as last time. **A refresh that adds or drops one
  lists every folder** and writes a whole new file, as a rebuild does. On a network drive, the next refresh
  lists them all too, by the table above.
- If every name in FOLDER is left out, it counts as having none, so an index of it that has names is kept
  unless you pass `--rebuild`.

## Speed
These are for 2 million names in 100,000 folders, with four cores, a local disk and a warm cache. A new
index of them takes 108 MB. `bench/day.py` makes such a tree, and times a working day on it.

| Job | Time | Memory |
|-|-|-|
| The first index | 1.3 s | 90 MB |
| A rebuild, or a refresh that changes what's left out | 1.5 s | 90 MB |
| A refresh, with up to one folder in a hundred changed, with or without `--exclude` | 0.45 s | 30 to 55 MB |
| A search for a rare fragment | 2 ms | 3 MB |
| For a common one, such as `report` or `.pdf` | 3 to 7 ms | 4 MB |
| For a letter that most names have | 20 ms | 4 MB |
| For a fragment that folds to nothing | 0.3 s | 19 MB |
| Printing 90,000 matches | 0.12 s | 26 MB |
| Several words, such as a client's name and `budget` | 40 ms | 27 MB |
| Several common ones, such as `budget 2024` or `report .pdf` | 50 to 65 ms | 30 MB |
| A common word with `--in` | 40 ms | 27 MB |
| Common words with `--files` or `--folders` | 70 to 100 ms | 30 MB |
| Two letters that most names have, or one with `--files` | 0.2 s | 37 MB |

The index keeps each distinct word of the names once, with its three-byte pieces and the names that have
it, so a search reads only the names that it prints. With several fragments or any narrowing, it also reads
where every folder is, and with `--files` or `--folders`, each name that matches. Where a search has to read
every name, it does so for each fragment. Names are kept in segments that don't say where their folders
are, so a refresh can keep most of those as they are. Nearly all of its time goes on opening each folder.
That's slower thousands of levels down: a tree 10,000 deep takes about 9 s.

## How it's checked
**Searching for a fragment.** Proved: in each segment of the index, a name matches exactly when its folded form contains
the folded fragment, and it isn't marked as gone. Each match is counted once, nothing else is offered for
ranking, and all are offered if they fit in the limit. That covers the lookup of pieces, words and postings.
- It supposes that the segment's tables, as they're read, describe its names (`Dictionary.describes`).
  Writing them is only tested: that every name is put in, and is folded just as a fragment is.
- It says nothing of a search that fails. That a sound index isn't called damaged is only tested.
- Only tested: ranking, joining the segments' matches, which names are marked as gone, and each result's
  path and time. The tests compare them with a look at every path, and with the first version, in src/v1/.
- An index from the first version, or with another folding, is searched by a plain matcher, of which the
  same "exactly when" is proved. A fragment that folds to nothing goes to that matcher too, which is proved
  to accept exactly the names with its bytes. That it's given the right names is only tested.

**Several fragments, and narrowing.** Proved: of a segment's names that are in reach of `--in`, it keeps
exactly those where the search above finds one fragment, and where each of the others is found too or is
above the name. It keeps each once. A fragment counts as above the names of exactly those folders that have
it, or are below one that has, leaving out the top. That's for the folders and their names as they were read.
- Only tested: reading which folder is in which and which holds each name, and so that names are found by
  where they are now after a move. The tests move branches at random, and compare with a new index.
- So are finding `--in`'s folder, `--files` and `--folders`, counting like fragments once, the ranking and
  the total, that the fragments' order doesn't matter, and combining them in an index from the first
  version. The tests compare them with a look at every path.

**Folding.** Proved: the step that folds a character drops those on qfi's list of invisible ones, and no
other but a nonspacing mark, such as an accent. A segment whose recorded folding isn't this build's is never
searched by its words, or kept by a refresh.
- Only tested: that folding ignores all that's listed above, and no more. The tests try every character.
- The record is a 32-bit checksum of how every character folds, which is worked out as qfi is built.

**Reusing a listing.** Proved:
- The rule refuses a listing if its folder changed after the listing began, even in the same tick and
  however far off a server's clock is. That assumes what NOTES.md says about clocks. The rule does allow
  reuse once a folder has been still for long enough.
- Each folder that's visited is listed, or is matched with an old listing that the rule allows. Its
  "confirmed" time is read before the drive is asked about it. That the path is followed in that second
  or later is only tested.
- A folder whose listing is reused gets that listing's names. It owns the listing in a segment that's kept,
  or else just those names are passed to the writer of a new one. No other old names get an owner.
- Only tested: that names, counts, times, subfolders and owners are read back as they were written, and
  that a failure to list a folder is told from a failure of the drive. It's proved that a subfolder only
  stops a walk once the drive has been asked about it again, and hasn't said that it has gone.

**Checking every subfolder.** Proved: a leg of the walk tries to open each subfolder of each folder that it
lists or reuses, or leaves it to a job. (A folder that's left out isn't in a listing.) Those jobs all go to
the pool, which loses none, and a scan only succeeds once each is finished. A scan with those properties
checks the top and every subfolder, and nothing else.

**Leaving names out.** Proved: a new listing has no name that's to be left out, and no such name's kind is
looked up. A leg of the walk that succeeds has opened only its job's folders, and subfolders that are in its
listings. A scan is only given old listings if their index records the same NAMEs (none, for the first
version), and its own root records the NAMEs that it was given.
- Only tested: that these add up, so that no search finds what's left out and no such folder is opened, and
  that all other names are kept. The tests change the NAMEs and the tree at random and compare with a model,
  and watch a real tree with inotify. Reading NAMEs from the command line, and from the index, is only tested.

**A refreshed index and a new one.** Proved: on a still tree, a refresh checks the same folders as a first
scan, and gives each the same names, provided that each old listing is right unless its folder has changed
since it was made.
- This and the last sentence above are proved of a model of a whole scan, in src/proofs/whole_scan.stet.
  Its conditions restate what's proved of the walk and the pool. That `indexing.scan` joins those parts as
  the model does, across cores, and saves all that they find, is only tested.
- So is the last step, that the two indexes print the same results in the same order. The tests make random
  changes to a fake drive with a coarse, wrong clock, and change a real tree during refreshes.

**Writing.** Proved: a refresh writes to no file but the index and its temporary copy, and a search changes
none, and opens only the index. When a refresh adds to an index in place:
- It has locked the file, and then seen that it's the file that was read, and still the same size.
- It writes only past that end, or over the header's two copies.
- The header is written last, after the chunks, the root and the spare copy have been written and synced.
  It leads to that root, and is synced before the append counts as done.
- Only tested: that this order, or replacing the whole file, leaves a usable index after a kill, a power
  cut or a failing disk, and beside a search or a second refresh. So is clearing out the names of a folder
  that has become private, and that a refresh which is overtaken prints no warning.

**Rebuilding.** Proved: `--rebuild` gives its scan none of the old listings, never adds to the old file, and
has no old index to copy from as it writes the new one.
- Only tested: that a refresh which was already running doesn't bring the old index back, and that without
  `--rebuild` an empty folder doesn't replace its index. Both have the limit that's given under Refreshing.

**Printing.** Proved: an escaped path has no ASCII control bytes, and the original bytes can be read back
from it. Only tested: that every printed path is escaped, and that invisible Unicode characters are too.

Which drives are trusted is only tested. Only ext4 was tried for real, and network drives only as fakes.

Checked as it runs: each part of the index has a checksum, which is tested when that part is read, and each
segment's listings have to add up to its counts as they're loaded.
