# qfi: quick filename index

Finds files on a large drive by fragments of their names, and by where they're kept. It keeps an index of
three-byte pieces of names, and a refresh lists only the folders that may have changed. It's for Linux.

    stet build -o out/qfi
    out/qfi refresh /tmp/share.qfi /usr/share    # makes the index, and later updates it
    out/qfi search /tmp/share.qfi python -n 3

A search prints when each result was last confirmed (in UTC), a tab and its path:

    2027-01-06T06:23:27Z	/usr/share/gcc/python/
    2027-01-06T06:23:27Z	/usr/share/gdb/python/
    2027-01-06T06:23:27Z	/usr/share/python3/python.mk

## Searching
    qfi search INDEX FRAGMENT... [-n N] [--in FOLDER] [--files | --folders]

This prints the best 20 matches, or the best N. It reads only the index, so it works while the drive is
away. It exits with 1 if nothing matched, and 2 if it failed. Put `--` before a fragment like `-old`.

- A name matches if at least one fragment is in the name itself, and each of the others is in it or in the
  name of a folder above it. So `acme budget` finds Acme/2024/budget.xlsx. The index's top folder, and those
  above that, don't count.
- Each argument is one fragment, even if it has a space, and none may be empty. Their order doesn't matter,
  and they may overlap. Those that fold alike count once, or if they fold to nothing, those with the same bytes.
- A fragment is looked for within one name, once both are *folded*:
  - Case is ignored in every script. So are the usual accents of Latin, Greek and Cyrillic, and the vowel
    marks of Hebrew and Arabic.
  - These are dropped too: the soft hyphen U+00AD, U+061C, the tatweel U+0640, U+200B to U+200F, U+202A to
    U+202C, U+2060, U+2066 to U+2069, U+FE00 to U+FE0F, and U+FEFF. Nothing else is, so any other invisible
    character, such as U+202D or U+202E, matches only itself.
  - Curly quotes and primes, long dashes and the minus sign, and spaces of any width are made plain.
  - So are ligatures, the shaped forms of Hebrew and Arabic letters, full-width forms, the digits of several
    scripts, and letters such as ø, ł, æ and ß. src/matching.tests lists those letters, quotes and dashes.
- A fragment that folds to nothing, such as an accent alone, matches just the names that contain its exact
  bytes. That search reads every name, so it's slower, and it always fits as "anywhere else".
- A name that has more of the fragments in itself ranks first. Then each of those gets its best fit: the
  whole name, all but the extension, the start of the name, the start of a word, or anywhere else. Names are
  compared by their worst fits, then their next worst, and so on. Ties go to the shorter folded name, the
  shallower path, and then the path's order.
- A folder's path ends with `/`. A backslash is shown as `\\`, and any byte that isn't part of a
  visible character as `\xHH`. Bash's `printf %b` undoes that.

These options only remove matches. `-n`, the count of matches and the exit code go by what's left.
- `--folders` keeps only folders, and `--files` everything else, links included. Giving both is refused.
- `--in FOLDER` keeps only the names below that folder, at any depth. FOLDER is absolute, or relative to the
  current folder. It has to be the index's top or a folder in the index, or the search exits with 2. A second
  `--in` is refused with exit code 2, even if it names the same folder.
- **Links in FOLDER aren't followed.** `.`, `..` and extra slashes are worked out from the text alone, and
  the rest is compared byte for byte. So spell it as the results do, even if you refreshed through a link.

## Refreshing
`qfi refresh INDEX FOLDER` opens every folder, and reuses its old listing if its device, inode number
and times are the same, wherever it has moved. Renaming a branch relists just its top and its old and
new parents. A listing is never reused if it was made within 3 seconds of the folder's last change.

| Drive | Listings are reused |
|-|-|
| ext2 to ext4, XFS, Btrfs, F2FS, ZFS, tmpfs | Yes |
| NFS, SMB with `serverino`, Ceph, Lustre | Once two refreshes, over 3 seconds apart, have listed the folder unchanged. So the server's clock needn't be right |
| Any other, such as FAT, FUSE or an overlay | Never, since their folders' times may not move |

A drive is trusted by its kind alone. But unlocking an encrypted folder (fscrypt) changes its names and not
its times, an SMB server may hide the names that a user can't read, and NFS with `nocto` may answer from its
cache. There an old listing could be reused and called confirmed, so use `--rebuild`.

If FOLDER has no names, as when its drive isn't mounted, and INDEX is a sound index of that same folder that
has some, the refresh keeps the index and exits with 2, even with `--keep-going`. That only guards FOLDER
itself: an unmounted drive further down looks like an emptied folder, and its names are dropped.

`qfi refresh INDEX FOLDER --rebuild` accepts an empty tree, lists every folder, reuses nothing and writes a
whole new file. Otherwise it's like any refresh.

A folder that's private, or goes away during the refresh, is reported and skipped, and the exit code
is 1. After any other error the drive is asked again, and the folder is skipped in the same way if it no
longer exists. If it's still there, or the drive can't say, the refresh exits with 2 and keeps the old
index, unless you pass `--keep-going`. That includes a listing that ends in "no such file" though the folder
stays. Searches and other refreshes can run during a refresh.

That one error goes unseen in a folder that you may read but not enter, and earlier versions of qfi missed it
everywhere. The short listing is then reused until its folder changes. If a branch is missing, use `--rebuild`.

If FOLDER or a folder above it is renamed or replaced during the scan, the refresh says so, keeps the old index
and exits with 2, even with `--keep-going` or `--rebuild`. It looks in each second in which it confirms a
folder, and once more at the end. A move after that stops nothing, since no result is dated later.

Refreshes don't wait for one another. Just before one replaces the index, it checks that it isn't undoing a
rebuild, or putting an empty index in place of one with names. A second run that replaces the index in the
instant after that check isn't seen.

A new index is private to you, since it shows every name that you can list. To share it, `chmod` it.
Refreshes keep its mode and group, unless those change in the very instant that the file is replaced. If they
or the owner change while a refresh writes a new file, it drops that file once it's written, and starts again.
Until then the new file has the old mode. It's a hidden one beside the index, `.INDEX.….saving~`. A refresh
that's interrupted may leave it there, and the next one removes it.

If another index is written over this one during a search, as by `cp`, the search answers from one of them, or
prints no result and exits with 2. A refresh that's running may stop in the same way.
Both go by the file's times, and a search also checks at its end that the same index is there. So an index
that's written over and put back within a single tick of the disk's clock can be missed. One from the first
version is judged by its size and modification time alone. Replacing an index by `mv` stops no search.

A refresh usually adds its changes to the end of the index, and rewrites the file when half of it
would be waste. So the file can be twice the size of a new one, and its bytes can still hold names that
no search shows any more, such as those of a folder that was moved into a private one. Whoever can read the
file can find them there. To be rid of those, use `--rebuild`.

An index from the first version of qfi can still be searched, by reading every name, and its next refresh
converts it.

An index records how its names were folded. If another version of qfi folded them differently, a search
gives the right answer by reading every name, which is slower, and the next refresh folds them again. A
version from before that record can't search a newer index, and nor can one from before `--exclude`, which
calls it damaged. So upgrade everyone who shares an index together.

### Leaving names out
    qfi refresh INDEX FOLDER --exclude .snapshot --exclude Thumbs.db

`--exclude NAME` leaves out every file, link or folder called NAME, at any depth, and everything below such a
folder, which is never opened. Give it any number of times, in any order. It works with `--keep-going` and
`--rebuild`, and like them it's for one refresh, so give it each time, or the names come back.

- NAME is a whole name, compared byte for byte, with no folding and no wildcards. One that nothing has is no
  error. One that's empty or has a `/` is refused with exit code 2.
- The name of FOLDER itself, and those above it, don't count, so you can still index a snapshot as FOLDER.
- What's left out is in none of the summary's counts, and causes no warning, even if it's private. Searches
  say nothing of it, and `--in` with such a folder exits with 2.
- Listings are reused as usual while the NAMEs are the same as last time. **A refresh that adds or drops one
  lists every folder** and writes a whole new file, as a rebuild does. On a network drive, the next refresh
  lists them all too, by the table above.
- If every name in FOLDER is left out, it counts as having none, so an index of it that has names is kept
  unless you pass `--rebuild`.

## Speed
These are for 2 million names in 100,000 folders, with four cores, a local disk and a warm cache. A new
index of them takes 108 MB. `bench/day.py` makes such a tree, and times a working day on it.

| Job | Time | Memory |
|-|-|-|
| The first index | 1.6 s | 95 MB |
| A rebuild, or a refresh that changes what's left out | 1.8 s | 95 MB |
| A refresh, with up to one folder in a hundred changed, with or without `--exclude` | 0.45 s | 30 to 55 MB |
| A search for a rare fragment | 2 ms | 3 MB |
| For a common one, such as `report` or `.pdf` | 3 to 7 ms | 4 MB |
| For a letter that most names have | 20 ms | 4 MB |
| For a fragment that folds to nothing | 0.3 s | 19 MB |
| Printing 90,000 matches | 0.12 s | 26 MB |
| Several words, such as a client's name and `budget` | 40 ms | 27 MB |
| Several common ones, such as `budget 2024` or `report .pdf` | 50 to 65 ms | 30 MB |
| A common word with `--in` | 40 ms | 27 MB |
| Common words with `--files` or `--folders` | 70 to 100 ms | 30 MB |
| Two letters that most names have, or one with `--files` | 0.2 s | 37 MB |

The index keeps each distinct word of the names once, with its three-byte pieces and the names that have
it, so a search reads only the names that it prints. With several fragments or any narrowing, it also reads
where every folder is, and with `--files` or `--folders`, each name that matches. Where a search has to read
every name, it does so for each fragment. Names are kept in segments that don't say where their folders
are, so a refresh can keep most of those as they are. Nearly all of its time goes on opening each folder.
That's slower thousands of levels down: a first index of a tree 10,000 deep takes about 12 s. A folder that has
to be listed is read twice, once to learn of any error and once for the kinds of its names.

## How it's checked
The proofs are about parts of qfi. These gaps are shared by them all:
- They take the drive's answers as given. That a listing has all of a real folder's names, and that its times
  and errors are read rightly, is only tested. So is which drives are trusted. Only ext4 and tmpfs were tried
  for real, and network drives only as fakes.
- They suppose that the index reads back as it was written, and that nothing else writes over it meanwhile.
  Reading it back is only tested, and so is noticing that another has been copied over it. Each part has a
  checksum, which is checked whenever that part is read.
- They don't say that a search or a refresh succeeds. That a sound index isn't called damaged is only tested.
- Reading the command line is only tested.

Two words are used below. An index keeps its names in *segments*, each with its own tables of pieces and
words. A refresh walks the tree in short *legs*, which the cores share, and each leg passes on what it has left.

**Searching for a fragment.** Proved: in each segment, a name matches exactly when its folded form contains the
folded fragment, unless the name is marked as gone. Each match is counted once. Only matches go on to be
ranked, and they all do if they fit in `-n`.
- That supposes that the segment's tables describe its names. Building them is only tested: that every name is
  put in, and is folded just as a fragment is.
- An index from the first version, or with another folding, is searched name by name. So is any index, for a
  fragment that folds to nothing. The test of one name is proved. That every name gets it is only tested.
- Only tested: ranking, joining the segments' matches, which names are marked as gone, and each result's
  path and time. The tests compare them with a look at every path, and with the first version, in src/v1/.

**Several fragments, and narrowing.** Proved: in each segment, a name is kept exactly when it has one of the
fragments, each of the others is in it or in a folder above it, and it's within `--in`. It's kept once, and the
top folder's name doesn't count.
- Only tested: folding the folders' names, and reading which folder is in which and which holds each name. So
  it's only tested that names are found by where they are now after a move.
- Also only tested: finding `--in`'s folder, `--files` and `--folders`, counting like fragments once, the
  ranking, the total, that the fragments' order doesn't matter, and such searches of a first-version index.
- The tests move branches at random, and compare with a new index and with a look at every path.

**Folding.** Proved: the step that folds one character drops those on qfi's list of invisible ones. It drops
nothing else but nonspacing marks, such as accents. If a segment's recorded folding isn't this build's, its
words are never searched, and a refresh never keeps it.
- Only tested: that folding ignores all that's listed under Searching, and no more. The tests try every character.
- The record is a 32-bit checksum of how every character folds, which is worked out as qfi is built.

**Reusing a listing.** Proved:
- The rule for reuse refuses a listing if its folder changed after the listing began, even in the same tick,
  and however far off a server's clock is. That assumes what NOTES.md says about clocks. The rule does allow
  reuse once a folder has been still for long enough.
- Each folder that isn't skipped is either listed, or gets an old listing that the rule allows.
- A folder whose listing is reused gets that listing's names, and no other old names are given to any folder.
- A folder's "confirmed" time is read before the drive is asked about it.
- An error in a subfolder only stops a refresh once the drive has been asked again, and hasn't said that the
  folder has gone.

Only tested: that a new listing is saved with the right times for the rule, that a folder's whole path still
led to it in its "confirmed" second, that a refresh stops if FOLDER moves, and that a private or missing folder
is told from a failing drive. So is that a listing which is cut short is never saved as whole. test/faults.py
uses strace to fail each read of a real listing, and to delete the folder between them.

**Checking every subfolder.** Proved: for each folder that a leg lists or reuses, it tries to open every
subfolder in the listing, or passes that one on. Nothing that's passed on is lost, and a refresh's walk only
succeeds once all of that is done.

**A refreshed index and a new one.** These are proved of a model of the whole walk, in
src/proofs/whole_scan.stet, and not of the program itself:
- A walk checks the top and every subfolder, and nothing else.
- On a still tree, a refresh checks the same folders as a first walk, and gives each the same names. That
  supposes that each old listing was right when it was made, and that the folder's times show any change since.
  A listing that was wrong can be reused until its folder changes, or until `--rebuild`.

Only tested: that the program joins its legs as the model does and saves all that they find, and that the two
indexes print the same results in the same order. The tests make random changes to a fake drive with a coarse,
wrong clock, and change a real tree during refreshes.

**Leaving names out.** That no search finds what's left out, that no such folder is opened, and that all other
names are kept, is only tested. The tests change the NAMEs and the tree at random and compare with a model,
and watch a real tree with inotify. These parts are proved:
- A new listing has no name that's to be left out, and the drive isn't asked what kind of thing that name is.
- A leg that succeeds has opened only the folders that it was passed, and subfolders that are in its listings.
- Old listings are only reused if their index records the same NAMEs, and a refresh records those it was given.
  An index from the first version counts as having none.

**Writing.** Proved: a refresh writes to no file but the index and its temporary copy. A search changes no
file, and opens only the index. When a refresh adds to an index in place:
- It has locked the file, and then seen that it's the file that was read, and still the same size.
- It writes only past that end, or over the two copies of the header, which says where the contents are.
- The header is written last, once all the rest is synced to the disk. It leads to the new contents, and is
  synced itself before the addition counts as done.

Only tested: that this, or replacing the whole file, leaves a usable index after a kill, a power cut or a
failing disk, and beside a search or a second refresh. So is clearing out the names of a folder that has
become private, that a change to the index's mode, owner or group isn't undone, and that a refresh which
another overtakes prints no warning.

**Rebuilding.** Proved: `--rebuild` reuses none of the old listings, never adds to the old file, and has no old
index to copy from as it writes the new one.
- Only tested: that a refresh which was already running doesn't bring the old index back, and that without
  `--rebuild` an empty folder doesn't replace its index. Both have the limit that's given under Refreshing.

**Printing.** Proved: an escaped path has no ASCII control bytes, and the original bytes can be read back
from it. Only tested: that every printed path is escaped, and that Unicode's other controls and its invisible
characters are too.
