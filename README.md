# qfi: quick filename index

qfi finds files on a large shared drive when you remember only a fragment of a name, or of the folder that it's
in. It keeps an index of the names, so a search takes milliseconds, even while the drive is away. Refreshing the
index is quick too, because qfi lists only the folders that may have changed. It runs on Linux.

## A first search
Build qfi in this folder, and then move to an empty one:

    stet build -o out/qfi
    PATH="$PWD/out:$PATH"
    cd "$(mktemp -d)"

Make a small tree, index it, and search it:

    $ mkdir -p share/Acme/2024 share/Birch
    $ touch share/Acme/2024/budget.xlsx "share/Birch/Budget 2025.xlsx" share/Birch/Résumé.pdf
    $ qfi refresh share.qfi share
    6 names in 4 folders: 4 listed, 0 reused, 0 skipped
    $ qfi search share.qfi budget
    2027-01-07T11:27:37Z	/tmp/tmp.k3Qx/share/Acme/2024/budget.xlsx
    2027-01-07T11:27:37Z	/tmp/tmp.k3Qx/share/Birch/Budget 2025.xlsx
    $ qfi search share.qfi birch resume
    2027-01-07T11:27:37Z	/tmp/tmp.k3Qx/share/Birch/Résumé.pdf

Each result has the time (in UTC) at which a refresh last confirmed it, a tab and its path. Run the same
`qfi refresh` again whenever you want the index brought up to date.

## Searching
    qfi search INDEX FRAGMENT... [-n N] [--in FOLDER] [--files | --folders]

A name matches if it has at least one of the fragments, and each of the others is in it or in the name of a
folder above it. The index's top folder, and those above that, don't count. Each argument is one fragment, even
if it has a space. Put `--` before a fragment like `-old`.

- `-n N` prints the best N matches. Without it, qfi prints 20.
- `--in FOLDER` keeps only the names below that folder, which has to be the index's top or a folder in the index.
  Its path may be absolute or relative. You can give it only once.
- `--folders` keeps only folders, and `--files` keeps everything else. You can't give both.

A name that has more of the fragments in itself ranks first. After that, a fragment fits best if it's the whole
name, then all but the extension, the start of the name, the start of a word, and last anywhere else. Ties go to
the shorter name, then the shallower path, and then the path's order.

A folder's path ends with `/`. A backslash is printed as `\\`, and any byte that isn't part of a visible
character as `\xHH`. Bash's `printf %b` turns that back into the real path.

### What a search ignores
Names and fragments are *folded* before they're compared, so you can type them plainly.

- Case is ignored in every script. So are the usual accents of Latin, Greek and Cyrillic, and the vowel marks
  of Hebrew and Arabic.
- Curly quotes, primes, long dashes, the minus sign and spaces of any width match their plain forms. So do
  ligatures, shaped Hebrew and Arabic letters, full-width forms, the digits of several scripts, and letters such
  as ø, ł, æ and ß. src/matching.tests lists those letters, quotes and dashes.
- These characters are dropped: the soft hyphen U+00AD, U+061C, the tatweel U+0640, U+200B to U+200F, U+202A to
  U+202C, U+2060, U+2066 to U+2069, U+FE00 to U+FE0F, and U+FEFF. Any other invisible one matches only itself.

A fragment that folds to nothing, such as an accent alone, matches the names that have its exact bytes.

## Refreshing
    qfi refresh INDEX FOLDER [--exclude NAME]... [--keep-going] [--rebuild]

This makes an index of the names below FOLDER in the file INDEX, or brings that index up to date. Searches and
other refreshes can run meanwhile. It ends with a summary such as this:

    5,210 names in 300 folders: 12 listed, 288 reused, 1 skipped

The *names* are the files, links and folders that a search can now find. The *folders* are those whose contents
are in the index, including FOLDER. Each of them was either *listed* afresh, or hadn't changed and had its old
listing *reused*. A *skipped* folder couldn't be read, so its own name is indexed, but nothing in it.

- `--exclude NAME` leaves out everything that has exactly that name, at any depth, and never opens such a folder.
  It takes no wildcards. You can repeat it, as in `--exclude .snapshot --exclude Thumbs.db`. Give it at every
  refresh, or the names come back. A refresh that adds or drops a NAME lists every folder.
- `--keep-going` skips a folder that the drive fails to read. Without it, that stops the refresh. A folder that's
  private, or that goes away during the refresh, is always reported and skipped.
- `--rebuild` lists every folder and writes a whole new index, with nothing from the old one.

Even with `--keep-going`, a refresh stops and keeps the old index if FOLDER, or a folder above it, is renamed or
replaced during the scan. It does the same if FOLDER had names and now has none, as when its drive isn't mounted
or they're all excluded. Use `--rebuild` if you do want an empty index.

A new index is private to you, since it shows every name that you can list. To share it, `chmod` it. Refreshes
keep its mode and group.

### When a listing is reused
A refresh checks every folder, and reuses its listing if the folder's identity and times are the same, even if
a branch above it has been renamed. It never reuses one that was made within 3 seconds of the folder's last
change. The rest depends on the drive.

| Drive | Are listings reused? |
|-|-|
| ext2 to ext4, XFS, Btrfs, F2FS, ZFS, tmpfs | Yes, they are. |
| NFS, SMB with `serverino`, Ceph, Lustre | They are once two refreshes, over 3 seconds apart, have listed the folder unchanged. The server's clock needn't be right. |
| Any other, such as FAT, FUSE or an overlay | No, because their folders' times may not move. |

## Exit codes
| Code | A search | A refresh |
|-|-|-|
| 0 | It found a match. | It saved the index, and skipped nothing. |
| 1 | Nothing matched. | It saved the index, but skipped some folders. |
| 2 | It was refused or failed, and says why. | It was refused or failed, and says why. |
| 101 | | It saved the index, but couldn't print its summary. |

## Limits
**Searching**
- `--in` takes a folder's real bytes, and not the escaped form that results print. It follows no links, so give
  the path that the results have, even if you refreshed through a link.
- A Japanese or Korean fragment's last letter also matches the letters that are built on it, so `カート` finds
  `カード`.
- If you `cp` another index over one that's in use, a search or a refresh may call it damaged. If the first is
  put back within one tick of the disk's clock, the copy can go unnoticed. Replace an index with `mv` instead.

**Missing or stale names**
- One stray file in a bare mount point lets a refresh replace the index. An unmounted drive further down looks
  like an emptied folder, and its names are dropped. Neither gives a warning.
- An index holds one tree, so refreshing it with another FOLDER, even a subfolder, replaces all of it.
- A folder that's moved during a refresh may be missing until the next one.
- A drive is trusted by its kind alone. A listing can be stale, and still be called confirmed, after an encrypted
  folder (fscrypt) is unlocked, on an SMB server that hides names by user, or on NFS with `nocto`. Use `--rebuild`
  there.
- If a listing is cut short by "no such file" in a folder that you may read but not enter, qfi doesn't notice.
  Earlier versions missed that everywhere. The short listing is reused until its folder changes, or you rebuild.

**Privacy**
- Names that no search shows any more can stay in the index's bytes, where anyone who can read it can find them.
  That includes those of a folder that was moved into a private one. `--rebuild` gets rid of them.
- An interrupted refresh may leave a temporary copy beside the index, called `.INDEX.….saving~`, which holds
  names. The next refresh usually removes it. But if the second of two overlapping refreshes is interrupted,
  later ones may never remove its copy. You can delete it by hand.
- A temporary copy keeps the mode that the index had when the copy was begun, even if you `chmod` the index.

**Saving**
- Refreshes don't wait for one another, and the last to finish wins, even if it began first or leaves out fewer
  names. It does check that it isn't undoing a rebuild or a `chmod`, or emptying the index. It can't see one that
  comes in the instant between that check and replacing the file.
- A refresh usually adds its changes to the end of the index, so the file can be twice the size of a new one.
  An index that's kept on a network drive is added to in place, like any other.
- `--rebuild` exits with 2 if the disk can't read the old index. Delete that index first.
- A refresh that can't print its summary exits with 101, though the index has been saved.
- qfi reads the indexes of all its earlier versions, though searches may be slow until the next refresh. A version
  from before `--exclude` calls a newer index damaged, so upgrade everyone who shares an index together.

## Speed
These times are for 2 million names in 100,000 folders, with four cores, a local disk and a warm cache. A new
index of them takes 108 MB. `bench/day.py` makes such a tree, and times a working day on it.

| Job | Time | Memory |
|-|-|-|
| The first index, or a rebuild | 1.6 to 1.8 s | 95 MB |
| A refresh, with up to one folder in a hundred changed | 0.45 s | 30 to 55 MB |
| A search for one word | 2 to 7 ms | 4 MB |
| A search for a letter that most names have | 20 ms | 4 MB |
| A search for several words, or with `--in`, `--files` or `--folders` | 40 to 100 ms | 30 MB |
| The same, for letters that most names have | 0.2 s | 37 MB |
| A search for a fragment that folds to nothing | 0.3 s | 19 MB |
| Printing 90,000 matches | 0.12 s | 26 MB |

Very deep trees are slower. The first index of one that's 10,000 folders deep takes about 12 s.

## What's proved, and what's only tested
`stet prove --thorough` checks the proofs, and `stet test --thorough --scripts` runs the tests. The tests compare
qfi with slow, plain versions on random trees, and run it through kills, power cuts and failing disks.

The proofs are about parts of qfi, and they all have these conditions:
- They take the drive's answers as true. Reading a real folder's names, times and errors is only tested, and so
  is which drives are trusted. Only ext4 and tmpfs were tried for real, and network drives only as fakes.
- They suppose that the index reads back as it was written, and that nothing writes over it meanwhile. Noticing
  damage, or a copy of another index, is only tested.
- They don't say that a command succeeds, or that its arguments are read rightly. That's only tested.

### A search finds the right names
An index keeps its names in several parts. These are proved of each part, if its tables describe its names:
- A name that's still there matches a fragment exactly when it contains it, once both are folded. It's counted
  once. Only matches go on to be ranked, and they all do if they fit in `-n`.
- With several fragments or `--in`, a name is kept exactly when it follows the rule under Searching and is
  within that folder. It's kept once.

It's also proved that folding one character drops the listed ones, and otherwise nothing but marks such as
accents. A part that was folded in another way, going by a 32-bit checksum, is never searched by its tables, or
kept by a refresh. It's read name by name instead, as is an index from the first version, or any index for a
fragment that folds to nothing. There the test of one name is proved, and that every name gets it is only tested.

These are only tested: building the tables, the rest of folding, which names are still there, which folder each
is in after a move, finding `--in`'s folder, `--files` and `--folders`, joining the parts' matches, the ranking,
the total, that the fragments' order and repeats don't matter, and each result's path and time. So is searching
a first-version index by several fragments or options.

### A refresh misses no change
- It's proved that a listing is never reused if its folder changed after the listing began, even in the same
  tick, and however wrong a server's clock is. That assumes what NOTES.md says about clocks, and saving the right
  times with a listing is only tested. Reuse is allowed once a folder has been still for long enough.
- It's proved that each folder which isn't skipped is either listed, or gets the names of an old listing that may
  be reused. No other old names are given to any folder.
- A scan goes in short steps. It's proved that each step tries every subfolder of the folders that it lists or
  reuses, or leaves it for a later step. None of those is lost, and the scan only succeeds once they're all done.
- It's proved that a folder's "confirmed" time is read before the drive is asked about it. That its whole path
  still led to it then, and that a refresh stops if FOLDER moves, is only tested.
- It's proved that an error in a subfolder only stops a refresh once the drive has been asked again, and hasn't
  said that the folder has gone. Telling a private or missing folder from a failing drive is only tested, and so
  is never saving a listing that was cut short.

Two more things are proved of a model of the whole scan, and not of the program itself. A scan checks the top and
every subfolder, and nothing else. And on a still tree, a refresh finds the same folders and names as a first
index would, if each old listing was right when it was made and the folder's times show any change since. That
the program follows the model and saves all that it finds, so that both indexes print the same, is only tested.

### `--exclude` leaves names out
It's proved that a new listing has no excluded name, and that the drive isn't asked about that name. Each step
of a scan, if it succeeds, has opened only the folders that were left for it and the subfolders in its listings.
Old listings are only reused if their index records the same NAMEs, and a refresh records those it was given. A
first-version index counts as having none.

That these add up, so that no search finds what's left out and every other name is kept, is only tested.

### Your files and your index are safe
- It's proved that a search changes no file and opens only the index, and that a refresh writes to no file but
  the index and its temporary copy.
- It's proved that a refresh only adds to an index once it has locked it, and seen that it's the same file and
  size as before. It writes over nothing but the two copies of the header. The header that leads to the new
  contents is written last, once they're on the disk, and is synced before the addition counts as done.
- It's proved that `--rebuild` reuses no listing, never adds to the old file, and copies nothing from it.

It's only tested that the index is usable after a kill, a power cut or a failing disk, and beside other runs.
So is clearing out the names of a folder that has become private, and that a refresh doesn't undo a rebuild or a
`chmod`, empty the index, or warn when another overtakes it.

### A name can't control your terminal
It's proved that an escaped path has no ASCII control bytes, and that the real bytes can be read back from it.
It's only tested that every printed path is escaped, and that Unicode's other controls and invisible characters
are too.
