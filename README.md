# qfi: quick filename index

Finds files on a large drive by a fragment of their names. It keeps an index of three-byte pieces of
names, and a refresh lists only the folders that may have changed. It's for Linux.

    stet build -o out/qfi
    out/qfi refresh /tmp/share.qfi /usr/share    # makes the index, and later updates it
    out/qfi search /tmp/share.qfi python -n 3

A search prints when each result was last confirmed (in UTC), a tab and its path:

    2027-01-06T06:23:27Z	/usr/share/gcc/python/
    2027-01-06T06:23:27Z	/usr/share/gdb/python/
    2027-01-06T06:23:27Z	/usr/share/python3/python.mk

## Searching
`qfi search INDEX FRAGMENT [-n N]` prints the best 20 matches, or the best N. It reads only the index.
It exits with 1 if nothing matched, and 2 if it failed. Put `--` before a fragment like `-old`.

- The fragment is looked for in each file's or folder's own name, ignoring case and accents.
- The whole name ranks first, then all but the extension, the start of the name, the start of a
  word, and anywhere else. Ties go to the shorter name, the shallower path, and then the path's order.
- A folder's path ends with `/`. A backslash is shown as `\\`, and any byte that isn't part of a
  visible character as `\xHH`. Bash's `printf %b` undoes that.

## Refreshing
`qfi refresh INDEX FOLDER` opens every folder, and reuses its old listing if its device, inode number
and times are the same, wherever it has moved. Renaming a branch relists just its top and its old and
new parents. A listing is never reused if it was made within 3 seconds of the folder's last change.

| Drive | Listings are reused |
|-|-|
| ext2 to ext4, XFS, Btrfs, F2FS, ZFS, tmpfs | Yes |
| NFS, SMB with `serverino`, Ceph, Lustre | Once two refreshes, over 3 seconds apart, have listed the folder unchanged. So the server's clock needn't be right |
| Any other, such as FAT, FUSE or an overlay | Never, since their folders' times may not move |

A folder that's private, or goes away during the refresh, is reported and skipped, and the exit code
is 1. If the drive itself fails, the refresh exits with 2 and keeps the old index, unless you pass
`--keep-going`. Searches can run during a refresh.

A new index is private to you, since it shows every name that you can list. To share it, `chmod` it.
Refreshes keep its mode.

For 2 million names in 100,000 folders, on a local disk with a warm cache, the index took 90 MB. It was
made in 3 s and refreshed in 2 s, in 155 MB of memory. A search took 5 ms for a rare fragment, and
0.3 s for one that most names have.

## How it's checked
Proved:
- The rule for reuse refuses a listing if its folder changed after the listing began, even in the same
  tick and however far off a server's clock is. That assumes what NOTES.md says about clocks. The rule
  does allow reuse once a folder has been still for long enough.
- Each folder that's visited is listed, or gets the names of an old listing that the rule allows. Its
  "confirmed" time is read before the drive is asked about it.
- An escaped path has no ASCII control bytes, and the original bytes can be read back from it.
- Once both are folded, a name matches exactly when it contains the fragment, and it then has all of
  the fragment's pieces. Intersecting two lists of pages keeps exactly those that are in both.
- A refresh saves no file but the index, and a search changes none.

Only tested:
- That every subfolder is visited, and that a refreshed index answers as a new one does. The tests make
  random changes to a fake drive with a coarse, wrong clock, and change a real tree during refreshes.
- That a whole search finds every match, ranks it and prints the right time, and that case, accents and
  invisible Unicode characters are handled as above.
- That a kill, a power cut, a failing disk or a second run leaves a usable index.
- Which drives are trusted. Only ext4 was tried for real, and network drives only as fakes.

Checked as it runs: each part of the index has a checksum, which is tested when that part is read.
