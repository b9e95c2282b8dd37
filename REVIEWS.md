# Reviews

Bugs 1 to 4 and point 8 have since been fixed, and the owner has kept point 5 as it is. The rest are as described.

## 2027-01-07, second review, at 2cc852a
This looked where the first review, below, didn't. Three more bugs were found, and each needs something else to
happen while a refresh runs. The code is the same, so the first review's two bugs are still open.

Each example starts afresh from this. `pause` holds a refresh up for 4 seconds, as a slow drive would. All three
were also seen without it, on a tree of 1.3 million names.

    mkdir -p share/Acme share/Birch; touch share/Birch/budget.xlsx
    qfi refresh i.qfi share; chmod 644 i.qfi
    pause() { strace -f -o /dev/null -P "$PWD/share/Acme" \
      -e inject=getdents64:delay_enter=4000000:when=1 "$@"; }

### Bug 3: an index that's made private during a refresh is shared again
    pause qfi refresh i.qfi share --exclude .snapshot &
    sleep 1; chmod 600 i.qfi; wait
    stat -c %a i.qfi

- **Right:** 600. README.md says that `chmod` decides who shares an index, and that "refreshes keep its mode".
- **Seen:** 644, with no warning and exit code 0. Everyone can read every name again, and later refreshes keep
  that mode. A `chgrp` is undone in the same way.
- It happens with `--rebuild`, or when the NAMEs change, for a `chmod` at any time in the scan. Those refreshes
  list every folder, so they're the longest. One that reused its listings kept the new mode.

### Bug 4: if FOLDER is renamed during a refresh, paths are "confirmed" after they've gone
    pause qfi refresh i.qfi share &
    sleep 1; mv share share.old; mkdir -p share/Birch; touch share/Birch/letter.docx; date -u; wait
    qfi search i.qfi budget

- **Right:** the refresh fails or warns, or share/Birch/budget.xlsx isn't dated after the `mv`. A result never
  says that it was confirmed later than it really was (rule 5), and README.md says that a folder's whole path
  still led to it in its "confirmed" second.
- **Seen:** the `mv` was done by 09:37:59. The refresh said `0 skipped` and exited with 0. The search printed
  `2027-01-07T09:38:02Z` for `…/share/Birch/budget.xlsx`, a path that hadn't existed for 3 seconds.
- On the large tree, 140,886 results were dated after their top had been renamed. A job that rotates copies,
  such as `mv nightly.0 nightly.1`, could do this. The next refresh puts it right.

### Bug 5: an interrupted refresh can leave a temporary copy that no refresh removes
    pause qfi refresh i.qfi share --rebuild &
    sleep 1; pause timeout -s INT 1 qfi refresh i.qfi share --rebuild; wait
    qfi refresh i.qfi share; qfi refresh i.qfi share --rebuild; ls -A

- **Right:** just i.qfi and share. README.md lets refreshes run together, and says that an interrupted one may
  leave a hidden file, "which the next one removes".
- **Seen:** `.i.qfi.…-2.saving~` is still there. With only one refresh running, its file was removed.
- On the large tree the file had 9.6 MB, with the index's mode of 644. It still had a name in it after
  `--rebuild --exclude` had left that name out, though `--rebuild` is README.md's way to be rid of old names.

### For the owner to decide
These go on from the first review's five. Each was tried, and an owner could have wanted it.

6. **A Japanese or Korean fragment also finds other words.** Its last letter matches any letter that's built on
   it, so `カート` (cart) finds `カード明細.pdf` (card statement), and `사지` finds `사진.jpg`. A test asks for
   this, but README.md doesn't list it (rule 8).
7. **`--in` refuses a folder that's copied from the results, if it has an escape.** README.md says to "spell it
   as the results do". But `❤️ Photos` is printed as `❤\xef\xb8\x8f Photos/`, and that gives "the index has no
   such folder". A backslash or a no-break space is escaped too.
8. **A second `--in` silently replaces the first.** `budget --in share/Birch --in share/Acme` says that no name
   matched. Since `--exclude` can be repeated, a user may expect both folders.
9. **A slow refresh undoes a later one's `--exclude`.** An earlier rebuild without the option finished last, and
   the snapshots came back with no warning. NOTES.md says that the last to finish wins.
10. **The wrong FOLDER replaces a whole index, with exit code 0,** even if that folder is empty. Someone who runs
    `qfi refresh i.qfi share/Acme` to update one branch loses all the others. NOTES.md allows it.
11. **`--rebuild` can't replace an index that has a bad sector.** With EIO injected into reads of the old file, it
    exits with 2, though it needs nothing from that file.

### What was tried, and held
- 36 refreshes of one index, as its tree grew from 850,000 names to 1.3 million, with moves, deletions and
  folders made private and public. 1,440 searches gave the same paths, order and totals as a new index, and 72
  full lists of matches agreed with a walk of the tree.
- 600 refreshes of changing trees, with the system's answers rewritten to look like other drives: NFS, 2-second
  ticks, clocks from a day to centuries out, listings without kinds, and inode numbers over 2^63.
- Injected errors: a kernel that lacks or refuses `openat2`, `statx`, `faccessat2` or `preadv2`, and twelve kinds
  each from opening, checking and listing a folder.
- One core. Trees in /dev, which has mounts in it, and in /sys. /proc/sys is refused as FOLDER, with exit code 2.
- 31 odd names as FOLDER, INDEX, the current folder, `--in`, a fragment and a link's target. Every Unicode
  character in a name: no control was printed, and `printf %b` gave each name back.
- Branching trees with paths of many times 4 KB and private folders in them. 50,000 private folders, 50,000
  NAMEs and 20,000 fragments each took under 3 s.
- Output sent into the index itself, closed or full streams, and `flock` on the index or the folder. A refresh
  that can't print its summary exits with 101, which README.md doesn't list.

Still not tried: real network drives, snapshot servers, fscrypt, a power cut, or a reset of our own clock.

## 2027-01-07, at 6d564df
Two bugs were found, and both need a rare event. Neither is in `--exclude`.

### Bug 1: a listing that ends in "no such file" is taken to be whole, and is then reused
The error is injected here, as no network drive was at hand. It stands for a server that fails one listing of
a folder that's still there.

    mkdir -p share/Acme/2024; touch share/a.txt share/Acme/budget.xlsx share/Acme/2024/plan.txt
    qfi refresh i.qfi share
    touch share/Acme/new.txt; sleep 4
    strace -f -o /dev/null -P "$PWD/share/Acme" -e inject=getdents64:error=ENOENT:when=1 \
      qfi refresh i.qfi share
    qfi refresh i.qfi share      # with no fault
    qfi search i.qfi budget

- **Right:** the second refresh exits with 2 and keeps the old index, as README.md says of an error in a
  folder that's still there. It does so for EIO. At the least it reports the folder and exits with 1. The third
  refresh then has all 6 names (rule 2), and the search finds budget.xlsx (rule 1).
- **Seen:** the second prints `2 names in 2 folders: 2 listed, 0 reused, 0 skipped`, gives no warning and
  exits with 0. The third prints `2 names in 2 folders: 0 listed, 2 reused, 0 skipped`. Searches for `budget`
  and `plan` match nothing. A refresh with `--rebuild` brought the branch back.
- **With no injected error:** a folder of 3,000 files was deleted between two reads of its listing (strace
  only paused the refresh). README.md says that it's reported and skipped, with exit code 1. The refresh said
  `0 skipped`, exited with 0, and indexed 254 of the deleted files.

### Bug 2: a search mixes two indexes if one is copied over the other as it runs
    mkdir -p t/Acme t/Birch; touch t/Acme/budget.xlsx t/Birch/letter.docx
    qfi refresh old.qfi t
    mv t/Acme/budget.xlsx t/Birch; mv t/Birch/letter.docx t/Acme
    qfi refresh new.qfi t
    cp old.qfi live.qfi
    strace -f -o /dev/null -P "$PWD/live.qfi" -e inject=preadv2:delay_enter=500000:when=10 \
      qfi search live.qfi budget &
    sleep .25; cp new.qfi live.qfi; wait

- **Right:** Acme/budget.xlsx, Birch/budget.xlsx, or "the index is damaged" with exit code 2. A search finds
  nothing that lacks its fragment (rule 1), and a damaged index is never believed (rule 7).
- **Seen:** it prints `…/t/Acme/letter.docx`, and exits with 0.
- It happens without strace too: in 2 of 28,000 searches beside a loop of such copies. Both files had the
  same size. Replacing the index with `mv`, or by a refresh, never did it.

### For the owner to decide
README.md or NOTES.md names each of these gaps. Each was tried, and could hurt a user.
1. **An unmounted drive can still empty the index, with exit code 0 and no warning.** One stray `.DS_Store`
   in the bare mount point is enough. A drive that's mounted below FOLDER loses its names in the same way.
   (An emptied folder stood in for the drive.) Should a refresh warn when a whole branch vanishes?
2. **A folder that's moved during a refresh can be missing, with no warning.** Moved from a part that
   wasn't yet scanned to one that was, its 31 names were in neither place, and the refresh said `0 skipped`.
   With a nightly job, that lasts a day.
3. **A shared index keeps the names of a folder that was moved into a private one.** After `mv hr private/`
   and a refresh, no search finds `layoffs-list.xlsx`, but `grep` finds it in the file until `--rebuild`.
4. **A qfi from before `--exclude` calls every new index damaged,** even one made without the option. Its
   refresh then replaces the index, and brings the snapshots back.
5. **If FOLDER holds nothing but `.snapshot`,** `--exclude .snapshot` exits with 2 and keeps the old index,
   so searches still find the copies. This is the open question in NOTES.md.

### What was tried, and held
- 8,000 searches over 200 refreshes, on ext4 and tmpfs, against a model written from README.md. It drew odd
  bytes, moves, deletions, changing NAMEs, several fragments, `--in`, `--files`, `--folders` and `-n`, and
  compared paths, order, totals and exit codes.
- 57 spellings in a dozen scripts, of which 48 matched. The rest ask for more than README.md clearly offers,
  such as `thor` for `Þór`, `...` for `…`, or Thai and Hindi marks typed in another order.
- One flipped bit in each byte of an index that had been added to, and the file cut short or zeroed at every
  seventh byte. Each search gave the right answer, or exited with 2.
- Three refreshes at once, with different NAMEs, rebuilds and kills, beside 27,000 searches. A limit on the
  file's size, too few file handles, and failing listings, reads, syncs and renames.
- Private folders, left out or not. An index inside the tree, behind a link, or given as a pipe. Odd NAMEs
  and orders of options. Indexes made by the first version, and by the one before `--exclude`.
- 2.3 million names in one folder, and 700,000 folders in one. No refresh took over 5 s, and no search over 2 s.
- One slow case isn't counted, since no real drive looks like it. With 100,000 names that each repeat the
  word `0` 120 times, a fragment that repeats it 100 times took 78 s.

Not tried: real network drives, snapshot servers and mounts, a power cut, or a clock that's reset.
