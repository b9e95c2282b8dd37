# Reviews

## 2027-01-07, at 6d564df
Two bugs were found, and both need a rare event. Neither is in `--exclude`.

### Bug 1: a listing that ends in "no such file" is taken to be whole, and is then reused
The error is injected here, as no network drive was at hand. It stands for a server that fails one listing of
a folder that's still there.

    mkdir -p share/Acme/2024; touch share/a.txt share/Acme/budget.xlsx share/Acme/2024/plan.txt
    qfi refresh i.qfi share
    touch share/Acme/new.txt; sleep 4
    strace -f -o /dev/null -P "$PWD/share/Acme" -e inject=getdents64:error=ENOENT:when=1 \
      qfi refresh i.qfi share
    qfi refresh i.qfi share      # with no fault
    qfi search i.qfi budget

- **Right:** the second refresh exits with 2 and keeps the old index, as README.md says of an error in a
  folder that's still there. It does so for EIO. At the least it reports the folder and exits with 1. The third
  refresh then has all 6 names (rule 2), and the search finds budget.xlsx (rule 1).
- **Seen:** the second prints `2 names in 2 folders: 2 listed, 0 reused, 0 skipped`, gives no warning and
  exits with 0. The third prints `2 names in 2 folders: 0 listed, 2 reused, 0 skipped`. Searches for `budget`
  and `plan` match nothing. A refresh with `--rebuild` brought the branch back.
- **With no injected error:** a folder of 3,000 files was deleted between two reads of its listing (strace
  only paused the refresh). README.md says that it's reported and skipped, with exit code 1. The refresh said
  `0 skipped`, exited with 0, and indexed 254 of the deleted files.

### Bug 2: a search mixes two indexes if one is copied over the other as it runs
    mkdir -p t/Acme t/Birch; touch t/Acme/budget.xlsx t/Birch/letter.docx
    qfi refresh old.qfi t
    mv t/Acme/budget.xlsx t/Birch; mv t/Birch/letter.docx t/Acme
    qfi refresh new.qfi t
    cp old.qfi live.qfi
    strace -f -o /dev/null -P "$PWD/live.qfi" -e inject=preadv2:delay_enter=500000:when=10 \
      qfi search live.qfi budget &
    sleep .25; cp new.qfi live.qfi; wait

- **Right:** Acme/budget.xlsx, Birch/budget.xlsx, or "the index is damaged" with exit code 2. A search finds
  nothing that lacks its fragment (rule 1), and a damaged index is never believed (rule 7).
- **Seen:** it prints `…/t/Acme/letter.docx`, and exits with 0.
- It happens without strace too: in 2 of 28,000 searches beside a loop of such copies. Both files had the
  same size. Replacing the index with `mv`, or by a refresh, never did it.

### For the owner to decide
README.md or NOTES.md names each of these gaps. Each was tried, and could hurt a user.
1. **An unmounted drive can still empty the index, with exit code 0 and no warning.** One stray `.DS_Store`
   in the bare mount point is enough. A drive that's mounted below FOLDER loses its names in the same way.
   (An emptied folder stood in for the drive.) Should a refresh warn when a whole branch vanishes?
2. **A folder that's moved during a refresh can be missing, with no warning.** Moved from a part that
   wasn't yet scanned to one that was, its 31 names were in neither place, and the refresh said `0 skipped`.
   With a nightly job, that lasts a day.
3. **A shared index keeps the names of a folder that was moved into a private one.** After `mv hr private/`
   and a refresh, no search finds `layoffs-list.xlsx`, but `grep` finds it in the file until `--rebuild`.
4. **A qfi from before `--exclude` calls every new index damaged,** even one made without the option. Its
   refresh then replaces the index, and brings the snapshots back.
5. **If FOLDER holds nothing but `.snapshot`,** `--exclude .snapshot` exits with 2 and keeps the old index,
   so searches still find the copies. This is the open question in NOTES.md.

### What was tried, and held
- 8,000 searches over 200 refreshes, on ext4 and tmpfs, against a model written from README.md. It drew odd
  bytes, moves, deletions, changing NAMEs, several fragments, `--in`, `--files`, `--folders` and `-n`, and
  compared paths, order, totals and exit codes.
- 57 spellings in a dozen scripts, of which 48 matched. The rest ask for more than README.md clearly offers,
  such as `thor` for `Þór`, `...` for `…`, or Thai and Hindi marks typed in another order.
- One flipped bit in each byte of an index that had been added to, and the file cut short or zeroed at every
  seventh byte. Each search gave the right answer, or exited with 2.
- Three refreshes at once, with different NAMEs, rebuilds and kills, beside 27,000 searches. A limit on the
  file's size, too few file handles, and failing listings, reads, syncs and renames.
- Private folders, left out or not. An index inside the tree, behind a link, or given as a pipe. Odd NAMEs
  and orders of options. Indexes made by the first version, and by the one before `--exclude`.
- 2.3 million names in one folder, and 700,000 folders in one. No refresh took over 5 s, and no search over 2 s.
- One slow case isn't counted, since no real drive looks like it. With 100,000 names that each repeat the
  word `0` 120 times, a fragment that repeats it 100 times took 78 s.

Not tried: real network drives, snapshot servers and mounts, a power cut, or a clock that's reset.
