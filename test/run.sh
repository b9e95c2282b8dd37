#!/bin/sh
# Runs the built program, $PROGRAM, on real folders. It starts in an empty folder.
set -eu

# Runs the program, saves what it prints in the files out and err, and checks its exit code.
run() {
  expected_code=$1
  shift
  code=0
  "$PROGRAM" "$@" > out 2> err || code=$?
  [ "$code" = "$expected_code" ] || { echo "$*: exit code $code: $(cat err)"; exit 1; }
}

expect_equal() {
  [ "$1" = "$2" ] || { printf 'got:\n%s\nexpected:\n%s\n' "$1" "$2"; exit 1; }
}

# Refreshes, and checks the summary. Listings are reused only on some kinds of disk.
refresh() {
  run 0 refresh index share
  case $(stat -f -c %T .) in
    ext2/ext3 | xfs | btrfs | tmpfs) expect_equal "$(cat out)" "$1: $2, 0 skipped" ;;
    *) expect_equal "$(cut -d: -f1 out)" "$1" ;;
  esac
}

mkdir -p share/projects/apollo/drafts share/archive outside
touch share/projects/apollo/drafts/plan.txt outside/secret
ln -s ../outside share/link
mkfifo share/pipe

refresh "7 names in 5 folders" "5 listed, 0 reused"
expect_equal "$(stat -c %a index)" 600
chmod 644 index
sleep 3.1
run 0 refresh index share
expect_equal "$(stat -c %a index)" 644
refresh "7 names in 5 folders" "0 listed, 5 reused"
run 0 refresh index share --rebuild
expect_equal "$(cat out)" "7 names in 5 folders: 5 listed, 0 reused, 0 skipped"
expect_equal "$(stat -c %a index)" 644

# The renamed folder and its two parents have changed, but nothing below it has.
mv share/projects share/archive/2026
refresh "7 names in 5 folders" "3 listed, 2 reused"

# Putting a folder's modification time back doesn't hide a change.
touch -r share/archive/2026/apollo/drafts then
touch share/archive/2026/apollo/drafts/plan2.txt
touch -r then share/archive/2026/apollo/drafts
run 0 refresh index share
expect_equal "$(cut -d: -f1 out)" "8 names in 5 folders"

# Searches, and checks the paths that are printed, less the part above this folder. Any more
# arguments go to the search too.
search() {
  fragment=$1
  expected=$2
  shift 2
  run 0 search index "$@" -- "$fragment"
  expect_equal "$(cut -f2 out | sed 's|^.*/share/||')" "$expected"
}

search PLAN2 archive/2026/apollo/drafts/plan2.txt
search link link
run 1 search index secret

# The branch is found by where it is now. A link isn't a folder, and --in doesn't follow one.
search plan2 archive/2026/apollo/drafts/plan2.txt 2026 --in share/link/../archive
run 1 search index plan2 projects
run 2 search index plan2 --in share/projects
search i "$(printf 'link\npipe')" --files
run 2 search index secret --in share/link

# A relative folder starts from where the current one really is.
ln -s share/archive door
(cd door && "$PROGRAM" search ../../index plan2 --in 2026) > out
expect_equal "$(cut -f2 out)" "$(pwd -P)/share/archive/2026/apollo/drafts/plan2.txt"

mv share away
search plan2 archive/2026/apollo/drafts/plan2.txt --in share/archive
mv away share

# Names may have any bytes, and `printf %b` turns a result back into a path.
odd=$(printf 'odd\377\n\033[2J\\')
mkdir "share/$odd"
touch "share/$odd/-inside"
run 0 refresh index share
search "$(printf '\377')" 'odd\xff\x0a\x1b[2J\\/'
search -ins 'odd\xff\x0a\x1b[2J\\/-inside'
search -ins 'odd\xff\x0a\x1b[2J\\/-inside' "$(printf '\377')" --in "share/$odd"
test -e "$(env printf %b "$(cut -f2 out)")"

# A path may be longer than the 4,096 bytes that the system takes in one call.
python3 -c '
import os
os.chdir("share")
for _ in range(1500):
    os.mkdir("deep")
    os.chdir("deep")
open("bottom", "w")
'
run 0 refresh index share
search bottom "$(python3 -c 'print("deep/" * 1500)')bottom"
rm -r share/deep
