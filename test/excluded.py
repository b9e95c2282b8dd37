#!/usr/bin/env python3
"""Runs $PROGRAM with --exclude on real folders, and has inotify say which of them it opens."""
import ctypes
import os
import struct
import subprocess
import time

IN_OPEN = 0x20
ODD = b"odd\xff\n"
libc = ctypes.CDLL(None, use_errno=True)


def run(*arguments):
    result = subprocess.run([os.environ["PROGRAM"], *arguments], capture_output=True)
    assert (result.returncode, result.stderr) == (0, b""), (arguments[:9], result.stderr)
    return result.stdout


def opened_folders():
    opened = set()
    while True:
        try:
            events = os.read(watcher, 1 << 16)
        except BlockingIOError:
            return opened
        while events:
            watch, _, _, name_size = struct.unpack_from("iIII", events)
            if name_size == 0:  # Otherwise it's about something inside the folder.
                opened.add(folder_by_watch[watch])
            events = events[16 + name_size:]


def is_kept(path, excluded):
    return not excluded.intersection(path.split(b"/"))


# FOLDER is the current one, so that each NAME is also a path that leads somewhere.
os.mkdir("share")
os.chdir("share")
clients = [b"%d" % number for number in range(200)]  # These are enough for several cores.
folders = [b".snapshot", b".snapshot/nightly", ODD, b"odd\xfe\n", b"-old", *clients]
folders += [client + below for client in clients for below in [b"/.snapshot", b"/.snapshot/nightly"]]
files = [folder + name for folder in folders for name in [b"/Thumbs.db", b"/thumbs.db"]]
for folder in folders:
    os.mkdir(folder)
for file in files:
    open(file, "w").close()
os.symlink(".snapshot", "link.db")
files.append(b"link.db")

watcher = libc.inotify_init1(os.O_NONBLOCK)
folder_by_watch = {libc.inotify_add_watch(watcher, folder, IN_OPEN): folder for folder in folders}
assert len(folder_by_watch) == len(folders) and -1 not in folder_by_watch, ctypes.get_errno()

nightly = {b".snapshot", b"Thumbs.db"}
many = nightly | {b"absent %d" % number for number in range(20_000)}
time.sleep(3.1)
for excluded in [set(), nightly, nightly, {ODD, b"-old", b"link.db"}, many, many, set()]:
    summary = run("refresh", "../index", ".", *(b"--exclude=" + name for name in excluded))
    kept_folders = {folder for folder in folders if is_kept(folder, excluded)}
    kept_files = [file for file in files if is_kept(file, excluded)]
    assert opened_folders() == kept_folders, len(excluded)

    counts = f"{len(kept_folders) + len(kept_files):,} names in {len(kept_folders) + 1} folders: ".encode()
    assert summary.startswith(counts) and summary.endswith(b", 0 skipped\n"), summary

    lines = run("search", "../index", ".db", "-n", "9999").splitlines()
    paths = [line.split(b"\t")[1].removeprefix(os.getcwdb() + b"/") for line in lines]
    assert sorted(path.decode("unicode_escape").encode("latin-1") for path in paths) == sorted(kept_files)
