#!/usr/bin/env python3
"""Runs $PROGRAM on a tree like that of a folder which has been copied into itself again and again.

To time a deeper one, give its depth as the argument.
"""
import os
import subprocess
import sys
import time

DEPTH = int(sys.argv[1]) if len(sys.argv) > 1 else 10_000
START = os.getcwd()

os.mkdir("share")
os.chdir("share")
for _ in range(DEPTH):
    os.mkdir("copy")
    os.mkdir("docs")
    os.chdir("copy")
open("bottom", "w").close()
os.chdir(START)


def run(*arguments):
    return subprocess.check_output([os.environ["PROGRAM"], *arguments], text=True, timeout=100)


try:
    start = time.monotonic()
    summary = run("refresh", "index", "share")
    size = os.path.getsize("index")
    print(f"{time.monotonic() - start:.1f} s, {size:,} bytes: {summary}", end="")
    assert summary.startswith(f"{2 * DEPTH + 1:,} names in {2 * DEPTH + 1:,} folders"), summary
    assert run("search", "index", "bottom").endswith(f"/share/{'copy/' * DEPTH}bottom\n")
    found = run("search", "index", "copy", "bottom", "--in", f"share/{'copy/' * DEPTH}")
    assert found.endswith(f"/share/{'copy/' * DEPTH}bottom\n")
    found = run("search", "index", "docs", "--in", f"share/{'copy/' * (DEPTH // 2)}", "-n", str(DEPTH))
    assert len(found.splitlines()) == DEPTH - DEPTH // 2
    assert size < 2000 * DEPTH, size
finally:
    subprocess.run(["rm", "-r", "share"], check=True)
