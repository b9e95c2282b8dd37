#!/usr/bin/env python3
"""Runs four refreshes of $PROGRAM at once, again and again. None may warn, and no name may be lost.

To try for longer, give a number of rounds as the argument.
"""
import os
import subprocess
import sys
import time

ROUNDS = int(sys.argv[1]) if len(sys.argv) > 1 else 200
REFRESH = [os.environ["PROGRAM"], "refresh", "index", "share"]

for folder in range(300):
    os.makedirs(f"share/{folder}")
    for number in range(30):
        open(f"share/{folder}/file {number}.txt", "w").close()

time.sleep(3.1)
subprocess.run(REFRESH, check=True)
for round in range(ROUNDS):
    open(f"share/{round % 3}/added {round}", "w").close()
    runs = [subprocess.Popen(REFRESH, stdout=subprocess.DEVNULL, stderr=subprocess.PIPE) for _ in range(4)]
    outcomes = [(run.communicate()[1], run.returncode) for run in runs]
    assert outcomes == [(b"", 0)] * 4, (round, outcomes)

    found = subprocess.check_output([os.environ["PROGRAM"], "search", "index", "added", "-n", str(ROUNDS)])
    assert len(found.splitlines()) == round + 1, round
