#!/usr/bin/env python3
"""Runs $PROGRAM under strace, to make its system calls fail and to change things between them.

A fake disk can't show what the runtime makes of each of the system's errors.
"""
import os
import shutil
import signal
import subprocess
import sys
import time

PROGRAM = os.environ["PROGRAM"]
ACME = os.path.realpath("share/Acme")
REFRESH = ["refresh", "index", "share"]

if not shutil.which("strace") or subprocess.run(["strace", "-o", "trace", "true"]).returncode != 0:
    with open(os.environ["SKIP_FILE"], "w") as reason:
        reason.write("strace can't be run here")
    sys.exit()


def run(*arguments):
    result = subprocess.run([PROGRAM, *arguments], capture_output=True, text=True, timeout=60)
    return result.returncode, result.stdout, result.stderr


def read(path):
    with open(path, "rb") as file:
        return file.read()


def start_traced(path, injection, arguments):
    open("trace", "w").close()
    line = ["strace", "-f", "-o", "trace", "-P", path, "-e", f"inject={injection}", PROGRAM, *arguments]
    return subprocess.Popen(line, stdout=subprocess.PIPE, stderr=subprocess.PIPE, text=True)


def finish(process):
    stdout, stderr = process.communicate(timeout=60)
    return process.returncode, stdout, stderr


def run_failing(path, call, when, error, arguments):
    """Returns none if there weren't enough calls on `path` for one to fail."""
    result = finish(start_traced(path, f"{call}:error={error}:when={when}", arguments))
    return result if b"INJECTED" in read("trace") else None


def run_paused(path, call, number, meanwhile, arguments):
    """Calls `meanwhile` just after that call on `path`. Returns none if there weren't so many."""
    process = start_traced(path, f"{call}:signal=SIGSTOP:when={number}", arguments)
    while process.poll() is None:
        stops = [line for line in read("trace").splitlines() if b"stopped by SIGSTOP" in line]
        if stops:
            try:
                meanwhile()
            finally:
                os.kill(int(stops[0].split()[0]), signal.SIGCONT)
            return finish(process)
        time.sleep(0.002)
    finish(process)


def make_share(acme_files):
    shutil.rmtree("share", ignore_errors=True)
    for folder in ["share/Acme/2024", "share/Birch"]:
        os.makedirs(folder)
    for file in ["Birch/budget.xlsx", "Acme/2024/plan.txt", *(f"Acme/file {n}" for n in range(acme_files))]:
        open(f"share/{file}", "w").close()


WITHOUT_ACME = "3 names in 2 folders: 2 listed, 0 reused, 1 skipped\n"
ACME_GONE = (1, WITHOUT_ACME, f"qfi: skipped {ACME}/: no such file or folder\n")
ACME_SKIPPED = (1, WITHOUT_ACME, f"qfi: skipped {ACME}/: the system reported an error\n")
ACME_FAILED = (2, "", f"qfi: {ACME}/: the system reported an error (--keep-going skips such folders)\n")


def check_deleted_while_listed():
    make_share(3000)
    assert run_paused(ACME, "getdents64", 3, lambda: shutil.rmtree(ACME), REFRESH) == ACME_GONE


def check_listing_says_no_such_file():
    make_share(3)
    run(*REFRESH)
    before = read("index")
    assert run_failing(ACME, "getdents64", 1, "ENOENT", REFRESH) == ACME_FAILED
    assert read("index") == before

    time.sleep(3.1)  # From now on, a listing that's saved is reused.
    assert run_failing(ACME, "getdents64", 1, "ENOENT", [*REFRESH, "--keep-going"]) == ACME_SKIPPED
    assert run(*REFRESH)[1].startswith("8 names in 4 folders: ")


check_deleted_while_listed()
check_listing_says_no_such_file()
