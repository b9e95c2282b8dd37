#!/usr/bin/env python3
"""Runs $PROGRAM under strace, to make its system calls fail and to change things between them.

A fake disk can't show what the runtime makes of each of the system's errors.
"""
import itertools
import os
import shutil
import signal
import subprocess
import sys
import time

PROGRAM = os.environ["PROGRAM"]
ACME = os.path.realpath("share/Acme")
REFRESH = ["refresh", "index", "share"]

if not shutil.which("strace") or subprocess.run(["strace", "-o", "trace", "true"]).returncode != 0:
    with open(os.environ["SKIP_FILE"], "w") as reason:
        reason.write("strace can't be run here")
    sys.exit()


def run(*arguments):
    result = subprocess.run([PROGRAM, *arguments], capture_output=True, text=True, timeout=60)
    return result.returncode, result.stdout, result.stderr


def read(path):
    with open(path, "rb") as file:
        return file.read()


def start_traced(path, injection, arguments):
    open("trace", "w").close()
    line = ["strace", "-f", "-o", "trace", "-P", path, "-e", f"inject={injection}", PROGRAM, *arguments]
    return subprocess.Popen(line, stdout=subprocess.PIPE, stderr=subprocess.PIPE, text=True)


def finish(process):
    stdout, stderr = process.communicate(timeout=60)
    return process.returncode, stdout, stderr


def run_failing(path, call, when, error, arguments):
    """Returns none if there weren't enough calls on `path` for one to fail."""
    result = finish(start_traced(path, f"{call}:error={error}:when={when}", arguments))
    return result if b"INJECTED" in read("trace") else None


def run_paused(path, call, number, meanwhile, arguments):
    """Calls `meanwhile` just after that call on `path`. Returns none if there weren't so many."""
    process = start_traced(path, f"{call}:signal=SIGSTOP:when={number}", arguments)
    while process.poll() is None:
        stops = [line for line in read("trace").splitlines() if b"stopped by SIGSTOP" in line]
        if stops:
            try:
                meanwhile()
            finally:
                os.kill(int(stops[0].split()[0]), signal.SIGCONT)
            return finish(process)
        time.sleep(0.002)
    finish(process)


def make_share(acme_files):
    shutil.rmtree("share", ignore_errors=True)
    for folder in ["share/Acme/2024", "share/Birch"]:
        os.makedirs(folder)
    for file in ["Birch/budget.xlsx", "Acme/2024/plan.txt", *(f"Acme/file {n}" for n in range(acme_files))]:
        open(f"share/{file}", "w").close()


WITHOUT_ACME = "3 names in 2 folders: 2 listed, 0 reused, 1 skipped\n"
ACME_GONE = (1, WITHOUT_ACME, f"qfi: skipped {ACME}/: no such file or folder\n")
ACME_SKIPPED = (1, WITHOUT_ACME, f"qfi: skipped {ACME}/: the system reported an error\n")
ACME_FAILED = (2, "", f"qfi: {ACME}/: the system reported an error (--keep-going skips such folders)\n")
MOVED = "it was moved or replaced during the refresh, so the old index is kept"


def check_deleted_while_listed():
    make_share(3000)
    assert run_paused(ACME, "getdents64", 3, lambda: shutil.rmtree(ACME), REFRESH) == ACME_GONE


def check_listing_says_no_such_file():
    make_share(3)
    run(*REFRESH)
    before = read("index")
    assert run_failing(ACME, "getdents64", 1, "ENOENT", REFRESH) == ACME_FAILED
    assert read("index") == before

    time.sleep(3.1)  # From now on, a listing that's saved is reused.
    assert run_failing(ACME, "getdents64", 1, "ENOENT", [*REFRESH, "--keep-going"]) == ACME_SKIPPED
    assert run(*REFRESH)[1].startswith("8 names in 4 folders: ")


def paths_found():
    """Returns what the index has below the share. Each name there has one of these letters."""
    lines = [line for letter in "ei2a" for line in run("search", "index", letter, "-n", "9999")[1].splitlines()]
    return {line.split("/share/")[1].rstrip("/") for line in lines}


def check_any_read_of_a_listing_fails():
    """A folder is indexed whole or is reported, and the next refresh has all of it."""
    make_share(600)
    whole = {os.path.relpath(f"{folder}/{name}", "share")
             for folder, folders, files in os.walk("share") for name in folders + files}
    time.sleep(3.1)
    for error, lasts, options in itertools.product(["ENOENT", "EIO"], ["", "+"], [[], ["--keep-going"]]):
        for number in itertools.count(1):
            open("index", "w").close()
            result = run_failing(ACME, "getdents64", f"{number}{lasts}", error, REFRESH + options)
            if result is None:
                break

            case = (error, number, lasts, options, result)
            if result[0] == 0:
                assert number > 1 and paths_found() == whole, case
            elif options:
                assert result == ACME_SKIPPED and paths_found() == {"Acme", "Birch", "Birch/budget.xlsx"}, case
            else:
                assert result == ACME_FAILED and read("index") == b"", case
            assert run(*REFRESH)[0] == 0 and paths_found() == whole, case


def check_deleted_after_any_read():
    for number in itertools.count(1):
        make_share(600)
        result = run_paused(ACME, "getdents64", number, lambda: shutil.rmtree(ACME), REFRESH)
        if result is None:
            break
        assert result == ACME_GONE, (number, result)
    assert number > 3


def check_made_private_during_a_refresh():
    for options in [["--rebuild"], ["--exclude", ".snapshot"]]:
        make_share(3)
        run(*REFRESH)
        os.chmod("index", 0o644)
        result = run_paused(ACME, "getdents64", 1, lambda: os.chmod("index", 0o600), REFRESH + options)
        assert result == (0, "8 names in 4 folders: 4 listed, 0 reused, 0 skipped\n", ""), result
        assert os.stat("index").st_mode & 0o777 == 0o600, options


def check_folder_renamed_during_a_refresh():
    def replace_share():
        os.rename("share", "share.old")
        make_share(3)

    for options in [[], ["--keep-going"], ["--rebuild"]]:
        shutil.rmtree("share.old", ignore_errors=True)
        make_share(3)
        run(*REFRESH)
        before = read("index")
        result = run_paused(ACME, "getdents64", 1, replace_share, REFRESH + options)
        assert result == (2, "", f"qfi: {os.getcwd()}/share/: {MOVED}\n"), result
        assert read("index") == before


def check_folder_above_renamed_during_a_refresh():
    """FOLDER's relative path still leads to it, but the paths of the results don't."""
    here = os.getcwd()
    open("index", "w").close()
    os.mkdir("above")
    os.chdir("above")
    make_share(3)
    for folder, options in itertools.product(["share", f"{here}/above/share"], [[], ["--keep-going"]]):
        refresh = ["refresh", f"{here}/index", folder, *options]
        before = read(f"{here}/index")
        result = run_paused(f"{here}/above/share/Acme", "getdents64", 1,
                            lambda: os.rename(f"{here}/above", f"{here}/above.old"), refresh)
        assert result == (2, "", f"qfi: {here}/above/share/: {MOVED}\n"), result
        assert read(f"{here}/index") == before
        os.rename(f"{here}/above.old", f"{here}/above")
    os.chdir(here)


def make_twin_indexes():
    """Returns two indexes of one size, in which two files have swapped places."""
    shutil.rmtree("share", ignore_errors=True)
    for folder, file in [("Acme", "budget.xlsx"), ("Birch", "letter.docx")]:
        os.makedirs(f"share/{folder}")
        open(f"share/{folder}/{file}", "w").close()

    places = ["Acme", "Birch"]
    by_size = [{}, {}]
    for side in itertools.islice(itertools.cycle([0, 1]), 200):
        run(*REFRESH, "--rebuild")
        size = len(read("index"))
        by_size[side][size] = read("index")
        if size in by_size[1 - side]:
            return by_size[0][size], by_size[1][size]
        os.rename(f"share/{places[side]}/budget.xlsx", f"share/{places[1 - side]}/budget.xlsx")
        os.rename(f"share/{places[1 - side]}/letter.docx", f"share/{places[side]}/letter.docx")


def copy_over_index(contents):
    """It keeps the modification time, as `cp -p` might."""
    with open("index", "wb") as file:
        file.write(contents)
    os.utime("index", (0, 0))


def check_copied_over_during_a_search():
    search = ["search", "index", "budget"]
    first, second = make_twin_indexes()
    answers = [(2, "", "qfi: index: the index is damaged\n")]
    for contents in [first, second]:
        copy_over_index(contents)
        answers.append(run(*search))

    for number in itertools.count(1):
        copy_over_index(first)
        result = run_paused(os.path.realpath("index"), "preadv2", number, lambda: copy_over_index(second), search)
        if result is None:
            break
        assert result in answers, (number, result)
    assert number > 3


check_deleted_while_listed()
check_listing_says_no_such_file()
check_any_read_of_a_listing_fails()
check_deleted_after_any_read()
check_made_private_during_a_refresh()
check_folder_renamed_during_a_refresh()
check_folder_above_renamed_during_a_refresh()
check_copied_over_during_a_search()
