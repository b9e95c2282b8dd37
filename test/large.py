#!/usr/bin/env python3
"""Runs $PROGRAM on a large tree that's changed during refreshes, and checks it against os.walk.

To time a larger tree, give a number of names as the argument.
"""
import os
import random
import re
import shutil
import subprocess
import sys
import threading
import time

NAMES = int(sys.argv[1]) if len(sys.argv) > 1 else 100_000
TOP = os.path.realpath("share")
rng = random.Random(1)
words = ["".join(rng.choices("aeioubcdlmnprstAB", k=rng.randint(3, 9))) for _ in range(5000)]


def run(*arguments, exit_codes):
    result = subprocess.run([os.environ["PROGRAM"], *arguments], capture_output=True, text=True)
    assert result.returncode in exit_codes, (arguments, result)
    return result.stdout


def timed(*arguments):
    start = time.monotonic()
    output = run(*arguments, exit_codes=[0])
    print(f"{time.monotonic() - start:.3f} s: {' '.join(arguments)}")
    return output


def search(index, *arguments):
    output = run("search", index, *arguments, "-n", str(2 * NAMES), exit_codes=[0, 1])
    return [line.split("\t")[1] for line in output.splitlines()]


def new_path(folder):
    return f"{folder}/{rng.choice(words)} {rng.choice(words)}_{rng.randrange(10**6)}"


def change_at_random(folders, until):
    while not until.is_set():
        folder = rng.choice(folders[1:])
        try:
            match rng.randrange(10):
                case 0:
                    moved = new_path(rng.choice(folders[:20]))
                    os.rename(folder, moved)
                    folders.append(moved)
                case 1:
                    os.remove(f"{folder}/{rng.choice(os.listdir(folder) or ['none'])}")
                case _:
                    open(new_path(folder), "w").close()
        except OSError:
            pass  # An earlier change moved it, or the move would have put it inside itself.
        time.sleep(0.0005)


os.mkdir(TOP)
folders = [TOP]
for _ in range(NAMES // 20):
    folders.append(new_path(rng.choice(folders)))
    os.mkdir(folders[-1])
    for _ in range(19):
        open(new_path(folders[-1]) + rng.choice([".txt", ".pdf"]), "w").close()

time.sleep(3.1)
timed("refresh", "index", TOP)
timed("refresh", "index", TOP)
timed("search", "index", words[0])
timed("search", "index", "e")
timed("search", "index", "e", "a", "--files")

# A folder that's moved during a refresh may be skipped, which gives exit code 1.
is_done = threading.Event()
changer = threading.Thread(target=change_at_random, args=(folders, is_done), daemon=True)
changer.start()
for _ in range(3):
    run("refresh", "index", TOP, exit_codes=[0, 1])
is_done.set()
changer.join()

print(run("refresh", "index", TOP, exit_codes=[0]), end="")
run("refresh", "new_index", TOP, exit_codes=[0])
entries = [
    (name.lower(), f"{folder}/{name}{ending}")
    for folder, subfolders, files in os.walk(TOP)
    for names, ending in [(subfolders, "/"), (files, "")]
    for name in names
]

for fragment in ["_", "Ab", "zzz", "7.pdf", *(word[1:] for word in words[:20])]:
    found = search("index", fragment)
    assert found == search("new_index", fragment), fragment
    wanted = fragment.lower()
    assert sorted(found) == sorted(path for name, path in entries if wanted in name), fragment


def fit(name, fragment):
    starts_word = re.search(f"[^a-z0-9]{re.escape(fragment)}", name)
    grades = [name == fragment, name.rsplit(".", 1)[0] == fragment, name.startswith(fragment), starts_word]
    return next((grade for grade, holds in enumerate(grades) if holds), 4)


def ranked_matches(fragments):
    rows = []
    for name, path in entries:
        fits = sorted((fit(name, fragment) for fragment in fragments if fragment in name), reverse=True)
        below = path[len(TOP):].strip("/")
        if fits and all(fragment in below.lower() for fragment in fragments):
            rows.append((-len(fits), fits, len(name), below.count("/"), below.split("/"), path))
    return [row[-1] for row in sorted(rows)]


# Some of these folders have been moved, and the listings below them have been reused.
branches = sorted(path for _, path in entries if path.endswith("/") and path.count("/") <= TOP.count("/") + 3)
for branch in rng.sample(branches, 3):
    folder_word = os.path.basename(branch[:-1]).split()[0].lower()
    for fragments in [[folder_word, ".pdf"], ["ab", "7", "e"]]:
        expected = ranked_matches(fragments)
        assert search("index", *fragments) == search("new_index", *fragments[::-1]) == expected, fragments
        inside = [path for path in expected if path.startswith(branch) and path != branch]
        for option, is_folder in [("--files", False), ("--folders", True)]:
            kept = [path for path in inside if path.endswith("/") == is_folder]
            assert search("index", *fragments, "--in", branch, option) == kept, (fragments, branch, option)

# A refresh notices damage to any part of a large index, even one that it doesn't need to read.
with open("new_index", "r+b") as index:
    index.seek(os.path.getsize("new_index") // 2)
    index.write(b"damage")
result = subprocess.run([os.environ["PROGRAM"], "refresh", "new_index", TOP], capture_output=True)
assert result.returncode == 0 and b"the index is damaged" in result.stderr, result
assert search("new_index", "_") == search("index", "_")

shutil.rmtree(TOP)
