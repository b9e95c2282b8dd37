#!/usr/bin/env python3
"""Times qfi on a working day of an office's shared drive.

    bench/day.py make FOLDER [NAMES]     makes the drive, with 2 million names unless told otherwise
    bench/day.py run FOLDER PROGRAM...   runs the day with each program, and compares their answers

The day undoes its own changes, so one drive serves for many runs.
"""
import collections
import itertools
import os
import random
import re
import sys
import time

WORDS = """report budget invoice resume meeting notes draft final contract proposal summary plan
review minutes agenda project sales quarterly annual forecast presentation letter memo policy
schedule estimate order receipt statement analysis audit payroll tax marketing design photo scan
copy signed approved template form application offer training manual guide checklist inventory
expenses travel customer supplier agreement renewal insurance lease legal board strategy update
status weekly monthly survey results data export backup archive old new internal external brochure
logo newsletter campaign pricing quote tender specification drawing timesheet benefits""".split()
FOREIGN = """résumé Résumé été présentation données société Übersicht Prüfung Geschäft Straße año
reunión información relatório orçamento smlouva žádost отчёт Договор бюджет счёт Протокол έκθεση
Σύμβαση 報告 会議 予算 請求書 見積もり 合同 보고서 회의록 تقرير עדכון""".split()
EXTENSIONS = [".pdf"] * 5 + [".docx"] * 4 + [".xlsx"] * 3 + [".pptx", ".txt", ".jpg", ".PDF", ".msg"]
SYLLABLES = [a + b + c for a in "b br c ch d f g h j k l m n p r s st t v w z".split()
             for b in "aeiou" for c in ["", "n", "r", "l", "s", "x"]]
COMMON = ["report", "resume", "budget 2024", ".pdf", "invoice", "final", "Meeting notes", "2023",
          "contract", "_v2", "отчёт", ".xlsx", "draft", "plan"]

rng = random.Random(1)
CLIENTS = ["".join(rng.choices(SYLLABLES, k=rng.randint(2, 3))).title() for _ in range(5000)]
WORD_WEIGHTS = list(itertools.accumulate(1 / (rank + 8) for rank in range(len(WORDS))))


def word():
    chosen = rng.choices(WORDS, cum_weights=WORD_WEIGHTS)[0]
    return rng.choice([chosen, chosen, chosen.title(), chosen.title(), chosen.upper()])


def new_name(extension):
    if extension and rng.random() < 0.06:
        return f"{rng.choice(['IMG_', 'DSC'])}{rng.randrange(10**5):05}.{rng.choice(['jpg', 'JPG'])}"
    is_foreign = rng.random() < 0.177
    while True:
        parts = [word() for _ in range(rng.randint(1, 3))]
        if is_foreign:
            parts[rng.randrange(len(parts))] = rng.choice(FOREIGN)
        if rng.random() < 0.5:
            parts.insert(rng.randrange(len(parts) + 1), rng.choice(CLIENTS))
        if rng.random() < 0.6:
            parts.append(str(rng.randint(2012, 2026)))
        if rng.random() < 0.3:
            parts.append(f"v{rng.randint(1, 12)}")
        name = rng.choice("   _-").join(parts) + extension
        if 10 <= len(name.encode()) <= 50:
            return name


def add_file(folder):
    while True:
        path = f"{folder}/{new_name(rng.choice(EXTENSIONS))}"
        try:
            os.mknod(path)
            return path
        except FileExistsError:
            pass


def make(top, name_count):
    os.makedirs(top)
    folders = [(top, 0)]
    while len(folders) < name_count // 20:
        parent, depth = rng.choice(folders) if len(folders) > 12 else folders[0]
        path = f"{parent}/{new_name('')}"
        if depth < 10 and not os.path.exists(path):
            os.mkdir(path)
            folders.append((path, depth + 1))

    large = set(rng.sample(range(len(folders)), 5))
    for number, (folder, _) in enumerate(folders):
        for _ in range(name_count // 100 if number in large else int(rng.expovariate(1 / 18.5))):
            add_file(folder)


def searches():
    rare = [rng.choice(CLIENTS).lower() for _ in range(170)]
    rare += [rng.choice(["IMG_", ""]) + f"{rng.randrange(10**5):05}" for _ in range(80)]
    short = rng.choices(["e", "a", "q", "7", "_", "é", "報", "re", "20", "v2", "zq", "ab", "ё"], k=45)
    absent = rng.choices(["xyzzy", "report.exe", "budget 1999", "qqq", "invoicereport"], k=40)
    chosen = [("rare", [fragment]) for fragment in rare]
    chosen += [("common", [fragment]) for fragment in rng.choices(COMMON, k=165)]
    chosen += [("short", [fragment]) for fragment in short]
    chosen += [("absent", [fragment]) for fragment in absent]
    chosen += [("print all", [fragment, "-n", "1000000"]) for fragment in ["final", "draft", "2023"]]
    chosen += [("several words", [rng.choice(CLIENTS + WORDS), rng.choice(COMMON)]) for _ in range(40)]
    chosen += [("files or folders", [fragment, rng.choice(["--files", "--folders"])]) for fragment in COMMON]
    rng.shuffle(chosen)
    return chosen


class Day:
    def __init__(self, place, programs):
        self.place, self.programs = place, programs
        self.seconds = collections.defaultdict(lambda: [[] for _ in programs])

    def run(self, kind, command, arguments):
        answers = []
        for number, program in enumerate(self.programs):
            with open(f"{self.place}/output", "w+b") as output:
                line = [program, command, f"{self.place}/index{number}", *arguments]
                streams = [(os.POSIX_SPAWN_DUP2, output.fileno(), stream) for stream in (1, 2)]
                start = time.perf_counter()
                _, status = os.waitpid(os.posix_spawn(program, line, {}, file_actions=streams), 0)
                self.seconds[kind][number].append(time.perf_counter() - start)
                output.seek(0)
                answers.append((status, re.sub(rb"\d{4}-\d\d-\d\dT[\d:]{8}Z", b"", output.read())))
            os.remove(f"{self.place}/output")
        assert all(answer == answers[0] for answer in answers), (command, arguments)

    def refresh(self, kind):
        os.sync()
        time.sleep(3.1)  # A listing that's made any sooner can't be reused.
        self.run(kind, "refresh", [f"{self.place}/share"])

    def report(self):
        for kind, columns in self.seconds.items():
            cells = [f"{sum(times):8.3f} s {1000 * sum(times) / len(times):8.2f} ms" for times in columns]
            print(f"{len(columns[0]):4} {kind:16}", *cells, sep=" | ")
        for number, program in enumerate(self.programs):
            total = sum(sum(columns[number]) for columns in self.seconds.values())
            size = os.path.getsize(f"{self.place}/index{number}")
            print(f"{program}: {total:.2f} s in all, and an index of {size / 1e6:.0f} MB")


def run_day(place, programs):
    folders = sorted(folder for folder, _, _ in os.walk(f"{place}/share"))
    branch, day, waiting, added = folders[1], Day(place, programs), searches(), []
    for number in range(len(programs)):
        open(f"{place}/index{number}", "w").close()

    rounds = ["first index", "still", *["changed"] * 4, "still", *["changed"] * 3, "renamed"]
    try:
        for number, kind in enumerate(rounds):
            if kind == "changed":
                added += [add_file(folder) for folder in rng.sample(folders, len(folders) // 100)]
            elif kind == "renamed":
                os.rename(branch, f"{place}/share/moved")
            day.refresh(kind)
            for search_kind, arguments in waiting[number::len(rounds)]:
                day.run(search_kind, "search", arguments)
    finally:
        if not os.path.exists(branch):
            os.rename(f"{place}/share/moved", branch)
        for path in added:
            os.remove(path)
    day.report()


match sys.argv[1:]:
    case ["make", place, *count]:
        make(f"{place}/share", int(count[0]) if count else 2_000_000)
    case ["run", place, *programs]:
        run_day(place, [os.path.abspath(program) for program in programs])
    case _:
        sys.exit(__doc__)
