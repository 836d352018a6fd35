#!/usr/bin/env python3
"""Times builds on a full-size dictionary and a shelf of books: bench/load.py FOLDER PROGRAM...

The inputs are made in FOLDER, and kept for the next run. Each line of the report has the best
time of a few rounds, the peak memory, and a digest of the output, by which to compare builds.
"""
import hashlib
import os
import random
import subprocess
import sys
import time
from pathlib import Path

sys.path.insert(0, str(Path(__file__).resolve().parent.parent / "test"))
from made_up import make_words

ROUNDS = int(os.environ.get("ROUNDS", 3))


def write_lines(name, lines):
    Path(name).write_text("".join(line + "\n" for line in lines))


def make_inputs():
    rng = random.Random(2)
    words = make_words(165_000)
    listed, unlisted = dict(words[:135_000]), [word for word, _ in words[135_000:]]
    write_lines("list", (
        f"{word}({number}) {sounds}" if number > 1 else f"{word} {sounds}"
        for word in sorted(listed) for number, sounds in enumerate(listed[word], 1)
    ))

    # Zipf's law, with the commonest words tending to be short.
    ranked = sorted(listed, key=lambda word: len(word) + 8 * rng.random())
    prose = rng.choices(ranked, [1 / rank for rank in range(1, len(ranked) + 1)], k=1_000_000)
    prose = (rng.choice(unlisted) if rng.random() < 0.03 else word for word in prose)
    write_lines("prose", (word.capitalize() if rng.random() < 0.1 else word for word in prose))
    write_lines("shuffled", listed)

    forms = ["{}"] * 12 + ["{},", "{}.", "“{}", "{}”", "{}’s"]
    book = (rng.choice(forms).format(word) for word in Path("prose").read_text().split())
    write_lines("book", [" ".join(book)])


def run(command, source):
    with open(source) as stdin, open("output", "w") as stdout:
        start = time.monotonic()
        subprocess.run(command, stdin=stdin, stdout=stdout, check=True)
        return time.monotonic() - start


def peak_megabytes(command, source):
    """A child of this script would be charged for the script's own memory, so `time` starts it."""
    run(["time", "-f", "%M", "-o", "peak", *command], source)
    return int(Path("peak").read_text()) / 1024


def measure(program):
    singles = [["lookup", "packed", word] for word in Path("shuffled").read_text().split()[:1000]]
    total = 0
    for name, calls, source, result in [
        ("pack 5 times", [["pack", "list", "-o", "packed"]] * 5, os.devnull, "packed"),
        ("look up prose", [["lookup", "packed"]], "prose", "output"),
        ("look up all", [["lookup", "packed"]], "shuffled", "output"),
        ("explain all", [["explain", "packed"]], "shuffled", "output"),
        ("read a book", [["read", "packed"]], "book", "output"),
        ("start 1,000 times", singles, os.devnull, "output"),
    ]:
        seconds = min(sum(run([program, *call], source) for call in calls) for _ in range(ROUNDS))
        peak = peak_megabytes([program, *calls[0]], source)
        written = Path(result).read_bytes()
        digest = hashlib.sha256(written).hexdigest()[:8]
        print(f"  {name:18}{seconds:8.3f} s{peak:7.1f} MB{len(written):12,} bytes  {digest}")
        total += seconds
    print(f"  {'in all':18}{total:8.3f} s")


programs = [os.path.abspath(program) for program in sys.argv[2:]]
os.makedirs(sys.argv[1], exist_ok=True)
os.chdir(sys.argv[1])
if not os.path.exists("book"):
    make_inputs()
for program in programs:
    print(program)
    measure(program)
