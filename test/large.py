#!/usr/bin/env python3
"""Runs a made-up dictionary, as large as a full English one, through the built program."""
import hashlib
import lzma
import os
import select
import subprocess
from itertools import cycle
from pathlib import Path

from made_up import make_words
from program import run

WORD_COUNT = int(os.environ.get("WORD_COUNT", 135_000))
HELD_BACK = 5_000

words = make_words(WORD_COUNT + HELD_BACK)
listed, unlisted = dict(words[HELD_BACK:]), dict(words[:HELD_BACK])
lines = [f"{word}\t{sounds}" for word in sorted(listed) for sounds in listed[word]]

print(*run("pack", "-", "-o", "packed", lines=lines))
assert run("unpack", "packed") == lines
answers = [f"{word}\tlisted\t{sounds}" for word in listed for sounds in listed[word]]
assert run("lookup", "packed", lines=listed) == answers

# Arguments are answered by the search, with no index and no shortcuts.
spellings = list(listed)
batches = (spellings[at:at + 20_000] for at in range(0, len(spellings), 20_000))
assert [line for batch in batches for line in run("lookup", "packed", *batch)] == answers

headings = [line for line in run("explain", "packed", lines=listed) if not line.startswith(" ")]
assert len(headings) == len(lines)

guesses = [line.split("\t") for line in run("lookup", "packed", lines=unlisted)]
assert [guess[:2] for guess in guesses] == [[word, "GUESS"] for word in unlisted]

right = sum(sounds in unlisted[word] for word, _, sounds, _ in guesses) / HELD_BACK
xz_size = len(lzma.compress("\n".join(lines).encode()))
print(f"{right:.1%} of guesses are right, and xz takes {xz_size:,} bytes")
assert right > 0.6
assert os.path.getsize("packed") < xz_size / 2


def digest(data):
    return hashlib.sha256(data).hexdigest()[:16]


def answers_from_file(command):
    with open("prose") as prose:
        return subprocess.check_output([os.environ["PROGRAM"], command, "packed"], stdin=prose)


# The digests are of what the program wrote before it was tuned.
forms = [str, str.capitalize, str.upper, " {}\r".format, "{}é!".format]
asked = [forms[at % len(forms)](word) for at, (word, _) in enumerate(words)]
Path("prose").write_bytes("\n".join(asked).encode())
digests = [digest(Path("packed").read_bytes())]
digests += [digest(answers_from_file(command)) for command in ["lookup", "explain"]]
if WORD_COUNT == 135_000:
    assert digests == ["fce9f2abbe34c553", "4a7dc387a9eb7020", "0f50c7c7b4427d58"], digests

# Each line is answered before the next is sent, even if part of that has arrived.
command = [os.environ["PROGRAM"], "lookup", "packed"]
with subprocess.Popen(command, stdin=subprocess.PIPE, stdout=subprocess.PIPE, bufsize=0) as pen:
    for word in list(unlisted)[:3]:
        pen.stdin.write(f"{word}\n ".encode())
        assert select.select([pen.stdout], [], [], 30)[0], "no answer came"
        assert pen.stdout.readline().startswith(f"{word}\tGUESS\t".encode())

# So is each line that's read, up to its empty line.
command = [os.environ["PROGRAM"], "read", "packed"]
with subprocess.Popen(command, stdin=subprocess.PIPE, stdout=subprocess.PIPE, bufsize=0) as pen:
    for word in list(unlisted)[:3]:
        pen.stdin.write(f"{word}.\n(".encode())
        assert select.select([pen.stdout], [], [], 30)[0], "no answer came"
        assert pen.stdout.readline().startswith(f"{word}\tGUESS\t".encode())
        assert pen.stdout.readline() == b"\n"

# No sign or phrase is listed, so a book is read as its words are looked up.
vocabulary = spellings + [word for word in unlisted if not word.endswith("'s")]
cases = [str, str, str.capitalize, str.upper]
book = [cases[at % len(cases)](word) for at, word in zip(range(1_000_000), cycle(vocabulary))]
punctuated = [form.format(word) for word, form in zip(book, cycle(["{}", "“{},", "{}.”"]))]
book_answers = run("lookup", "packed", lines=book)
assert run("read", "packed", lines=[" ".join(punctuated)]) == book_answers + [""]

scans = [" ".join(punctuated[at:at + 10]) for at in range(0, len(book), 10)]
said = run("read", "packed", lines=scans)
assert [line for line in said if line] == book_answers and said.count("") == len(scans)
from_arguments = run("read", "packed", *scans[:2_000])
assert from_arguments == said[:len(from_arguments)] and from_arguments.count("") == 2_000

# A broken line is answered at once too, and its last word comes with the next.
word = next(word for word in listed if word.isalpha() and len(listed[word]) == 1)
with subprocess.Popen(command, stdin=subprocess.PIPE, stdout=subprocess.PIPE, bufsize=0) as pen:
    whole = f"{word}\tlisted\t{listed[word][0]}\n"
    for sent, expected in [(f"{word[0]}-", ["\n"]), (f"{word[1:]} {word}-", [whole, "\n"])]:
        pen.stdin.write(f"{sent}\n".encode())
        assert select.select([pen.stdout], [], [], 30)[0], "no answer came"
        assert [pen.stdout.readline().decode() for _ in expected] == expected
    pen.stdin.close()
    assert pen.stdout.read().decode() == whole + "\n"


def with_breaks(every):
    """Sets the book ten words to a line, and breaks the last word of every so many lines.

    Returns those lines, and the words that should be said for them.
    """
    broken, spoken, rest = [], [], ""
    for number, at in enumerate(range(0, len(book), 10)):
        *line, last = book[at:at + 10]
        is_broken = number % every == 0 and last.isalpha() and at + 10 < len(book)
        cut = 1 + number % (len(last) - 1)
        end = last[:cut] + "-\u2010\u00ad"[number % 3] if is_broken else last
        broken.append(" ".join([rest, *line, end]))
        rest = last[cut:] if is_broken else ""
        halves = [last[:cut], last[cut:]]
        is_apart = last.lower() not in listed and any(half.lower() in listed for half in halves)
        spoken += line + (halves if is_broken and is_apart else [last])
    return broken, spoken


# Breaking a book's words changes only the unlisted ones with a known half, wherever a read or a
# core's share ends.
for scans, spoken in [with_breaks(1), with_breaks(4)]:
    said = run("read", "packed", lines=scans)
    assert [line for line in said if line] == run("lookup", "packed", lines=spoken)
    assert said.count("") == len(scans)
    Path("prose").write_bytes("\n".join(scans).encode())
    assert answers_from_file("read").decode().splitlines() == said
    assert run("read", "packed", *scans[:2_000]) == run("read", "packed", lines=scans[:2_000])

# One word may go on for a million lines, which mustn't take time for each pair of them.
said = run("read", "packed", lines=["ab-"] * 1_000_000)
assert said == [""] * 1_000_000 + run("read", "packed", lines=["ab" * 1_000_000 + "-"])[1:]

# Nor may a shorter one, whose text alone is too small to call for an index.
said = run("read", "packed", *["b-"] * 1_000)
assert said == [""] * 1_000 + run("read", "packed", "b" * 1_000)
