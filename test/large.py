#!/usr/bin/env python3
"""Runs a made-up dictionary, as large as a full English one, through the built program."""
import lzma
import os
import subprocess
import time

from made_up import make_words

WORD_COUNT = int(os.environ.get("WORD_COUNT", 135_000))
HELD_BACK = 5_000


def run(*arguments, lines=()):
    text = "".join(line + "\n" for line in lines)
    start = time.monotonic()
    output = subprocess.check_output([os.environ["PROGRAM"], *arguments], input=text, text=True)
    print(f"{arguments[0]}, given {len(lines)} lines: {time.monotonic() - start:.3f} s")
    return output.splitlines()


words = make_words(WORD_COUNT + HELD_BACK)
listed, unlisted = dict(words[HELD_BACK:]), dict(words[:HELD_BACK])
lines = [f"{word}\t{sounds}" for word in sorted(listed) for sounds in listed[word]]

print(*run("pack", "-", "-o", "packed", lines=lines))
assert run("unpack", "packed") == lines
assert run("lookup", "packed", lines=listed) == [
    f"{word}\tlisted\t{sounds}" for word in listed for sounds in listed[word]
]

headings = [line for line in run("explain", "packed", lines=listed) if not line.startswith(" ")]
assert len(headings) == len(lines)

guesses = [line.split("\t") for line in run("lookup", "packed", lines=unlisted)]
assert [guess[:2] for guess in guesses] == [[word, "GUESS"] for word in unlisted]

right = sum(sounds in unlisted[word] for word, _, sounds, _ in guesses) / HELD_BACK
xz_size = len(lzma.compress("\n".join(lines).encode()))
print(f"{right:.1%} of guesses are right, and xz takes {xz_size:,} bytes")
assert right > 0.6
assert os.path.getsize("packed") < xz_size / 2
