#!/usr/bin/env python3
"""Packs the large list, and unpacks it, looks up its words and explains them."""
import hashlib
import lzma
import os
from pathlib import Path

from large_list import WORD_COUNT, lines, listed, pack, unlisted, words
from program import run, run_on_file


def check_size():
    xz_size = len(lzma.compress("\n".join(lines).encode()))
    print(f"xz takes {xz_size:,} bytes")
    assert os.path.getsize("packed") < xz_size / 2


def check_listed_words():
    assert run("unpack", "packed") == lines
    answers = [f"{word}\tlisted\t{sounds}" for word in listed for sounds in listed[word]]
    assert run("lookup", "packed", lines=listed) == answers

    # Arguments are answered by the search, with no index and no shortcuts.
    spellings = list(listed)
    batches = (spellings[at:at + 20_000] for at in range(0, len(spellings), 20_000))
    assert [line for batch in batches for line in run("lookup", "packed", *batch)] == answers

    headings = [line for line in run("explain", "packed", lines=listed) if not line.startswith(" ")]
    assert len(headings) == len(lines)


def check_guesses():
    guesses = [line.split("\t") for line in run("lookup", "packed", lines=unlisted)]
    assert [guess[:2] for guess in guesses] == [[word, "GUESS"] for word in unlisted]

    right = sum(sounds in unlisted[word] for word, _, sounds, _ in guesses) / len(unlisted)
    print(f"{right:.1%} of guesses are right")
    assert right > 0.6


def check_digests():
    """The digests are of what the program wrote before it was tuned."""
    forms = [str, str.capitalize, str.upper, " {}\r".format, "{}é!".format]
    asked = [forms[at % len(forms)](word) for at, (word, _) in enumerate(words)]
    written = [Path("packed").read_bytes()]
    written += [run_on_file(command, "packed", lines=asked) for command in ["lookup", "explain"]]
    digests = [hashlib.sha256(data).hexdigest()[:16] for data in written]
    if WORD_COUNT == 135_000:
        assert digests == ["fce9f2abbe34c553", "4a7dc387a9eb7020", "0f50c7c7b4427d58"], digests


pack()
check_size()
check_listed_words()
check_guesses()
check_digests()
