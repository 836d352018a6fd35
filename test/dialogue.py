#!/usr/bin/env python3
"""Checks that each line on a pipe is answered before the next is sent, as a pen needs."""
import select
import subprocess

from large_list import listed, pack, unlisted
from program import PROGRAM


def converse(command, turns):
    """Sends each turn's text, and expects lines that start as given before it sends any more.

    Returns what's printed once the input has ended.
    """
    pipes = {"stdin": subprocess.PIPE, "stdout": subprocess.PIPE, "bufsize": 0}
    with subprocess.Popen([PROGRAM, command, "packed"], **pipes) as pen:
        for sent, starts in turns:
            pen.stdin.write(sent.encode())
            assert select.select([pen.stdout], [], [], 30)[0], "no answer came"
            for start in starts:
                assert pen.stdout.readline().decode().startswith(start)
        pen.stdin.close()
        return pen.stdout.read().decode()


pack()

# A word or a line is answered even if part of the next has arrived.
guessed = list(unlisted)[:3]
converse("lookup", [(f"{word}\n ", [f"{word}\tGUESS\t"]) for word in guessed])
converse("read", [(f"{word}.\n(", [f"{word}\tGUESS\t", "\n"]) for word in guessed])

# A broken line is answered at once, and its last word comes with the next line or at the end.
word = next(word for word in listed if word.isalpha() and len(listed[word]) == 1)
whole = f"{word}\tlisted\t{listed[word][0]}\n"
turns = [(f"{word[0]}-\n", ["\n"]), (f"{word[1:]} {word}-\n", [whole, "\n"])]
assert converse("read", turns) == whole + "\n"
