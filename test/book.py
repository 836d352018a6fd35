#!/usr/bin/env python3
"""Reads a book with the large list. No sign or phrase is listed, so it's said as it's looked up."""
from itertools import cycle

from large_list import make_book, pack
from program import run

pack()
book = make_book()
answers = run("lookup", "packed", lines=book)

punctuated = [form.format(word) for word, form in zip(book, cycle(["{}", "“{},", "{}.”"]))]
assert run("read", "packed", lines=[" ".join(punctuated)]) == answers + [""]

scans = [" ".join(punctuated[at:at + 10]) for at in range(0, len(book), 10)]
said = run("read", "packed", lines=scans)
assert [line for line in said if line] == answers and said.count("") == len(scans)

from_arguments = run("read", "packed", *scans[:2_000])
assert from_arguments == said[:len(from_arguments)] and from_arguments.count("") == 2_000
