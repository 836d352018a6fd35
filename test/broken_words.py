#!/usr/bin/env python3
"""Reads words that are broken across lines, with the large list."""
from large_list import listed, make_book, pack
from program import run, run_on_file


def with_breaks(book, every):
    """Sets the book ten words to a line, and breaks the last word of every so many lines.

    Returns those lines, and the words that should be said for them.
    """
    broken, spoken, rest = [], [], ""
    for number, at in enumerate(range(0, len(book), 10)):
        *line, last = book[at:at + 10]
        is_broken = number % every == 0 and last.isalpha() and at + 10 < len(book)
        cut = 1 + number % (len(last) - 1)
        end = last[:cut] + "-\u2010\u00ad"[number % 3] if is_broken else last
        broken.append(" ".join([rest, *line, end]))
        rest = last[cut:] if is_broken else ""
        halves = [last[:cut], last[cut:]]
        is_apart = last.lower() not in listed and any(half.lower() in listed for half in halves)
        spoken += line + (halves if is_broken and is_apart else [last])
    return broken, spoken


def check_broken_book():
    """Only the unlisted words with a known half change, wherever a read or a core's share ends."""
    book = make_book()
    for scans, spoken in [with_breaks(book, 1), with_breaks(book, 4)]:
        said = run("read", "packed", lines=scans)
        assert [line for line in said if line] == run("lookup", "packed", lines=spoken)
        assert said.count("") == len(scans)
        assert run_on_file("read", "packed", lines=scans).decode().splitlines() == said
        assert run("read", "packed", *scans[:2_000]) == run("read", "packed", lines=scans[:2_000])


def check_word_of_many_lines():
    """It mustn't take time for each pair of them."""
    said = run("read", "packed", lines=["ab-"] * 1_000_000)
    assert said == [""] * 1_000_000 + run("read", "packed", lines=["ab" * 1_000_000 + "-"])[1:]

    # This one's text alone is too small to call for an index.
    said = run("read", "packed", *["b-"] * 1_000)
    assert said == [""] * 1_000 + run("read", "packed", "b" * 1_000)


pack()
check_broken_book()
check_word_of_many_lines()
