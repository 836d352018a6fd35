"""A made-up word list as large as a full English one, and a book in its words."""
import os
from itertools import cycle

from made_up import make_words
from program import run

WORD_COUNT = int(os.environ.get("WORD_COUNT", 135_000))
HELD_BACK = 5_000

words = make_words(WORD_COUNT + HELD_BACK)
listed, unlisted = dict(words[HELD_BACK:]), dict(words[:HELD_BACK])
lines = [f"{word}\t{sounds}" for word in sorted(listed) for sounds in listed[word]]


def pack():
    """Saves the list's dictionary as "packed"."""
    print(*run("pack", "-", "-o", "packed", lines=lines))


def make_book():
    """Returns a million words, listed and not, some of which have capitals."""
    vocabulary = list(listed) + [word for word in unlisted if not word.endswith("'s")]
    cases = [str, str, str.capitalize, str.upper]
    return [cases[at % len(cases)](word) for at, word in zip(range(1_000_000), cycle(vocabulary))]
