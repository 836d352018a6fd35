#!/usr/bin/env python3
"""Borrows from a large list whose letters are capitals at random, with the index and without."""
import random

from made_up import make_words
from program import run

listed = dict(make_words(135_000))
rng = random.Random(3)
mixed = {"".join(rng.choice([each, each.upper()]) for each in word): word for word in listed}
run("pack", "-", "-o", "mixed", lines=[f"{word}\t{listed[mixed[word]][0]}" for word in mixed])
asked = [word.swapcase() for word in mixed]
answers = [f"{word.swapcase()}\tGUESS\t{listed[mixed[word]][0]}\tlike {word}" for word in mixed]
assert run("lookup", "mixed", *asked[:3_000]) == answers[:3_000]
assert run("lookup", "mixed", lines=asked) == answers
assert run("read", "mixed", lines=[" ".join(asked)]) == answers + [""]
