#!/usr/bin/env python3
"""Reads a million broken lines with lists that match them, or nearly do, at every line."""
from program import run

# A listed word may have any number of parts, and each stretch may depend on the next.
for spelling, expected in [("b" * 5_000, ["b" * 5_000] * 200), ("bb-c", ["b"] * 1_000_000)]:
    run("pack", "-", "-o", "parts", lines=["b B", f"{spelling} B"])
    said = run("read", "parts", lines=["b-"] * 1_000_000)
    assert said == [""] * 1_000_000 + [f"{word}\tlisted\tB" for word in expected] + [""]
