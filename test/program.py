"""Runs the built program."""
import os
import subprocess
import time
from pathlib import Path

PROGRAM = os.environ["PROGRAM"]


def run(*arguments, lines=()):
    """Pipes the lines to it, says how long it took, and returns the lines that it printed."""
    text = "".join(line + "\n" for line in lines)
    start = time.monotonic()
    output = subprocess.check_output([PROGRAM, *arguments], input=text, text=True)
    print(f"{arguments[0]}, given {len(lines)} lines: {time.monotonic() - start:.3f} s")
    return output.splitlines()


def run_on_file(*arguments, lines):
    """Gives it the lines as a file, which it may read ahead in, and returns its output's bytes."""
    Path("input").write_bytes("\n".join(lines).encode())
    with open("input") as file:
        return subprocess.check_output([PROGRAM, *arguments], stdin=file)
