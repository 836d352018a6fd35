"""Runs the built program, and says how long it took."""
import os
import subprocess
import time


def run(*arguments, lines=()):
    text = "".join(line + "\n" for line in lines)
    start = time.monotonic()
    output = subprocess.check_output([os.environ["PROGRAM"], *arguments], input=text, text=True)
    print(f"{arguments[0]}, given {len(lines)} lines: {time.monotonic() - start:.3f} s")
    return output.splitlines()
