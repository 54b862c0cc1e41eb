#!/usr/bin/env python3
"""Replays each night in transcripts/, and README.md's, and expects the built program to print just
the same.

A transcript's first line has the options, after "$ ". A line that starts with "> " is typed.
"""
import difflib
import os
import pathlib
import re
import subprocess


def replay(name, options, night):
    lines = night.splitlines(keepends=True)
    typed = "".join(line[2:] for line in lines if line.startswith("> "))
    # The blank line after the last reply is left out of the file.
    expected = [line for line in lines if not line.startswith("> ")] + ["\n"]
    result = subprocess.run([os.environ["PROGRAM"], *options.split()],
                            input=typed, capture_output=True, text=True, timeout=60)
    printed = result.stdout.splitlines(keepends=True)
    assert printed == expected, "".join(difflib.unified_diff(expected, printed, name, "printed"))
    assert (result.returncode, result.stderr) == (0, ""), name


here = pathlib.Path(__file__).resolve().parent
paths = sorted((here / "transcripts").glob("*.txt"))
assert paths, "no transcripts were found"
for path in paths:
    options, night = path.read_text().split("\n", 1)
    replay(path.name, options.removeprefix("$ "), night)

# README.md has the command in one block, and the night in the next.
readme = (here.parent / "README.md").read_text()
shown = re.search(r"^tmp/main (.*?)\n```.*?```text\n(.*?)```", readme, re.MULTILINE | re.DOTALL)
assert shown, "README.md shows no night"
replay("README.md", *shown.groups())
