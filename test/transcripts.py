#!/usr/bin/env python3
"""Replays each night in transcripts/, and expects the built program to print just the same.

A transcript's first line has the options, after "$ ". A line that starts with "> " is typed.
"""
import difflib
import os
import pathlib
import subprocess

paths = sorted((pathlib.Path(__file__).parent / "transcripts").glob("*.txt"))
assert paths, "no transcripts were found"
for path in paths:
    options, *lines = path.read_text().splitlines(keepends=True)
    typed = "".join(line[2:] for line in lines if line.startswith("> "))
    # The blank line after the last reply is left out of the file.
    expected = [line for line in lines if not line.startswith("> ")] + ["\n"]
    result = subprocess.run([os.environ["PROGRAM"], *options.split()[1:]],
                            input=typed, capture_output=True, text=True, timeout=60)
    printed = result.stdout.splitlines(keepends=True)
    assert printed == expected, "".join(difflib.unified_diff(expected, printed, path.name, "printed"))
    assert (result.returncode, result.stderr) == (0, ""), path.name
