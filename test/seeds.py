#!/usr/bin/env python3
"""Checks that a seed keeps its pattern and dishes, unless they could make something barred.

After a change that's meant to deal other puzzles, such as a new dish or a new barred word, make
DEALT_AGAIN and KEPT again:

1. Empty both lists in src/barred.stet, run `stet build`, and copy tmp/main to tmp/unbarred.
2. Put the lists back, and run `stet build` again.
3. Run `PROGRAM=tmp/main test/seeds.py tmp/unbarred`, and paste what it prints over them.

Then check that each seed that's new in DEALT_AGAIN could make something barred in tmp/unbarred. If
only the barred lists changed, no other seed's puzzle should have.
"""
import hashlib
import os
import subprocess
import sys

PROGRAM = os.environ["PROGRAM"]
SEEDS = range(400)

# Of those seeds, these are the ones whose first draw could.
DEALT_AGAIN = {
    "quiet": [40, 89, 163, 190, 288],
    "busy": [9, 50, 52, 66, 77, 87, 130, 173, 192, 227, 256, 277, 303, 391],
    "bad": [4, 14, 37, 47, 49, 54, 68, 70, 77, 78, 90, 108, 122, 156, 169, 171, 177, 189, 208, 213,
            225, 251, 264, 281, 298, 329, 339, 342, 374, 378, 379, 382],
}

# These digests of the other seeds' answers come from a build that barred nothing.
KEPT = {"quiet": "b16b7b5a86b10da1", "busy": "f6320cb6aa6fd5b4", "bad": "a1e59ded1e8512f7"}


def answers(program, night, seed):
    printed = subprocess.run([program, "--night", night, "--seed", str(seed)],
                             input="give up\n", capture_output=True, text=True, timeout=60).stdout
    return printed[printed.index("Round 1:"):]


def digest(program, night, left_out):
    kept = "".join(answers(program, night, seed) for seed in SEEDS if seed not in left_out)
    return hashlib.sha256(kept.encode()).hexdigest()[:16]


def print_tables(unbarred):
    dealt_again = {
        night: [seed for seed in SEEDS
                if answers(PROGRAM, night, seed) != answers(unbarred, night, seed)]
        for night in KEPT}
    print("DEALT_AGAIN =", dealt_again)
    print("KEPT =", {night: digest(unbarred, night, dealt_again[night]) for night in KEPT})


if len(sys.argv) > 1:
    print_tables(sys.argv[1])
else:
    for night in KEPT:
        assert digest(PROGRAM, night, DEALT_AGAIN[night]) == KEPT[night], f"a {night} night changed"
