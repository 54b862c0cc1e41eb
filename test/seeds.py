#!/usr/bin/env python3
"""Checks that a seed keeps its pattern and dishes, unless they could make something barred."""
import hashlib
import os
import subprocess

# Of seeds 0 to 399, these are the ones whose first draw could.
DEALT_AGAIN = {
    "quiet": [40, 89, 163, 190, 288],
    "busy": [9, 50, 52, 66, 77, 87, 130, 173, 192, 227, 256, 277, 303, 391],
    "bad": [4, 14, 37, 47, 49, 54, 68, 70, 77, 78, 90, 108, 122, 156, 169, 171, 177, 189, 208, 213,
            225, 251, 264, 281, 298, 329, 339, 342, 374, 378, 379, 382],
}

# These digests of the other seeds' answers come from a build that barred nothing.
KEPT = {"quiet": "b16b7b5a86b10da1", "busy": "f6320cb6aa6fd5b4", "bad": "a1e59ded1e8512f7"}


def answers(night, seed):
    printed = subprocess.run([os.environ["PROGRAM"], "--night", night, "--seed", str(seed)],
                             input="give up\n", capture_output=True, text=True, timeout=60).stdout
    return printed[printed.index("Round 1:"):]


for night, digest in KEPT.items():
    kept = "".join(answers(night, seed) for seed in range(400) if seed not in DEALT_AGAIN[night])
    assert hashlib.sha256(kept.encode()).hexdigest().startswith(digest), f"a {night} night changed"
