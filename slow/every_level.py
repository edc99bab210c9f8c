#!/usr/bin/env python3
"""Checks that every size has every level, made within a few seconds. It takes a few minutes.

Give it an optimized build, as in `stet build && slow/every_level.py tmp/main`. The one that the
scripts in test/ get is about seven times slower.
"""
import itertools
import subprocess
import sys

MAX_SECONDS = 4

# At 30 questions, 68 takes the longest of the first 6,000 seeds.
SEEDS = [*range(30), 68, 999_999, 2**64 - 1]

for size, seed, level in itertools.product(range(5, 31), SEEDS, ["easy", "medium", "hard"]):
    command = [sys.argv[1], "--questions", str(size), "--seed", str(seed), "--level", level, "--rate"]
    printed = subprocess.check_output(command, encoding="utf-8", timeout=MAX_SECONDS)
    assert printed == f"{size} questions, seed {seed}, level {level}\nRating: {level}\n", printed
