#!/usr/bin/env python3
"""Checks that a size, seed and level still give the quiz that they first gave.

People keep printed sheets, and come back for the key by size and seed. So if this fails, undo the
change, and don't record new fingerprints. The quiz depends on more than the drafting: the maker
keeps or drops each alteration by what the solver can deduce, and compares the questions' words.
With a level, it also goes by the rating.
"""
import hashlib
import os
import subprocess

SEEDS = [*range(30), 999_999, 2**32, 2**64 - 1]

# For each size, the fingerprint of its quizzes for all those seeds.
BY_SIZE = {
    5: "7f027e1a03f1", 6: "6151214d39cd", 7: "76f3beecdcac", 8: "e7bf15f8d8c8",
    9: "cf063f744a1a", 10: "ceedd1212ccd", 11: "6b926e49e6ef", 12: "32ccdf111347",
    13: "c95a4a35f0a4", 14: "e8787c7f8e91", 15: "69ed808f32cc", 16: "b5af44041d9c",
    17: "57e6869a4929", 18: "afaea9c6512b", 19: "ecb10b71e8b2", 20: "e3fa411a7f05",
    21: "2bde76122d75", 22: "a4c15c617dc9", 23: "d07dd71569cc", 24: "3ef7a9c33b30",
    25: "6f3981fbcc13", 26: "eebf24e42ddc", 27: "bb01088b2535", 28: "bc6d800ed4a4",
    29: "440c50aef606", 30: "a2b0a050d617",
}

# These sizes and seeds throw their first quiz away, which only about one in 650 does.
SECOND_TRIES = {(5, 275): "1a2e18c725c9", (6, 1111): "fae4e315becc", (10, 328): "8765aec1316d"}

LEVELS = ["easy", "medium", "hard"]
LEVEL_SEEDS = [*range(3), 2**64 - 1]

# The fingerprints of the easy, medium and hard quizzes for those seeds. A level takes longer to make,
# so these are just the sizes at which the limit on one kind of question begins or ends.
BY_LEVEL = {
    5: ("7f2b247ce4ec", "3a83f7aaf8d1", "0b36c41c58d2"),
    10: ("233b89b33b4a", "025fb0bd6253", "ca557b33940d"),
    11: ("dfc244310d31", "b83cc204b414", "2eaa4a4f1b0d"),
    20: ("543b21d38f78", "4a6b9068ccd8", "a80adf3daac6"),
    21: ("3fdc4135ae7d", "9ce899de5508", "9ec8ae9ccb96"),
    30: ("d6faf62020de", "3383183905c3", "267e149b1477"),
}

# At 5 questions, each of these first draws the answers that its seed has at another level, or at none.
SECOND_DRAWS = {
    (601, "easy"): "9e5a7a349c52",
    (612, "medium"): "3ea7d196634b",
    (1683, "medium"): "814181d4af70",
    (883, "hard"): "542841356b77",
    (1070, "hard"): "7b8548c8dc76",
    (1259, "hard"): "2136103efc20",
}


def fingerprint(size, seeds, level=None):
    """Covers the questions and their choices, and not the heading or the spacing."""
    words = []
    for seed in seeds:
        command = [os.environ["PROGRAM"], "--questions", str(size), "--seed", str(seed)]
        command += ["--level", level] if level else []
        sheet = subprocess.check_output(command, encoding="utf-8")
        words += sheet[sheet.index("\nQ1 "):].split()
    return hashlib.sha256(" ".join(words).encode()).hexdigest()[:12]


changed = [size for size, recorded in BY_SIZE.items() if fingerprint(size, SEEDS) != recorded]
changed += [(size, seed) for (size, seed), recorded in SECOND_TRIES.items() if fingerprint(size, [seed]) != recorded]
changed += [(size, level) for size, row in BY_LEVEL.items() for level, recorded in zip(LEVELS, row)
            if fingerprint(size, LEVEL_SEEDS, level) != recorded]
changed += [(5, seed, level) for (seed, level), recorded in SECOND_DRAWS.items()
            if fingerprint(5, [seed], level) != recorded]
if changed:
    raise SystemExit(f"these sizes no longer give the quizzes that they did: {changed}")
