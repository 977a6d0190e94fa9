#!/usr/bin/env python3
"""Checks that the built program, $PROGRAM, soon sorts letters whose senders pick their wordings.

Each case needs a third of its CPU time or less. An argument sets the number of letters.
"""
import random
import sys
import tempfile

from harness import Office

SIZE = int(sys.argv[1]) if len(sys.argv) > 1 else 10_000
CPU_SECONDS = 15 * max(SIZE // 10_000, 1)
FORM = "Our rivers supply the water that we drink. Please vote for the Clean Rivers Act this spring."

rng = random.Random(1)
WORDS = ["".join(rng.choices("abcdefghijklmnopqrstuvwxyz", k=6)) for _ in range(3000)]


def sentence():
    return " ".join(["We"] + rng.sample(WORDS, rng.randint(7, 19))) + "."


def check(choices):
    """Sorts letters with a sentence from each of the choices. A small campaign has to be found too."""
    bodies = [FORM] * 20 + [" ".join(map(rng.choice, choices)) for _ in range(SIZE)]
    print([len(choice) for choice in choices], flush=True)
    with tempfile.TemporaryDirectory(dir=".") as folder:
        office = Office(folder, cpu_seconds=CPU_SECONDS)
        office.deliver("w", bodies)
        office.work_once()
        assert "+" not in office.run("show", "1")


def unlike(wordings):
    return [sentence() for _ in range(wordings)]


def alike(wordings):
    """Returns wordings that differ in a few words, so that blanks could account for some."""
    words = sentence().split()
    return [" ".join(rng.choice(WORDS) if rng.random() < 0.15 else word for word in words[:-1]) + " now."
            for _ in range(wordings)]


# Few wordings make campaigns by chance, more make guesses that nearly do, and many make none.
for wordings in [2, 3, 4, 5, 6, 8, 12, 25, 50, 300, 2000]:
    check([unlike(wordings) for _ in range(10)])

for wordings in [4, 12, 50]:
    check([alike(wordings) for _ in range(10)])

# Each sentence may have its own number of wordings.
for _ in range(4):
    check([unlike(rng.choice([1, 2, 3, 5, 12, 50])) for _ in range(10)])
