#!/usr/bin/env python3
"""Checks that ordinary mail in awkward shapes doesn't stall the built program, $PROGRAM.

Each case needs a fifth of its CPU time or less, unless its work grows as the square of its size.
"""
import itertools
import random

from harness import Office

rng = random.Random(1)
WORDS = ["".join(rng.choices("abcdefghijklmnopqrstuvwxyz", k=rng.randint(3, 8))) for _ in range(3000)]
RUNNING_WEIGHTS = list(itertools.accumulate(1 / rank for rank in range(1, len(WORDS) + 1)))


def sentence(shortest=6, longest=16):
    words = rng.choices(WORDS, cum_weights=RUNNING_WEIGHTS, k=rng.randint(shortest, longest) - 1)
    return " ".join([rng.choice(["I", "We", "The", "My"])] + words) + "."


def sentences(count, *lengths):
    return [sentence(*lengths) for _ in range(count)]


def check(name, letters, campaigns, cpu_seconds=30):
    """Sorts the letters, each a list of sentences, and expects campaigns of these sizes."""
    office = Office(name, cpu_seconds=cpu_seconds)
    office.deliver("w", [" ".join(letter) for letter in letters])
    office.work_once()
    rows = office.campaigns()
    assert [row[2] for row in rows] == campaigns, (name, rows)


COURTESIES = sentences(200, 4, 8)


def personal(footer):
    return sentences(rng.randint(6, 12)) + rng.sample(COURTESIES, 2) + footer


# Whatever all the letters share, a small campaign among them is still found, and nothing else is.
for count, words in [(1, 12), (1, 20), (1, 30), (3, 10)]:
    footer = sentences(count, words, words)
    letters = [personal(footer) for _ in range(16_000)] + [sentences(8) + footer] * 20
    check(f"footer-{count}-{words}", letters, [20])

# One campaign, whose letters all repeat a different mix of sentences.
form = sentences(10)
check("courtesies", [form + rng.sample(COURTESIES, 2) for _ in range(16_000)], [16_000])

# Writers who add as much as learning will look at, in sentences of every length.
for writers, words in [(50, 12), (100, 3), (50, 40), (10, 190)]:
    letters = [form] * 10 + [form + sentences(280, words, words) for _ in range(writers)]
    check(f"essays-{writers}-{words}", letters, [10 + writers], cpu_seconds=60)
