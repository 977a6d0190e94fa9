#!/usr/bin/env python3
"""Splits and merges 100,000 letters with the built program, $PROGRAM, while its worker runs.

Then a reader passes one of them on.
"""
import random
import textwrap
import time

from harness import Office

SIZE = 100_000

office = Office()
rng = random.Random(1)
WORDS = ["".join(rng.choices("abcdefghijklmnopqrstuvwxyz", k=rng.randint(5, 8))) for _ in range(3000)]


def sentence():
    return " ".join(["We"] + rng.sample(WORDS, rng.randint(8, 16))) + "."


def run_quickly(*arguments):
    start = time.monotonic()
    output = office.run(*arguments)
    seconds = time.monotonic() - start
    print(f"{' '.join(arguments)}: {seconds:.1f} s")
    assert seconds < 15, "a command should take a few seconds, and this leaves room for a busy machine"
    return output


shared = " ".join(sentence() for _ in range(10))
bodies = [
    textwrap.fill(
        f"{shared} Please vote {'against' if number % 2 else 'for'} the bill. "
        + (sentence() if number % 100 == 99 else ""),
        72 if number % 3 == 2 else 10_000,
    )
    for number in range(SIZE)
]

# Campaign 1 has one of campaign 2's lines, spelled otherwise, so a merge renumbers them all.
small = [f"{sentence()} {sentence()} PLEASE VOTE FOR THE BILL!"] * 5
for name, wave in [("small", small), ("first", bodies[:20]), ("rest", bodies[20:])]:
    office.deliver(name, wave)
    office.work_once()
before = office.run("report"), office.run("desk", "ann")

worker = office.start_worker()
try:
    assert run_quickly("split", "2", "--on", "vote against") == f"letters moved to campaign 3: {SIZE // 2}\n"
    assert run_quickly("merge", "3", "--into", "2") == f"letters moved to campaign 2: {SIZE // 2}\n"
    assert (office.run("report"), office.run("desk", "ann")) == before
    assert run_quickly("merge", "2", "--into", "1") == f"letters moved to campaign 1: {SIZE}\n"
finally:
    worker.terminate()
assert worker.wait() == 0

office.work_once()
assert office.campaigns()[0][:4] == [1, SIZE + 5, SIZE + 5, SIZE // 100]
for index in [0, 1, 2, 99, SIZE - 1]:
    assert office.run("rebuild", str(index + 6)) == bodies[index]

heading, *to_read = office.run("desk", "ann").split("\nletter ")[0].splitlines()
assert run_quickly("pass", heading.split()[1], "--reader", "ann", "--to", "bo") == ""
office.work_once("--reader", "bo")
assert office.run("desk", "bo").startswith("\n".join([heading, "  Passed on by ann", *to_read, "letter "]))
assert heading not in office.run("desk", "ann")
