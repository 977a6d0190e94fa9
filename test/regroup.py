#!/usr/bin/env python3
"""Splits and merges 100,000 letters with the built program, $PROGRAM, while its worker runs.

Then a reader passes one of them on.
"""
import json
import os
import random
import subprocess
import textwrap
import time

SIZE = 100_000
COMMAND = [os.environ["PROGRAM"], "--office", "office"]
WORK = ["work", "--reader", "ann"]

rng = random.Random(1)
WORDS = ["".join(rng.choices("abcdefghijklmnopqrstuvwxyz", k=rng.randint(5, 8))) for _ in range(3000)]


def sentence():
    return " ".join(["We"] + rng.sample(WORDS, rng.randint(8, 16))) + "."


def run(*arguments):
    return subprocess.check_output(COMMAND + list(arguments), text=True)


def regroup(*arguments):
    start = time.monotonic()
    output = run(*arguments)
    seconds = time.monotonic() - start
    print(f"{' '.join(arguments)}: {seconds:.1f} s")
    assert seconds < 15, "the ticket allows a few seconds, and this leaves room for a busy machine"
    return output


def deliver(name, bodies):
    with open(f"office/inbox/{name}.jsonl", "w") as inbox:
        for number, body in enumerate(bodies):
            print(json.dumps({"from": f"{name}{number}@example.org", "body": body}), file=inbox)
    run(*WORK, "--once")


shared = " ".join(sentence() for _ in range(10))
bodies = [
    textwrap.fill(
        f"{shared} Please vote {'against' if number % 2 else 'for'} the bill. "
        + (sentence() if number % 100 == 99 else ""),
        72 if number % 3 == 2 else 10_000,
    )
    for number in range(SIZE)
]

# Campaign 1 has one of campaign 2's lines, spelled otherwise, so a merge renumbers them all.
os.makedirs("office/inbox")
deliver("small", [f"{sentence()} {sentence()} PLEASE VOTE FOR THE BILL!"] * 5)
deliver("first", bodies[:20])
deliver("rest", bodies[20:])
before = run("report"), run("desk", "ann")

worker = subprocess.Popen(COMMAND + WORK)
try:
    assert regroup("split", "2", "--on", "vote against") == f"letters moved to campaign 3: {SIZE // 2}\n"
    assert regroup("merge", "3", "--into", "2") == f"letters moved to campaign 2: {SIZE // 2}\n"
    assert (run("report"), run("desk", "ann")) == before
    assert regroup("merge", "2", "--into", "1") == f"letters moved to campaign 1: {SIZE}\n"
finally:
    worker.terminate()
assert worker.wait() == 0

run(*WORK, "--once")
assert run("report").splitlines()[1].split()[:4] == ["1", str(SIZE + 5), str(SIZE + 5), str(SIZE // 100)]
for index in [0, 1, 2, 99, SIZE - 1]:
    assert run("rebuild", str(index + 6)) == bodies[index]

heading, *to_read = run("desk", "ann").split("\nletter ")[0].splitlines()
assert regroup("pass", heading.split()[1], "--reader", "ann", "--to", "bo") == ""
run(*WORK, "--reader", "bo", "--once")
assert run("desk", "bo").startswith("\n".join([heading, "  Passed on by ann", *to_read, "letter "]))
assert heading not in run("desk", "ann")
