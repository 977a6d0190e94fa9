#!/usr/bin/env python3
"""Checks that enormous letters neither stall the built program, $PROGRAM, nor lose a byte."""
import json
import os
import subprocess
import time

COMMAND = [os.environ["PROGRAM"], "--office", "office"]
FORM = (
    "Our rivers supply the water that we drink every single day of the year. "
    "Please vote for the Clean Rivers Act when it comes to the floor this spring. "
)

words = [f"word{number}" for number in range(200_000)]
additions = [" ".join(words[:100_000]), " ".join(words[100_000:]), ". ".join(words), "x" * 5_000_000]
bodies = [FORM + addition for addition in additions] + [FORM] * 8 + [""]

os.makedirs("office/inbox")
with open("office/inbox/giants.jsonl", "w") as inbox:
    for number, body in enumerate(bodies):
        print(json.dumps({"from": f"writer{number}@example.org", "body": body}), file=inbox)


def run(*arguments):
    return subprocess.check_output(COMMAND + list(arguments), text=True, timeout=60)


run("work", "--once", "--reader", "ann")
assert run("report").splitlines()[1].split()[:5] == ["1", "12", "12", "4", "8"]
for number, body in enumerate(bodies, 1):
    assert run("rebuild", str(number)) == body


# One letter has the same sentence 100,000 times, and it fits a struck line as well as its own.
def deliver(name, bodies):
    with open(f"office/inbox/{name}.jsonl", "w") as inbox:
        for number, body in enumerate(bodies):
            print(json.dumps({"from": f"{name}{number}@example.org", "body": body}), file=inbox)
    run("work", "--once", "--reader", "ann", "--desk-size", "99")


jobs = ["nurse", "farmer", "cook", "baker", "pilot"]
deliver("job", [f"{FORM}I am a {job}." for job in jobs])
deliver("patient", [f"{FORM}I am a {job}. I am a patient." for job in jobs])
deliver("echo", [FORM + "I am a patient. " * 100_000])
start = time.monotonic()
run("strike", "1", "3")
deliver("none", [])
assert run("desk", "ann").count("  + I am a patient.\n") == 100_005
assert time.monotonic() - start < 30
