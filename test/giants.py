#!/usr/bin/env python3
"""Checks that enormous letters neither stall the built program, $PROGRAM, nor lose a byte."""
import json
import os
import subprocess

COMMAND = [os.environ["PROGRAM"], "--office", "office"]
FORM = (
    "Our rivers supply the water that we drink every single day of the year. "
    "Please vote for the Clean Rivers Act when it comes to the floor this spring. "
)

words = [f"word{number}" for number in range(200_000)]
additions = [" ".join(words[:100_000]), " ".join(words[100_000:]), ". ".join(words), "x" * 5_000_000]
bodies = [FORM + addition for addition in additions] + [FORM] * 8 + [""]

os.makedirs("office/inbox")
with open("office/inbox/giants.jsonl", "w") as inbox:
    for number, body in enumerate(bodies):
        print(json.dumps({"from": f"writer{number}@example.org", "body": body}), file=inbox)


def run(*arguments):
    return subprocess.check_output(COMMAND + list(arguments), text=True, timeout=60)


run("work", "--once", "--reader", "ann")
assert run("report").splitlines()[1].split()[:5] == ["1", "12", "12", "4", "8"]
for number, body in enumerate(bodies, 1):
    assert run("rebuild", str(number)) == body
