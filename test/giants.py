#!/usr/bin/env python3
"""Checks that enormous letters neither stall the built program, $PROGRAM, nor lose a byte."""
import time

from harness import Office

FORM = (
    "Our rivers supply the water that we drink every single day of the year. "
    "Please vote for the Clean Rivers Act when it comes to the floor this spring. "
)

words = [f"word{number}" for number in range(200_000)]
additions = [" ".join(words[:100_000]), " ".join(words[100_000:]), ". ".join(words), "x" * 5_000_000]
bodies = [FORM + addition for addition in additions] + [FORM] * 8 + [""]

office = Office(seconds=60)
office.deliver("writer", bodies)
office.work_once()
assert office.campaigns()[0][:5] == [1, 12, 12, 4, 8]
for number, body in enumerate(bodies, 1):
    assert office.run("rebuild", str(number)) == body

# One letter has the same sentence 100,000 times, and it fits a struck line as well as its own.
jobs = ["nurse", "farmer", "cook", "baker", "pilot"]
for name, wave in [
    ("job", [f"{FORM}I am a {job}." for job in jobs]),
    ("patient", [f"{FORM}I am a {job}. I am a patient." for job in jobs]),
    ("echo", [FORM + "I am a patient. " * 100_000]),
]:
    office.deliver(name, wave)
    office.work_once("--desk-size", "99")

start = time.monotonic()
office.run("strike", "1", "3")
office.deliver("none", [])
office.work_once("--desk-size", "99")
assert office.run("desk", "ann").count("  + I am a patient.\n") == 100_005
assert time.monotonic() - start < 30
