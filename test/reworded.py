#!/usr/bin/env python3
"""Checks that the built program, $PROGRAM, soon sorts letters whose senders pick their wordings.

Each case needs a fifth of its CPU time or less. An argument sets the number of letters.
"""
import json
import os
import random
import resource
import subprocess
import sys
import tempfile

SIZE = int(sys.argv[1]) if len(sys.argv) > 1 else 10_000
CPU_SECONDS = 15 * max(SIZE // 10_000, 1)
FORM = "Our rivers supply the water that we drink. Please vote for the Clean Rivers Act this spring."

rng = random.Random(1)
WORDS = ["".join(rng.choices("abcdefghijklmnopqrstuvwxyz", k=6)) for _ in range(3000)]


def sentence():
    return " ".join(["We"] + rng.sample(WORDS, rng.randint(7, 19))) + "."


def limit_cpu():
    resource.setrlimit(resource.RLIMIT_CPU, (CPU_SECONDS, CPU_SECONDS))


def check(choices):
    """Sorts letters with a sentence from each of the choices. A small campaign has to be found too."""
    bodies = [FORM] * 20 + [" ".join(map(rng.choice, choices)) for _ in range(SIZE)]
    print([len(choice) for choice in choices], flush=True)
    with tempfile.TemporaryDirectory(dir=".") as office:
        os.makedirs(f"{office}/inbox")
        with open(f"{office}/inbox/mail.jsonl", "w") as inbox:
            for number, body in enumerate(bodies):
                print(json.dumps({"from": f"w{number}@example.org", "body": body}), file=inbox)

        command = [os.environ["PROGRAM"], "--office", office]
        subprocess.run(command + ["work", "--once", "--reader", "ann"], check=True, preexec_fn=limit_cpu)
        assert "+" not in subprocess.check_output(command + ["show", "1"], text=True)


def unlike(wordings):
    return [sentence() for _ in range(wordings)]


check([unlike(12) for _ in range(10)])
