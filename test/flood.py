#!/usr/bin/env python3
"""Floods the built program, $PROGRAM, with mail, and kills it now and then as it works.

The flood is made here, so every count, addition and reply is known. An argument sets its size.
"""
import json
import random
import sys
import textwrap
import time

from harness import Office

SIZE = int(sys.argv[1]) if len(sys.argv) > 1 else 10_000
OPTIONS = ["--desk-size", str(SIZE), "--pace", "1ms"]

office = Office()
rng = random.Random(1)
WORDS = ["".join(rng.choices("abcdefghijklmnopqrstuvwxyz", k=rng.randint(5, 8))) for _ in range(3000)]
COURTESIES = [f"Thank you for your {word}." for word in WORDS[:20]]


def name():
    return " ".join(word.title() for word in rng.sample(WORDS, rng.randint(1, 2)))


def sentence():
    return " ".join([rng.choice(["I", "We", "The"])] + rng.sample(WORDS, rng.randint(6, 16))) + "."


CAMPAIGNS = [[sentence() for _ in range(10)] for _ in range(6)]


def make_letter(number):
    """Returns a letter, its campaign or None, and the sentence that its writer added or None."""
    campaign = rng.choices([None, 0, 1, 2, 3, 4, 5], [10, 40, 25, 12, 6, 4, 3])[0]
    added = None
    if campaign is None:
        sentences = [sentence() for _ in range(rng.randint(1, 12))] + rng.sample(COURTESIES, 2)
    else:
        sentences = [f"My name is {name()} and I live in {name()}."] + CAMPAIGNS[campaign]
        if rng.random() < 0.05:
            added = sentence()
            sentences.insert(rng.randint(0, len(sentences)), added)
    text = textwrap.fill(" ".join(sentences), rng.choice([72, 10_000, 10_000]))
    body = f"Dear Senator,\n\n{text}\n\nSincerely,\n{name()}\n{rng.randint(1, 999)} {name()} St.\n"
    sender = f"writer{rng.randrange(SIZE)}@example.org"
    return {"id": str(number), "from": sender, "body": body}, campaign, added


def work_until_killed(seconds):
    worker = office.start_worker(*OPTIONS)
    time.sleep(seconds)
    worker.kill()
    assert worker.wait() == -9


def collect_outbox():
    recipients = []
    for path in office.folder.glob("outbox/reply-*.json"):
        recipients.append(json.loads(path.read_text())["to"])
        path.unlink()
    return recipients


flood = [make_letter(number) for number in range(SIZE)]
for start, end in [(0, 10), (10, 40), (40, 200), (200, SIZE)]:
    office.deliver_letters(f"{start:03}", [letter for letter, _, _ in flood[start:end]])
    work_until_killed(0.3)
office.work_once(*OPTIONS)

# Each campaign is found once, with the right numbers of senders and letters.
senders = [[letter["from"] for letter, at, _ in flood if at == campaign] for campaign in range(6)]
rows = office.campaigns()
assert sorted(row[1:3] for row in rows) == sorted([len(set(each)), len(each)] for each in senders), rows

# The reader gets every personal letter and every added sentence, and nothing else.
to_read = [letter["body"] if campaign is None else added for letter, campaign, added in flood]
on_desk = [line[4:] for line in office.run("desk", "ann").splitlines() if line.startswith("  + ")]
assert on_desk == [" ".join(text.split()) for text in to_read if text]

for index in [0, 1, 2] + rng.sample(range(SIZE), 7):
    assert office.run("rebuild", str(index + 1)) == flood[index][0]["body"]

# Each sender of a plain copy in the smallest campaign gets one reply, and nobody else gets any.
smallest = str(min(rows, key=lambda row: row[2])[0])
last_line = len(office.run("template", smallest).splitlines()) - 1
office.run("approve", smallest, "--through", str(last_line), input="Thank you.")
sent = []
for _ in range(5):
    work_until_killed(rng.uniform(0.2, 0.6))
    sent += collect_outbox()
office.work_once(*OPTIONS)
approved = senders.index(min(senders, key=len))
plain = {letter["from"] for letter, campaign, added in flood if campaign == approved and not added}
assert sorted(sent + collect_outbox()) == sorted(plain)
