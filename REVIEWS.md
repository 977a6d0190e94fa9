# Reviews

Bugs 3 and 6 are open. Bugs 1, 2, 4 and 5 and gap 12 have been mended, and the owner has kept what gaps 1 and 2 describe.

## 2027-01-09, at aa8aeb4

Tried on the built program: odd addresses, files and options; files cut short or reached through links; a torn journal; signals; 100,000 letters in 300 campaigns; form letters of up to 280 sentences; footers, talking points and reworded campaigns; passes against strikes, merges and full desks; and a minute of two staff passing, closing, striking, splitting and merging while mail came in and the worker was killed again and again. That run lost no letter and sent no reply twice. There are three bugs, and none is in `pass`.

Below, FORM is `Our rivers supply the water that we drink. Please vote for the Clean Rivers Act this spring.` Each letter has its own sender, and `work` is `work --reader kim --desk-size 20 --once`.

### Bug 1: a letter with a struck plea gets the form reply, and nobody reads it

1. Deliver six of `I am a JOB. FORM`, for nurse, farmer, teacher, plumber, student and driver. Run `work`.
2. Deliver five of `I am a JOB. FORM I am a cancer patient.`, for the first five jobs. Run `work`. Line 1 is now `I am a [words].`, and line 4 is `I am a cancer patient.`
3. Run `strike 1 4`, and `approve 1 --through 4`.
4. Deliver `FORM I am a cancer patient.` (letter 12) and `I am a cancer patient. I am a nurse. FORM` (letter 13). Run `work`.

**Right answer:** the desk shows the struck sentence for both, and neither gets a reply yet. They have line 4 word for word, and README.md says that a strike "sends every letter that has it to the readers". That a fill is a guess doesn't excuse it, since staff have said that this very sentence is a plea.

**What it did:** letter 12 reached no desk, and reply-12.json went to the outbox. `show 12` gives `line 1 [cancer patient]`. For letter 13, the desk shows only `+ I am a nurse.`

A merge gives the same result. Campaign 1 has `I am a cancer patient.` struck, and campaign 2 has `I am a [words].` and a letter with that very sentence. After `merge 2 --into 1` and an approval of all the lines, that letter gets the form reply unread. NOTES.md promises only "later letters" there, but also says that a line struck in either is "a strike like any other".

### Bug 2: a campaign whose senders mix reworded sentences stalls sorting for minutes

Deliver the output of `python3 gen.py variants` (below), and run `work`. It's 10,000 letters of ten sentences, with twelve wordings to pick from for each, as campaign sites offer so that letters look personal.

**Right answer:** done in seconds, whether or not it finds a campaign. 10,000 unrelated letters of that size take 0.7 s.

**What it did:** it was still computing when I stopped it after 9.5 minutes, having found no campaign. A like input ended after 8 minutes. 5,000 letters of eight sentences took 91 s, and then 107 s again after one more personal letter came. Other mail waits too: with the worker running on the 10,000, twenty plain copies of FORM were still in no campaign five minutes after they came.

### Bug 3: a campaign under a long footer that personal mail shares is never found

Deliver the output of `python3 gen.py footer`, and run `work`. It's 50 identical letters of 17 words and 1,000 personal letters, all with the same 38-word footer, as a web form adds.

**Right answer:** a campaign emerges, and the 50 copies wait for a reply. NOTES.md says that one does when a quorum of senders share sentences and a quorum add nothing. The same 50 letters by themselves make a campaign.

**What it did:** `report` has no campaign, and all 1,050 letters are "to read". `split`, the remedy for long footers, has no campaign to work on. The same happened with 10 copies among 100 personal letters, and 100 among 1,000. Where the copies were sorted first, the campaign was found, so the report depends on when the worker ran.

```python
# gen.py
import json, random, sys
r = random.Random(1)
words = ["".join(r.choices("abcdefghijklmnopqrstuvwxyz", k=6)) for _ in range(3000)]
def sentence(n): return "We " + " ".join(r.sample(words, n - 1)) + "."
if sys.argv[1] == "footer":
    footer, form = sentence(19) + " " + sentence(19), sentence(8) + " " + sentence(9)
    own = [" ".join(sentence(14) for _ in range(8)) for _ in range(1000)]
    bodies = [body + "\n\n" + footer for body in [form] * 50 + own]
else:
    choices = [[sentence(r.randint(8, 20)) for _ in range(12)] for _ in range(10)]
    bodies = [" ".join(map(r.choice, choices)) for _ in range(10000)]
for i, body in enumerate(bodies): print(json.dumps({"from": f"w{i}@x.org", "body": body}))
```

### For the owner to decide

README.md or NOTES.md allows each of these. I saw each happen, and each could hurt someone.

1. **A sixth passed letter comes straight back.** Kim passes six letters to Lee, whose desk holds five. The sixth returns to Kim's desk with nothing to say so, and Kim can close it as `personal`, which is what the ticket set out to end.
2. **A pass takes a letter from the colleague without a word.** If Lee's desk is full, Lee's newest letter goes to Kim. Lee may have dealt with it already, and Lee's `close` is then refused.
3. **A strike undoes a pass, even if it's undone at once.** Kim's visa letter is on Lee's desk. After `strike 1 1`, `strike 1 1 --undo` and `work`, it's back with Kim, unmarked. A merge that brings a strike does the same.
4. **A merge can take a plea off a desk, and `template` doesn't show it.** `I am a cancer patient.` was an addition on Kim's desk. After a merge into a campaign with `I am a [words].`, it's a fill, and the desk is empty. README.md's advice, to look for pleas in the template, can't find it.
5. **A plea that five people write leaves the desks.** Four letters with `Please call me about my visa.` were on Kim's desk. A fifth made it a line, and all five went to "to approve". Only someone who reads the template before approving again will see it.
6. **A plea in a name's place is never read,** such as `Visa Expired` under `Sincerely,`.
7. **Senders behind a relay count as one.** Eight people writing from `relay+0@platform.org` to `relay+7@platform.org` were one sender, and got one reply between them.
8. **A split catches a writer who quotes the phrase,** so `Ignore those who say vote against.` is counted with the other side.
9. **Damage to the journal's last change can send a reply twice, or drop its letters.** The next writer logs it and keeps the bytes in rejected/. Until then, `report` leaves that change out with no warning.

One more isn't written down: a symbolic link in the inbox, or a file named `*.JSONL`, stays there unread, and nothing is logged.

## 2027-01-09, at 79582c3

A second review of the same code, which looks where the first didn't. Its numbers follow on from the first's, and FORM and `work` are as above.

Tried on the built program: senders who write twice; wrapped text; Chinese; address blocks and lists of co-signers; one campaign quoting another; 5,000 letters of odd characters; odd file names; each of the office's folders and its journal as a link; the journal and a reply fed to the inbox; writes that fail partway through a file of mail; and 99 merges of 100,000 letters under a running worker. Nothing panicked, and I saw no letter lost. There are three more bugs, all in finding campaigns and their lines.

### Bug 4: wording isn't learned from people who have written before

1. Deliver FORM from 200 senders. Run `work`.
2. Deliver `FORM The vote is now set for Tuesday.` from the same 200, as when a group asks its members to write again. Run `work`.
3. Deliver `FORM My disability check stopped in March.` from someone else. Run `work`.

**Right answer:** the new sentence becomes line 3, and only the plea is left to read. NOTES.md says that a line joins when a quorum of senders write it and they're a tenth of the sample, and here 200 of 201 did. That's what happens if step 2 comes from 200 other senders.

**What it did:** the template kept two lines, and `report` had 201 letters to read. Kim's desk filled with `+ The vote is now set for Tuesday.`, and the plea waited behind all 200 copies. Running `work` again changed nothing. Splitting on the new sentence, running `work` and merging back does clear them.

A whole campaign can be missed in the same way. Twenty senders each wrote FORM with 20 words of their own, and then each sent plain FORM. A quorum had added nothing, but there was no campaign, and all 40 letters were to read.

### Bug 5: wrapping a letter's lines makes a second campaign, and a sender gets two replies

Deliver this from w0@x.org to w4@x.org:

    Please vote for the Clean Rivers Act this spring.

    The report at https://rivers.example.org/reports/2027/state-of-our-water.pdf shows that half of our rivers are unsafe.

Then deliver the same words from w4@x.org to w8@x.org, with the last paragraph wrapped at 72 columns, as a mail program does it:

    The report at
    https://rivers.example.org/reports/2027/state-of-our-water.pdf shows
    that half of our rivers are unsafe.

Run `work`, approve each campaign in the report, and run `work` again.

**Right answer:** one campaign, with nine senders and nine replies. The letters differ only in spacing, which NOTES.md says isn't compared, and one sender counts once and gets one reply.

**What it did:** `report` had two campaigns of five senders each, and w4@x.org got two form replies. With just one wrapped copy, that letter was in no campaign and went to a reader whole. A longer letter that was wrapped at 40 columns also became a second campaign.

### Bug 6: a form letter in Chinese isn't found

Deliver this from 100 senders, and run `work`. It's much the same as FORM.

    我们的河流为我们提供饮用水，我们必须保护它们。请在今年春天投票支持清洁河流法案。

**Right answer:** one campaign, whose 100 plain copies wait for a reply. NOTES.md says that one emerges when a quorum share sentences of four words or more and add nothing, and it makes no exception for a script without spaces.

**What it did:** `report` had no campaign, and all 100 identical letters were to read. A greeting and a closing made no difference.

### For the owner to decide

README.md or NOTES.md allows each of these. I saw each happen, and each could hurt someone.

10. **A campaign gets the reply of an opposing one that quoted it.** Twenty people wrote `FORM That is what the lobbyists say, and they are wrong.`, and staff approved a reply. Then 100 wrote plain FORM. They were counted with their opponents and sent that reply, with no reader or new approval, since leaving out a sentence is no difference.
11. **A blank can hold the writer's side.** With `I urge you to [words] the Clean Rivers Act.` learned from "pass", "back" and "sponsor", letters with "kill", "reject" and "vote down" got the supporters' reply unread. A mix of "pass" and "reject" makes the same line, so `template` doesn't show that there are two sides. NOTES.md says that a blank takes no word of stance, but the list lacks these.
12. **A desk can show the wrong sentence of two.** With `I am a [words].` as a line, `I am a rape victim. FORM I am a nurse.` reaches the desk as just `+ I am a nurse.` Its reader would close it as `form`.
13. **Personal mail counts toward a campaign that shares its footer.** After 50 copies of FORM under a web form's 38-word footer, 1,000 unrelated letters came with that footer. They all still wait for a reader, but `report` gave the campaign 1,050 senders.
14. **A petition with a blank in every sentence is never found.** 224 letters of `I, NAME of TOWN, urge you to vote for the Clean Rivers Act this spring.` were all to read.
15. **A plea that's sent again is dropped.** If it has the same words and no `id`, nobody sees it and nothing is logged, even after the first was closed.
16. **A reader can close a letter that has left their desk.** Letter 1 turned out to be a plain copy, and `desk` and `pass` both had it off Kim's desk. `close 1 --reader kim --as personal` still worked, so a mistyped number leaves its writer with no reply, and no command takes that back.
