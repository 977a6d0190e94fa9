# Form Letter Separator

A senator's office gets thousands of nearly identical letters, and a few of them hide a personal plea for help. This program learns the wording that the letters share, and shows staff only what each writer added. Letters that add nothing get a form reply, once staff have approved one.

A worker takes in mail, learns from it, hands letters to staff and sends replies, all at once. Staff use the other commands whether it's running or not.

## Words used here

- A **campaign** is a group of letters that share their wording. It takes a **quorum** of senders, five by default, to make wording shared.
- A campaign's **template** is that wording, and a **line** is one numbered sentence of it.
- A line can have **blanks**, as in `I am a [words] who lives in [Name].` A **fill** is what a sender put in a blank, such as "nurse". Nobody is asked to read the fills.
- An **addition** is a sentence that fits no line, and a **plain copy** is a letter that has no addition.
- A **reader** is a staff member who reads additions, and the **pool** is the readers that the worker was started with.
- A reader's **desk** is the few letters that they've been handed. They **close** a letter when they've read it, with a **verdict** on whether the form reply will do. A letter in no campaign goes to a desk whole, and leaves it if it turns out to be a plain copy.
- Staff **strike** a line to have it read like an addition.

## Try it

Run these commands in the project's folder. They build the program, and sort the seven letters in demo/, with Kim as the only reader.

```sh
stet build
separator() { tmp/main --office tmp/office "$@"; }
mkdir -p tmp/office/inbox && cp demo/letters.jsonl tmp/office/inbox/
separator work --reader kim --once
```

The report counts each campaign's senders, and its letters at each stage.

```console
$ separator report
campaign  senders  letters  to read  to approve  to send  replied  handled  wording
1               5        6        1           5        0        0        0  please vote for the clean r…
none            -        1        1           0        0        0        0
$ separator template 1
1. Subject: Pass the Clean Rivers Act
2. Dear Senator Park,
3. I am a [words] who lives in [Name].
4. Our rivers supply the water that we drink.
5. Please vote for the Clean Rivers Act this spring.
6. Sincerely,
7. [Name]
No reply is approved.
```

Kim's desk has one writer's plea, and a letter that's in no campaign.

```console
$ separator desk kim
letter 2 from Bo Diaz <bo@example.org>, campaign 1
  + My husband's disability check stopped in March.
  + Can someone call me?
letter 7 from flo@example.org, no campaign
  + My passport hasn't come, and I fly on Monday.
```

Kim deals with the plea and closes its letter as `personal`, so it gets no form reply. Closing it as `form` would say that the form reply will do. Staff then approve a reply, and the worker sends it to the four people who sent plain copies, one of whom wrote twice.

```console
$ separator close 2 --reader kim --as personal
$ echo "Thank you for writing." | separator approve 1 --through 7
$ separator work --reader kim --once
$ ls -1 tmp/office/outbox
reply-1.json
reply-3.json
reply-4.json
reply-5.json
```

To start again, remove tmp/office.

## The commands

- `work` runs the worker until it's stopped, or with `--once` until the work that's waiting is done. Give it a `--reader` for each reader. `--desk-size` is how many letters a desk holds (5), `--pace` is the least time between two replies (1s), and `--quorum` sets the quorum (5).
- `approve CAMPAIGN --through LINE` reads the form reply from standard input. LINE is the last line of the template that you've read. A template can grow, and letters with a newer line wait until you approve again.
- `show LETTER` prints how a letter differs from its template, and `rebuild LETTER` prints it exactly as it was sent.
- `pass LETTER --reader NAME --to COLLEAGUE` takes a letter off your desk, and the worker's next round puts it on the colleague's, marked `Passed on by NAME`. If they aren't in the pool, it's handed out as usual, perhaps back to you. If their desk is full, their newest letter that wasn't passed to them is handed out again to make room. If they have only passed letters, yours waits for their next free place, and meanwhile goes to any desk that would otherwise have room.
- `strike CAMPAIGN LINE` is for a line that's really a plea that many people wrote. It sends every letter with a sentence that fits the line to the readers, even if that sentence also fits another line, or the letter was closed. `--undo` takes that back, and the letters that it reopened are closed as they were. To close a letter with a struck line, a reader adds `--struck LINE` as their desk says, so that nobody closes one past a line that they haven't seen.
- `split CAMPAIGN --on PHRASE` is for two sides of a bill, or unrelated campaigns under one long footer, that were taken for one campaign. It moves the letters that have the phrase to a new campaign, which needs its own reply. `template` marks the lines that none of a campaign's letters has as `(unused)`, so you can see what each side wrote.
- `merge CAMPAIGN --into KEPT` is for one campaign that was taken for several, such as one for each town. It moves all of the campaign's letters, with their lines and strikes. KEPT keeps its reply, and letters with lines that are new to it wait until you approve again. Later letters follow both splits and merges, and merging straight back takes a split back.

The exit code is 1 for a refusal or a failure, and 2 for a wrong command line.

## The office's folder

- Mail comes in as `inbox/*.jsonl`. Each line of such a file is a JSON letter with `from`, `body`, and optionally `subject` and `id`. Write the file under another name, and then rename it.
- Replies leave as `outbox/reply-*.json`, with `to`, `campaign`, `letter` and `body`. Your mail system sends and removes them, and must leave hidden files alone.
- `rejected/` gets whatever in a file isn't a letter, or all of a file that has none. The worker logs why, and someone should look. A file named `torn-*` is a last change to the journal that wasn't whole, which is harmless after a crash.
- `journal` holds every letter and decision. Each command reads all of it, which takes under a second for 100,000 letters. Whoever changes it has to be able to write `journal.lock` too.

## Limits

**Some pleas reach no reader.**
- A few words that fit a blank are taken for a fill, which is a guess. A plea that looks like a name and stands in a name's place isn't read, such as "Visa Expired" where the other senders sign or open with their names. If "Visa Expired" and then "Ann Lee" stand under "Sincerely,", the desk shows only "Ann Lee".
- A plea that a quorum of people write can become a line, and nobody reads it until it's struck. That's likelier in the smaller campaigns that a split leaves. After a merge, a moved letter's addition can turn out to fit a line of the kept campaign, even as a fill. So after either command, let the worker run, look at `template`, and `strike` any plea.

**Some writers get the other side's reply.**
- If opponents quote a campaign's letter and are sorted first, that campaign's own letters can join theirs and get their reply.
- A blank can hide which side a writer is on. "I urge you to kill the bill" fits `I urge you to [words] the bill`, just as "pass" does.
- A split also catches a writer who only quotes its phrase, as in "Don't listen to those who say vote against".

**Campaigns can be missed or miscounted.**
- A campaign can be missed if it's under a long footer that personal mail has too, if it's in a script without spaces, such as Chinese, or if every sentence of it has a blank. Its letters then go to readers.
- Personal letters that share a campaign's footer can be counted as part of that campaign.
- When senders pick among several wordings of each sentence, their mail can make dozens of campaigns, or none at all.
- A few addresses that each send thousands of letters make learning slow, and what they put in the blanks can be learned as hundreds of lines.
- Where a sentence ends is a guess too. A row of text under 45 bytes long ends one, unless the next word is a link or an email address that wouldn't have fitted on it in 72 columns. Even then, a short sentence that ends in a comma or looks like a name ends there, as a greeting or a signature does. So a wrapped copy can differ from the others if it was wrapped at under 72 columns, if its link was cut in two, or if the sentence before its link is just "However," or "Senate Report". Those words then go to a reader, or enough such copies make a second campaign, which you can `merge`.

**Some mistakes aren't caught.**
- The worker passes over a symbolic link in the inbox, and a file whose name ends in `.JSONL`, in capitals. They stay there, and nothing is logged.
- Nothing checks that `--reader` is who's typing, or that they looked at their desk before closing.
- A letter that has left a desk because it turned out to be a plain copy can still be closed by that desk's reader. If they close it as `personal`, it gets no form reply.

**You can't always go back to an earlier build.** Once this one has recorded a strike in an office, earlier builds can't open that office.

## What's proved, and what's only tested

What's proved holds for every input, given the assumptions at the end of this section. What's only tested held in the cases that were tried.

Most of the proofs are about the office's records, and the rules for changing them. What lies around those is only tested: reading a letter from its JSON line, that each command and the running worker call the right rule with your options, that a change is saved whole and reads back after a crash, and all printing.

**Rebuilding**
- It's proved that every letter can be rebuilt exactly from its template and its differences. No later change loses a letter, or alters its text or sender.

**Additions**
- It's proved that a sentence counts as a template's line only if it has that line's words in order, and nothing else but a fill in each blank. Any other sentence with words is an addition, both when the letter comes in and when it's revisited.
- It's proved that a fill has at most six words and 60 bytes, and none of the listed words of appeal, apart from ME and US.
- It's proved that a signature counts only straight after the line that it's tied to, and an opening name only as the first sentence.
- Where sentences end, which lines a template learns, which campaign a letter joins, and which letters are revisited are only tested. So are the list of words, and what passes for a name, an email address or the postal codes ME and US.

**Reading**
- It's proved that an open letter waits for a reader exactly when it has an addition or a struck line, or is in no campaign. Its reader is given all of that to read, and it's due no form reply meanwhile.
- It's proved that if an addition fits a line with blanks that the letter uses, the reader is also given that line's sentence, in the letter's order, and so on for any line that this one fits. That no other fill is shown is only tested.
- It's proved that only the reader who was handed a letter can close it, apart from an undo. Striking one of its lines reopens it.
- It's proved that the check on `--struck` passes exactly when it names all of the letter's struck lines.
- It's proved that the search for a struck line finds every sentence that fits it where it stands, though it's filed under another line. That goes for the letters that are there at the strike, and those that come in or are revisited later. A letter "has" the line once such a sentence is recorded.
- It's only tested that a strike catches no other sentence, and that the search is also made after a merge and in an older office, before anything is printed or decided.

**Undoing a strike**
- It's proved that striking a line and undoing it at once leaves every closed letter as it was, apart from a note of which sentences fit the line. An open letter with that line still goes back in the queue.
- It's proved that undoing the last of the strikes that reopened a letter closes it again, with the same reader and verdict, if the office still has that closing. No undo closes a letter past an addition or a struck line that its reader wasn't given.
- It's only tested that the office keeps the closing while the letter is handed out or revisited, and that an older journal gives the same report and desks, apart from the pleas that it hid.

**Counting**
- It's proved that a campaign's senders are exactly those with a letter in it, each counted once.
- It's only tested that two spellings of an address are one sender, that each campaign is found, and found once, and that the report's other counts are right.

**Replies**
- It's proved that a letter is due a form reply exactly when it's a plain copy or was closed as `form`, staff have approved every line that it uses, and its sender doesn't yet count as replied to in that campaign. The reply is addressed to its writer, in the approved words.
- It's proved that a sender counts as replied to in the campaign that answered their letter, in any that the letter has moved to since, and in any that one of those was merged into. They count nowhere else.
- It's proved that the office records only replies that are due. Through any splits and merges, it records no second reply to a letter, or from a campaign to a sender.
- It's proved that each reply is drafted only after a whole `--pace` of waiting, and leaves only after a check that the office has recorded it.
- It's only tested that every reply that's due is sent, that the draft that's checked is the one that leaves, and that each reaches the outbox once, through crashes.

**Splitting and merging**
- It's proved that only a split or merge moves a letter to another campaign.
- It's proved that a split moves exactly the campaign's letters that have the phrase's words in a row, and is refused if that's none or all. The new campaign has the same lines and strikes, and no approval.
- It's proved that a merge moves every letter, and matches each line to one with the same words and blanks. The kept campaign keeps its wording and approval.
- It's proved that a moved letter keeps its desk, pass, closing and additions. But a merge first strikes any line that's struck in only one of the two campaigns, and that reopens letters and takes them off desks, as any strike does. The search afterward can reopen more.
- It's proved that neither command closes a letter, or hides an addition or a struck line. The worker's revisit afterward keeps every struck line too, but it can turn an addition into a line or a fill, which nobody reads.
- It's proved that if a split is merged back at once, every letter has the same campaign, desk and stage as before. That the search afterward finds nothing new is only tested.
- It's only tested that a merge goes through when it should, and adds no line or strike that it needn't. It's also only tested that later letters follow a split or merge and have their struck lines read, that the worker learns again, and that an undo still closes a moved letter.

**Desks**
- It's proved that after each of the worker's rounds, no desk is over its size, nobody outside the pool has a letter to read, and no letter waits while a desk has room. Nothing else adds a letter to a desk, so one that's just been cleared waits for the next round.
- It's proved that no letter is on two desks.

**Passing**
- It's proved that a reader can pass exactly the letters on their desk, to anyone else, and a refusal changes nothing. The letter leaves that desk and stays open, with the same to read.
- It's proved that after the next round, it's with the colleague, marked with who passed it. There are two exceptions. The pass is dropped if the colleague is outside the pool, or nothing is left to read. It waits if their desk is full of passed letters, and meanwhile the letter can go to any reader, even the one who passed it.
- It's proved that a pass otherwise lasts until the letter is closed, is passed again or leaves the colleague's desk. Striking one of its lines takes it off that desk, and an undo doesn't bring the pass back.
- It's only tested that nothing takes it off that desk without cause, that the right letter makes room on a full desk, and that passed letters arrive in order.

**Keeping mail**
- It's proved that a letter is skipped as a repeat only if an earlier one has the same fingerprint, which is a hash of its fields.
- It's proved that an inbox file is removed only if nothing failed while it was read and saved. Each change to the journal is synced to the disk, and a torn end is cut off only after the step that copies it to rejected/ has succeeded.
- It's only tested that every line of a file is taken in, that different letters have different fingerprints, that the copy holds the right bytes, and that the office recovers from a failed sync.

The proofs assume that memory doesn't run out, and that cutting a letter into sentences and matching them comes to an end without a panic.

Some things are checked as the program runs. Whenever a letter is filed, or its filing is read from the journal, its differences have to rebuild it. Each change in the journal has to match its checksum, and a pool can't have the same reader twice.

The tests also run the whole program against models of the rules, with commands that run at once, and through simulated kills, power cuts and disk failures. The scripts in test/ run the built program on large mail. flood.py sends it 10,000 letters, and giants.py sends letters of several megabytes. regroup.py splits and merges 100,000 letters and passes one on, in about a second for each command. growth.py checks that shared footers and long letters don't stall it, and reworded.py sorts 10,000 letters whose senders pick each sentence's wording, in one to five seconds.

NOTES.md has the finer rules, and AGENTS.md is a map of the code.
