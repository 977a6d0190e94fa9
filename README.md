# Form Letter Separator

A worker for an office that gets floods of campaign mail. It learns each campaign's template, blanks and all, and hands whatever a writer added to a staff reader. Plain copies wait for an approved reply, which goes out at a steady pace. Taking mail in, learning, filling desks and replying all run at once, and staff use the other commands meanwhile.

## Try it

    stet build
    separator() { tmp/main --office tmp/office "$@"; }
    mkdir -p tmp/office/inbox && cp demo/letters.jsonl tmp/office/inbox/

    separator work --reader kim --once    # without --once, it runs until it's stopped
    separator report                      # each campaign's senders, and its letters at each stage
    separator template 1                  # 3. I am a [words] who lives in [Name]. …
    separator desk kim                    # + My husband's disability check stopped in March. …
    separator show 2                      # that letter's differences from the template
    separator rebuild 2                   # that letter, exactly as it was sent
    separator close 2 --reader kim --as personal    # or --as form, if the form reply will do
    echo "Thank you for writing." | separator approve 1 --through 7
    separator work --reader kim --once    # four replies go to tmp/office/outbox

- `work` takes a `--reader` for each reader, `--desk-size` (5 letters each), `--pace` (at least 1s between replies) and `--quorum` (5 senders make wording shared).
- `--through` is the last template line that you've read. A template can grow, and letters with a newer line wait until you approve again.
- `pass LETTER --reader NAME --to COLLEAGUE` takes a letter off your desk, and the worker's next round puts it on the colleague's, marked `Passed on by NAME`. If they aren't in the worker's pool, it's handed out as usual, perhaps back to you. If their desk is full, their newest letter that wasn't passed to them is handed out again to make room. If they have only passed letters, yours waits for their next free place, and meanwhile goes to any desk that would otherwise have room.
- If a line is really a plea that many people wrote, `strike CAMPAIGN LINE` sends every letter with a sentence that fits it to the readers, even if that sentence also fits another line. `--undo` takes that back, and the letters that it reopened are closed as they were. To close a letter with a struck line, a reader adds `--struck LINE` as their desk says, so that nobody closes one past a line that they haven't seen.
- If two sides of a bill, or unrelated campaigns under one long footer, are taken for one campaign, `split CAMPAIGN --on PHRASE` moves the letters that have the phrase to a new campaign, which needs its own reply. `template` marks the lines that none of a campaign's letters has as `(unused)`, so you can see what each side wrote. A phrase has a limit: it also catches a writer who only quotes it, as in "Don't listen to those who say vote against".
- If one campaign is taken for several, such as one for each town, `merge CAMPAIGN --into KEPT` moves all of its letters, with their lines and strikes. KEPT keeps its reply, and letters with lines that are new to it wait until you approve again. Later letters follow both commands, and merging straight back takes a split back.
- After a split or merge, let the worker run, and then look at `template` and `strike` any plea that has become a line. The worker learns and revisits as usual, so a plea that a quorum wrote can become a line of a smaller campaign, and a moved letter's addition can match a line of the kept one. Nobody reads it until it's struck.
- The exit code is 1 for a refusal or a failure, and 2 for a wrong command line.

## The office's folder

| | |
|-|-|
| `inbox/*.jsonl` | A letter on each line, with `from`, `body`, and optionally `subject` and `id`. Write the file under another name, and then rename it. |
| `outbox/reply-*.json` | Replies, with `to`, `campaign`, `letter` and `body`, for your mail system to send and remove. It must leave hidden files alone. |
| `rejected/` | Lines that aren't letters, or the whole of a file that has none, which someone should look at. The worker logs why. `torn-*` is a last change to the journal that wasn't whole, which is harmless after a crash. |
| `journal` | Every letter and decision. Each command reads all of it, which takes under a second for 100,000 letters. Whoever changes it has to be able to write `journal.lock` too. |

## What's proved, and what isn't

Most of the proofs are about the office's records, and the rules for changing them. What lies around those is only tested: reading a letter from its JSON line, that each command and the running worker call the right rule with your options, that a change is saved whole and reads back after a crash, and all printing. REVIEWS.md lists the known bugs.

**Rebuilding**
- Proved: every letter can be rebuilt exactly from its template and its differences. No later change loses a letter, or alters its text or sender.

**Additions**
- Proved: a sentence counts as a template's line only if it has that line's words in order, and nothing else but a fill in each blank. Any other sentence with words is an addition, both when the letter comes in and when it's revisited.
- Proved: a fill has at most six words and 60 bytes, and none of the listed words of appeal, apart from ME and US.
- Proved: a signature counts only straight after the line that it's tied to, and an opening name only as the first sentence.
- Only tested: where sentences end, which lines a template learns, which campaign a letter joins, and which letters are revisited. So are the list of words, and what passes for a name, an email address or the postal codes ME and US.

**Reading**
- Proved: an open letter waits for a reader exactly when it has an addition or a struck line, or is in no campaign. Its reader is given all of that to read, and it's due no form reply meanwhile.
- Proved: if an addition fits a line with blanks that the letter uses, the reader is also given that line's sentence, in the letter's order, and so on for any line that this one fits. That no other fill is shown is only tested.
- Proved: only the reader who was handed a letter can close it, apart from an undo. Striking one of its lines reopens it.
- Proved: the check on `--struck` passes exactly when it names all of the letter's struck lines.
- Proved: the search for a struck line finds every sentence that fits it where it stands, though it's filed under another line. That goes for the letters that are there at the strike, and those that come in or are revisited later. A letter "has" the line once such a sentence is recorded.
- Only tested: that a strike catches no other sentence, and that the search is also made after a merge and in an older office, before anything is printed or decided.
- Nothing checks that `--reader` is who's typing, or that they looked at their desk before closing.

**Undoing a strike**
- Proved: striking a line and undoing it at once leaves every closed letter as it was, apart from a note of which sentences fit the line. An open letter with that line still goes back in the queue.
- Proved: undoing the last of the strikes that reopened a letter closes it again, with the same reader and verdict, if the office still has that closing. No undo closes a letter past an addition or a struck line that its reader wasn't given.
- Only tested: that the office keeps the closing while the letter is handed out or revisited, and that an older journal gives the same report and desks, apart from the pleas that it hid.

**Counting**
- Proved: a campaign's senders are exactly those with a letter in it, each counted once.
- Only tested: that two spellings of an address are one sender, that each campaign is found, and found once, and the report's other counts. A campaign under a long footer can be missed (bug 3 in REVIEWS.md).

**Replies**
- Proved: a letter is due a form reply exactly when it's a plain copy or was closed as `form`, staff have approved every line that it uses, and its sender doesn't yet count as replied to in that campaign. The reply is addressed to its writer, in the approved words.
- Proved: a sender counts as replied to in the campaign that answered their letter, in any that the letter has moved to since, and in any that one of those was merged into. They count nowhere else.
- Proved: the office records only replies that are due. Through any splits and merges, it records no second reply to a letter, or from a campaign to a sender.
- Proved: each reply is drafted only after a whole `--pace` of waiting, and leaves only after a check that the office has recorded it.
- Only tested: that every reply that's due is sent, that the draft that's checked is the one that leaves, and that each reaches the outbox once, through crashes.

**Splitting and merging**
- Proved: only a split or merge moves a letter to another campaign.
- Proved: a split moves exactly the campaign's letters that have the phrase's words in a row, and is refused if that's none or all. The new campaign has the same lines and strikes, and no approval.
- Proved: a merge moves every letter, and matches each line to one with the same words and blanks. The kept campaign keeps its wording and approval.
- Proved: a moved letter keeps its desk, pass, closing and additions. But a merge first strikes any line that's struck in only one of the two campaigns, and that reopens letters and takes them off desks, as any strike does. The search afterward can reopen more.
- Proved: neither command closes a letter, or hides an addition or a struck line. The worker's revisit afterward keeps every struck line too, but it can turn an addition into a line or a fill, which nobody reads.
- Proved: if a split is merged back at once, every letter has the same campaign, desk and stage as before. That the search afterward finds nothing new is only tested.
- Only tested: that a merge goes through when it should, and adds no line or strike that it needn't. Also that later letters follow a split or merge and have their struck lines read, that the worker learns again, and that an undo still closes a moved letter.

**Desks**
- Proved: after each of the worker's rounds, no desk is over its size, nobody outside the pool has a letter to read, and no letter waits while a desk has room. Nothing else adds a letter to a desk, so one that's just been cleared waits for the next round.
- Proved: no letter is on two desks.

**Passing**
- Proved: a reader can pass exactly the letters on their desk, to anyone else, and a refusal changes nothing. The letter leaves that desk and stays open, with the same to read.
- Proved: after the next round, it's with the colleague, marked with who passed it. There are two exceptions. The pass is dropped if the colleague is outside the pool, or nothing is left to read. It waits if their desk is full of passed letters, and meanwhile the letter can go to any reader, even the one who passed it.
- Proved: otherwise a pass lasts until the letter is closed, is passed again or leaves the colleague's desk. Striking one of its lines takes it off that desk, and an undo doesn't bring the pass back.
- Only tested: that nothing takes it off that desk without cause, which letter makes room on a full desk, and the order in which passed letters arrive.

**Keeping mail**
- Proved: a letter is skipped as a repeat only if an earlier one has the same fingerprint, which is a hash of its fields.
- Proved: an inbox file is removed only if nothing failed while it was read and saved. Each change to the journal is synced to the disk, and a torn end is cut off only after the step that copies it to rejected/ has succeeded.
- Only tested: that every line of a file is taken in, that different letters have different fingerprints, that the copy holds the right bytes, and recovery from a failed sync.

The proofs assume that memory doesn't run out, and that cutting a letter into sentences and matching them comes to an end without a panic.

Checked at run time: whenever a letter is filed, or its filing is read from the journal, its differences have to rebuild it. Each change in the journal has to match its checksum, and a pool can't have the same reader twice.

The tests also run the whole program against models of the rules, with commands that run at once, and through simulated kills, power cuts and disk failures. test/flood.py runs 10,000 letters through the built program, test/regroup.py splits and merges 100,000 and passes one on, in about a second for each command, test/growth.py checks that shared footers and long letters don't stall it, and test/reworded.py sorts 10,000 letters whose senders pick each sentence's wording, in one to five seconds.

A line of under 45 bytes ends a sentence, unless the next word is a link or an email address that wouldn't have fitted on it in 72 columns. That's a guess too, and it leaves greetings and signatures alone: a short sentence so far still ends there if it ends in a comma or looks like a name. So a wrapped copy can still differ from the others if it was wrapped at under 72 columns, if its link was cut in two, or if the sentence before its link is just "However," or "Senate Report". Those words then go to a reader, or enough such copies make a second campaign, for `merge`.

A few words that fit a blank, such as a name or a job, are taken for a fill and aren't read. That's a guess, and it has a limit: a plea that looks like a name and stands in a name's place, such as "Visa Expired" where the other senders sign or open with their names, reaches no reader. Under "Sincerely,", "Visa Expired" and then "Ann Lee" shows the reader only "Ann Lee". NOTES.md has the rules.
