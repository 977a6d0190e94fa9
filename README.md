# Form Letter Separator

A worker for an office that gets floods of campaign mail. It learns each campaign's template, blanks and all, and hands whatever a writer added to a staff reader. Plain copies wait for an approved reply, which goes out at a steady pace. Taking mail in, learning, filling desks and replying all run at once, and staff use the other commands meanwhile.

## Try it

    stet build
    separator() { tmp/main --office tmp/office "$@"; }
    mkdir -p tmp/office/inbox && cp demo/letters.jsonl tmp/office/inbox/

    separator work --reader kim --once    # without --once, it runs until it's stopped
    separator report                      # each campaign's senders, and its letters at each stage
    separator template 1                  # 3. I am a [words] who lives in [Name]. …
    separator desk kim                    # + My husband's disability check stopped in March. …
    separator show 2                      # that letter's differences from the template
    separator rebuild 2                   # that letter, exactly as it was sent
    separator close 2 --reader kim --as personal    # or --as form, if the form reply will do
    echo "Thank you for writing." | separator approve 1 --through 7
    separator work --reader kim --once    # four replies go to tmp/office/outbox

- `work` takes a `--reader` for each reader, `--desk-size` (5 letters each), `--pace` (at least 1s between replies) and `--quorum` (5 senders make wording shared).
- `--through` is the last template line that you've read. A template can grow, and letters with a newer line wait until you approve again.
- `pass LETTER --reader NAME --to COLLEAGUE` takes a letter off your desk, and the worker's next round puts it on the colleague's, marked `Passed on by NAME`. If they aren't in the worker's pool, it's handed out as usual, perhaps back to you. If their desk is full, their newest letter that wasn't passed to them is handed out again to make room. If they have only passed letters, yours waits for their next free place, and meanwhile goes to any desk that would otherwise have room.
- If a line is really a plea that many people wrote, `strike CAMPAIGN LINE` sends every letter that has it to the readers. `--undo` takes that back, and the letters that it reopened are closed as they were. To close a letter with a struck line, a reader adds `--struck LINE` as their desk says, so that nobody closes one past a line that they haven't seen.
- If two sides of a bill, or unrelated campaigns under one long footer, are taken for one campaign, `split CAMPAIGN --on PHRASE` moves the letters that have the phrase to a new campaign, which needs its own reply. `template` marks the lines that none of a campaign's letters has as `(unused)`, so you can see what each side wrote. A phrase has a limit: it also catches a writer who only quotes it, as in "Don't listen to those who say vote against".
- If one campaign is taken for several, such as one for each town, `merge CAMPAIGN --into KEPT` moves all of its letters, with their lines and strikes. KEPT keeps its reply, and letters with lines that are new to it wait until you approve again. Later letters follow both commands, and merging straight back takes a split back.
- After a split or merge, let the worker run, and then look at `template` and `strike` any plea that has become a line. The worker learns and revisits as usual, so a plea that a quorum wrote can become a line of a smaller campaign, and a moved letter's addition can match a line of the kept one. Nobody reads it until it's struck.
- The exit code is 1 for a refusal or a failure, and 2 for a wrong command line.

## The office's folder

| | |
|-|-|
| `inbox/*.jsonl` | A letter on each line, with `from`, `body`, and optionally `subject` and `id`. Write the file under another name, and then rename it. |
| `outbox/reply-*.json` | Replies, with `to`, `campaign`, `letter` and `body`, for your mail system to send and remove. It must leave hidden files alone. |
| `rejected/` | Lines that aren't letters, or the whole of a file that has none, which someone should look at. The worker logs why. `torn-*` is a last change to the journal that wasn't whole, which is harmless after a crash. |
| `journal` | Every letter and decision. Each command reads all of it, which takes under a second for 100,000 letters. Whoever changes it has to be able to write `journal.lock` too. |

## What's proved, and what isn't

| Proved | Where the proof stops, and tests take over |
|-|-|
| **Rebuilding.** The differences found for any letter rebuild it exactly. Every letter in the office can be rebuilt, and no later change loses it or alters its text or sender. Only a split or merge moves it to another campaign. | Reading a letter from its JSON line, and printing it. |
| **Additions.** A sentence is spacing only if it's all white space and punctuation. It's a template's line only if it has that line's words in order, and nothing else but a fill in each blank. Any other sentence is an addition. A line that's tied to another, as a signature is, is taken only straight after it, and an opening name only as the first sentence. The worker files a letter with just the differences that were found, as it comes in and when it's revisited. A fill has at most six words and 60 bytes, and none of the listed words of appeal, apart from the postal codes ME and US. | Which lines a template learns, which campaign a letter joins, which letters are revisited, and where sentences end. Also the list of words, where ME and US are postal codes, which characters a name may have, what looks like an email address, and that an ordinary name does fit a blank. |
| **Reading.** A letter waits for a reader exactly when it has an addition or a struck line, or is in no campaign, and hasn't been closed. It's due no form reply meanwhile. Only the reader who holds it can close it, apart from an undo, and striking one of its lines reopens it. The check on `--struck` passes exactly when it names all of the letter's struck lines. The sentences picked for its reader are all of those. | Printing them, and that `close` makes the check on struck lines. Nothing checks that `--reader` is who's typing, or that they looked at their desk before closing. |
| **Undoing.** Striking a line and undoing it at once leaves every closed letter as it was. A strike sets a letter's closing aside, and undoing the last such strike brings it back, with its reader and verdict. No undo closes a letter past an addition or a struck line that it didn't have to read when it was closed, unless its reader had the whole letter. | That `--undo` records such an undo, that a closing stays set aside, and isn't forgotten, while its letter is handed out or revisited, and that an older journal gives the same report and desks. |
| **Counting.** A campaign's senders are exactly those with a letter in it, each once. | Matching two spellings of an address, finding each campaign only once, and the report's other counts. |
| **Replies.** A letter is due a form reply exactly when it's a plain copy or was closed as `form`, staff have approved every line that it uses, and its sender doesn't already count as replied to in that campaign. Only such a reply is recorded, and it's never forgotten. Through any splits and merges, no letter is answered twice, and no campaign answers a sender twice. A sender counts as replied to exactly where their answered letter has been, and in any campaign that such a one was merged into. It's addressed to that letter's writer, in the approved words. Each is drafted only after a whole `--pace` of waiting. The check on a draft passes exactly when the office has a reply recorded for that very letter, and no draft leaves until that check has passed. | That the worker goes on to send all that are due, that the draft that's checked is the one that leaves, and that each reaches the outbox once, through crashes. |
| **Splitting and merging.** A split moves exactly the campaign's letters that have the phrase's words in a row, and is refused if that's none or all. The new campaign has the same lines and strikes, and no approval. A merge moves every letter, and the kept campaign keeps its wording and approval. Each line is matched to one with the same words and blanks. The move leaves a letter's desk, pass, closing and additions as they were. Neither command closes a letter, or hides an addition or a struck line, and no revisit drops a struck line. If a split is merged back at once, every letter has the same campaign, desk and stage as before. | That the commands save those changes whole, the count that they print, that a merge goes through when it should, and that it adds no line or strike that it needn't. Also that later letters follow, that their struck lines are read when a kept line's blanks fit too, that the worker learns again, and that an undo after a move closes the letter. |
| **Desks.** Once a round's assignments are made, no desk is over its size, nobody outside the pool has a letter to read, and no letter waits while a desk has room. No other change adds a letter to a desk. | That the worker keeps running those rounds, and printing a desk. Between rounds, a letter can wait beside a desk that has just been cleared. |
| **Passing.** A reader can pass exactly the letters on their desk, to anyone else, and a refusal changes nothing. The letter leaves that desk and stays open, with the same to read, and no other letter changes. No letter is on two desks. After a round, a passed letter with something to read is with the colleague, marked with who passed it, unless they're outside the pool or their desk is full of letters that were passed to them. A pass ends only when its letter is closed, is passed again or leaves the colleague, or when it's dropped. A round drops a waiting pass exactly if the colleague is outside the pool or nothing is left to read. | That the command saves the pass, that it lasts through crashes, and printing the line. Also which letter makes room on a full desk, and the order in which passed letters get there. |
| **Keeping mail.** A letter in a batch is left out only if the office or the batch already has its fingerprint. An inbox file is removed only if no read or save of it failed, and the journal is synced after each change is added. Its end is cut off only after a save has succeeded. | That every line gets into a batch, that different letters have different fingerprints, that the journal reads back what was saved, that the end that's saved is the one that's cut, and recovery from a failed sync. |

The proofs assume that memory doesn't run out, and that cutting a letter into sentences and matching them comes to an end without a panic.

Checked at run time: whenever a letter is filed, or its filing is read from the journal, its differences have to rebuild it. Each change in the journal has to match its checksum, and a pool can't have the same reader twice.

The tests also run the whole program against models of the rules, with commands that run at once, and through simulated kills, power cuts and disk failures. test/flood.py runs 10,000 letters through the built program, test/regroup.py splits and merges 100,000 and passes one on, in about a second for each command, and test/growth.py checks that shared footers and long letters don't stall it.

A few words that fit a blank, such as a name or a job, are taken for a fill and aren't read. That's a guess, and it has a limit: a plea that looks like a name and stands in a name's place, such as "Visa Expired" where the other senders sign or open with their names, reaches no reader. NOTES.md has the rules.
