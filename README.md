# Form Letter Separator

A worker for an office that gets floods of campaign mail. It learns each campaign's template, blanks and all, and hands whatever a writer added to a staff reader. Plain copies wait for an approved reply, which goes out at a steady pace. Taking mail in, learning, filling desks and replying all run at once, and staff use the other commands meanwhile.

## Try it

    stet build
    separator() { tmp/main --office tmp/office "$@"; }
    mkdir -p tmp/office/inbox && cp demo/letters.jsonl tmp/office/inbox/

    separator work --reader kim --once    # without --once, it runs until it's stopped
    separator report                      # each campaign's senders, and its letters at each stage
    separator template 1                  # 3. I am a [words] who lives in [Name]. …
    separator desk kim                    # + My husband's disability check stopped in March. …
    separator show 2                      # that letter's differences from the template
    separator rebuild 2                   # that letter, exactly as it was sent
    separator close 2 --reader kim --as personal    # or --as form, if the form reply will do
    echo "Thank you for writing." | separator approve 1 --through 7
    separator work --reader kim --once    # four replies go to tmp/office/outbox

- `work` takes a `--reader` for each reader, `--desk-size` (5 letters each), `--pace` (at least 1s between replies) and `--quorum` (5 senders make wording shared).
- `--through` is the last template line that you've read. A template can grow, and letters with a newer line wait until you approve again.
- If a line is really a plea that many people wrote, `strike CAMPAIGN LINE` sends every letter that has it to the readers. `--undo` takes that back.
- The exit code is 1 for a refusal or a failure, and 2 for a wrong command line.

## The office's folder

| | |
|-|-|
| `inbox/*.jsonl` | A letter on each line, with `from`, `body`, and optionally `subject` and `id`. Write the file under another name, and then rename it. |
| `outbox/reply-*.json` | Replies, with `to`, `campaign`, `letter` and `body`, for your mail system to send and remove. It must leave hidden files alone. |
| `rejected/` | Lines that aren't letters, which someone should look at. The worker logs why. |
| `journal` | Every letter and decision. Each command reads all of it, which takes under a second for 100,000 letters. |

## What's proved, and what isn't

Proved:
- The differences found for any letter, with the template they were found for, rebuild that letter exactly.
- A letter in which an added sentence was found, or which is in no campaign, is neither closed nor due a form reply until a reader closes it. Telling additions from shared wording and blanks is only tested, and so is striking.
- A campaign's senders are exactly those with a letter in it, each once. Matching two spellings of an address is only tested.
- A form reply is recorded only if it's the sender's first in that campaign, and was approved for every line that the letter uses. No later change to the office forgets it.
- The plan for the desks overfills none, and leaves no letter waiting while one has room. Carrying the plan out is only tested.

Checked at run time: whenever a letter is filed, or its filing is read from the journal, its differences have to rebuild it.

Only tested: learning, revisiting, the pace, commands that run at once, and that no letter is lost and each recorded reply reaches the outbox once, through simulated kills, power cuts and disk failures. test/flood.py runs 10,000 letters through the built program.

A few words that fit a blank, such as a name or a job, are taken for a fill and aren't read. NOTES.md has the rules.
