# Notes

## Rules that must always hold
1. Every letter can be rebuilt exactly from its template and its differences.
2. No letter is lost, and no pass that was accepted is forgotten, even after a crash.
3. A letter with added sentences is never closed by a form reply alone. Where two sentences could be the writer's addition, the reader is shown both.
4. A letter with a sentence that fits a struck line gets no form reply, and no undo closes it, until a reader has been shown that sentence.
5. One sender counts once in a campaign, and gets one form reply from it, and no letter is answered twice. That holds through any crashes, splits and merges.
6. No reply goes out until staff approve it, and replies never go out faster than the pace.
7. No reader is handed more letters than a desk holds, no letter is on two desks, and no letter waits while a desk has room.
8. A split, a merge or a pass closes no letter, and hides nothing that a reader still had to read. A pass adds nothing to read either.
9. A split or merge happens whole or not at all, even in a crash. Nothing else moves a letter between campaigns.
10. Striking a line and undoing it at once leaves every closed letter as it was. Splitting and merging back at once leaves the report and desks as they were.
11. Nobody makes a line or a campaign by writing again and again.
12. An office that an earlier build wrote still opens, with the same report and desks, except as rules 3 and 4 require.

## Other rules

### Mail and senders
- A letter with the same `from`, `subject`, `body` and `id` as an earlier one is the same letter, and is skipped. One with any other field is rejected.
- A sender is an email address, ignoring case, any `+tag`, and how its accents or its domain are encoded. The sender, and a reply's `to`, are the last address in `from`.
- A letter's heading in `desk` and `show` gives `from` as it was sent, trimmed and made safe on one line. It's no part of the letter's text, and no addition.
- A subject is the letter's first paragraph, after "Subject: ", so a plea there is found too.

### Campaigns and lines
- Sentences are compared without their case, spacing and punctuation. Any other change makes a sentence an addition. Leaving one out doesn't.
- A campaign emerges when a quorum of senders share sentences of four words or more, and either a quorum have a letter that adds nothing, or most have one that's three quarters shared.
- Each letter's repeated sentences are a guess at a campaign. Once half of a guess's wording has been in three that came to nothing, it's tried only if a quorum of senders make that very guess.
- A letter joins a campaign if it has over half of the wording that most of the first senders shared, and that makes 25 words or a quarter of the letter. It then follows the splits and merges in the order that staff made them.
- A line joins a template when a quorum of senders write it, in any of their letters, and they're a tenth of a sample of up to 400 senders. 50 of their letters propose lines, or fewer if they average over 500 words. Besides those, up to 100 sentences that enough of them have word for word are learned at a time. A letter of over 300 sentences teaches nothing. Lines are only ever added, at the end.
- A `[Name]` blank takes an email address, or up to six capitalized words or numbers. A `[words]` blank also takes up to three ordinary words. Neither takes over 60 bytes, an emoji, a script without capitals, or one of the English words of appeal or stance in src/blanks.stet, such as "help", "my" or "not". That goes for an address too, so ann@me.com is read. ME and US pass as postal codes only at the start of a fill, after a comma, or beside a five-digit ZIP code.
- A line with blanks fits a letter once. An addition that would fit it too brings that line's sentence to the desk, where it's treated as an addition in turn.
- A line that's all blank, such as a signature, fits only the sentence straight after the line that it was learned after. A name that opens letters is learned on the same terms, and fits only a letter's first sentence, and never a subject. That holds for a struck one too. A name anywhere else, or after an addition, is an addition. Greetings that differ and look like names, such as "Dear Sir," and "Hello,", can be learned as such a line.

### Desks and passes
- Letters are handed out oldest first, after any that were passed. The letters of a reader who's no longer in the pool go back in the queue.
- Of the passed letters that wait for the same colleague, the oldest goes first. One that's on another desk meanwhile has no "Passed on by" line, and that reader can close it or pass it on.
- A strike, split or merge doesn't end a pass whose letter has yet to reach the colleague. A pass that the worker has dropped never comes back.
- `pass` needs no `--struck`, and readers' names are compared exactly.

### Replies
- Replies are sent oldest first, but one that falls due waits for all that were due already.
- Approving again replaces the reply for those who haven't had one.
- A sender whose letter is closed as `personal` still gets the form reply for a plain copy. In the report that letter is "handled", and "replied" counts the plain copies and the letters closed as `form` whose sender counts as replied to.
- If the power fails just as the mail system takes a reply, the file can come back under the same name, which that system should skip.

### Strikes
- While a line is struck, a sentence that fits it counts as that line, whatever else it fits: on a desk, for `--struck`, in `show`, and for the approval that its letter needs. It can count as several. An addition that a reader has closed doesn't count as one.
- If a merge or an earlier build left such a sentence under another line, its letter is to be read as soon as any command opens the office. It's reopened as by that strike, unless its reader was given the sentence, and it keeps its desk if it's on one.
- Once every strike that touched a letter since it was last closed is undone, in any order, that closing stands again, and the letter leaves any desk. If a revisit has found another struck line in it meanwhile, that strike has to be undone too. If one has found a new addition, only a reader can close the letter.
- A letter isn't revisited if that would hide one of its struck lines.

### Splits and merges
- A split looks for the phrase's whole words anywhere in the text that `rebuild` prints, even across sentences. Words are compared as in sentences. The new campaign takes the next number, and has the phrase as its wording.
- In a merge, the kept campaign gains the lines that it lacks, at the end and in order. Two lines are the same if they have the same words and kinds of blank, and are tied to the same place. So a signature after another line is another line, and a line with blanks that the merged template has twice is needed twice.
- A merged campaign leaves the report, and its number is never reused. A command that names it is refused, and names the campaign that it's now part of, through any later merges.
- A split or merge is refused for an unknown campaign, a merge into itself, or a phrase that has no words.

### Older offices
- A letter that an earlier build received shows just its address in a heading.
- An earlier build may have learned a sentence in two parts, where it was wrapped before a link. That campaign still takes such letters. Their whole sentence is an addition until it's learned as a new line, which needs its own approval or strike.
- An undo that an earlier build recorded (`restored` in the journal) closes no letter. Its strike still counts as undone, so a new strike and undo of one of the letter's lines closes it again.

### Failures
- A damaged journal is refused, and a running worker also refuses one that lacks a change that it has seen. Only its last change is moved to rejected/, and logged, if it is found damaged at a start, since a crash can tear that one. If it wasn't a crash, someone has to deliver its letters again, and a reply that it recorded goes out again. Damage that also wipes out where that change starts can't be told from a tear, and the changes that it runs together are moved too.
- The worker exits with 0 when a signal stops it, even if `--once` has work left. It exits with 1 if the disk fails, and carries on from there when it's started again. If a change to the journal failed or was killed partway, the next writer first copies the journal, and needs room for that.
