// How a strike reopens letters and its undo closes them again, and the terms for the claims about
// that. strikes.stet finds the overlaps that are recorded here.
part of office

// A closing that has been set aside until the lines in `strikes` are no longer struck.
pub data Reopened { reader: Text, verdict: Verdict, strikes: Set<Size> = Set() }

// Sets the letter's closing aside, if it has one, until this line's strike is undone too.
fn Letter.set_aside(edit self, line: Size) {
  if @reading is :done(reader, verdict) { @reopened = Reopened { reader, verdict } }
  if edit @reopened is some(reopened) { reopened.strikes.add(line) }
}

// Every letter with this line goes back in the queue, since its reader wasn't shown the line.
fn Office.strike(edit self, index: Size, line: Size) {
  claim succeeds == has_such_line(old self, index, line)
  claim if succeeds {
    sets_strike(old self, self, index, line, true)
  } else {
    identical(self, old self)
  }

  claim fills_no_desk(old self, self)
  claim every at, was in old @letters {
    signs_off_no_more(old @campaigns, was, @campaigns, @letters[at])
  }

  // The closing of a letter with this line is set aside until this strike is undone too.
  claim @letters.size == old @letters.size and every at, was in old @letters {
    if succeeds and not (old @campaigns)[index].struck.has(line) and has_line(was, index, line) {
      @letters[at].reading is :unread
        and is_set_aside_for(line, was, @letters[at].reopened)
        and @letters[at].pass == if has_arrived(was) { none } else { was.pass }
    } else {
      identical(@letters[at], was)
    }
  }

  if line >= @campaign(index).template.size { fail Refusal.no_such_line }
  if not @campaigns[index].struck.add(line) { return }
  @unsearched.add(index)
  for edit letter in @letters {
    :filed(filing) = letter.content else continue
    if filing.campaign == index and @campaigns[index].has_line_where(filing, each => each == line) {
      letter.set_aside(line)
      letter.hand_to(none)
    }
  }
}

// A letter's closing stands again when the last of the strikes that set it aside is undone.
fn Office.unstrike(edit self, index: Size, line: Size) {
  claim succeeds == has_such_line(old self, index, line)
  claim if succeeds {
    sets_strike(old self, self, index, line, false)
  } else {
    identical(self, old self)
  }

  claim fills_no_desk(old self, self)
  claim every at, was in old @letters {
    signs_off_no_more(old @campaigns, was, @campaigns, @letters[at])
  }

  claim @letters.size == old @letters.size and every at, was in old @letters {
    if succeeds and was.campaign() == index and was.reopened is some(closing) {
      if is_last_undo(:unstruck(index, line), was) {
        @letters[at].reading == :done(closing.reader, closing.verdict)
          and @letters[at].reopened is none
          and @letters[at].pass is none
      } else {
        stays_open_without(line, was, @letters[at])
      }
    } else {
      identical(@letters[at], was)
    }
  }

  if line >= @campaign(index).template.size { fail Refusal.no_such_line }
  @campaigns[index].struck.swap_remove(line)
  for edit letter in @letters {
    if letter.campaign() != index { continue }
    edit reopened = letter.reopened else continue
    if reopened.strikes.swap_remove(line) and reopened.strikes.is_empty() {
      letter.reading = :done(reopened.reader, reopened.verdict)
      letter.reopened = none
      letter.pass = none
    }
  }
}

// If the line is struck already, the letter is to be read, unless whoever closed it was given that
// sentence. It keeps its desk if it's on one.
fn Office.add_overlap(edit self, index: Size, overlap: Overlap) {
  claim fills_no_desk(old self, self)
  claim every at, was in old @letters {
    signs_off_no_more(old @campaigns, was, @campaigns, @letters[at])
  }

  edit letter = @letters.get(index) else fail Refusal.no_such_letter
  :filed(filing) = edit letter.content else fail Refusal.no_such_campaign
  campaign = @campaigns[filing.campaign]
  if not is_in_range(overlap, filing, campaign.template) { fail Refusal.no_such_line }
  is_struck = campaign.struck.has(overlap.line)
  was_given = campaign.is_added_or_struck(filing.pieces[overlap.at])
  was_plain = is_struck and not campaign.has_anything_to_read(filing)
  filing.overlaps.push(overlap)
  if not is_struck or (letter.is_read() and was_given) { return }
  letter.set_aside(overlap.line)
  if was_plain or letter.is_read() { letter.hand_to(none) }
}

// A reopened letter can be separated again, and its closing doesn't cover what that turns up.
fn reopened_after(campaign: Campaign, letter: Letter, filing: Filing) -> Reopened? {
  claim if result is some(now) {
    letter.reopened is some(was)
      and letter.content is :filed(earlier)
      and (every line in was.strikes { now.strikes.has(line) })
      and every piece in filing.pieces {
        earlier.pieces.has(piece)
          or not is_to_read(campaign, piece)
          or (piece.line() is some(line) and now.strikes.has(line))
      }
  }

  claim if result is some(now) and letter.content is :filed(earlier) {
    every overlap in filing.overlaps {
      (earlier.overlaps.has(overlap)
          and earlier.pieces.get(overlap.at) == filing.pieces.get(overlap.at))
        or not campaign.struck.has(overlap.line)
        or now.strikes.has(overlap.line)
    }
  }

  var reopened = copy try letter.reopened
  :filed(earlier) = letter.content else return none

  // No undo would account for a new addition.
  gained = campaign.struck_lines_gained(earlier, filing) else return none
  reopened.strikes.add_all(gained)
  reopened
}

pub fn Office.struck_lines(self, letter: Letter) -> Set<Size> {
  :filed(filing) = letter.content else return Set()
  @campaigns[filing.campaign].struck_lines(filing)
}

// A line can be struck after a reader has printed their desk, so they name the ones that they saw.
pub fn Office.require_seen(self, index: Size, seen: [Size]) {
  // Apart from its additions, the letter has nothing to read that the reader didn't see.
  claim succeeds
    == (index < @letters.size
      and (@letters[index].content is not :filed(filing)
        or every line in @campaigns[filing.campaign].struck {
          if has_line(@letters[index], filing.campaign, line) { seen.has(line) }
        }))

  :filed(filing) = @letter(index).content else return
  campaign = @campaigns[filing.campaign]
  if campaign.has_line_where(filing, line => campaign.struck.has(line) and not seen.has(line)) {
    fail Refusal.unseen_line
  }
}

pub spec fn has_such_line(office: Office, campaign: Size, line: Size) -> Bool {
  is_live(office.campaigns, campaign) and line < office.campaigns[campaign].template.size
}

// The line is now struck, or isn't. No campaign is otherwise changed, and no letter's differences.
spec fn sets_strike(
  before: Office,
  after: Office,
  campaign: Size,
  line: Size,
  is_struck: Bool,
) -> Bool {
  after.campaigns.size == before.campaigns.size
    and (every index, was in before.campaigns {
      identical(after.campaigns[index], Campaign { ..was, struck: after.campaigns[index].struck })
        and every other: Size {
          after.campaigns[index].struck.has(other)
            == if index == campaign and other == line { is_struck } else { was.struck.has(other) }
        }
    })
    and after.letters.size == before.letters.size
    and every index, was in before.letters { identical(after.letters[index].content, was.content) }
}

spec fn has_line(letter: Letter, campaign: Size, line: Size) -> Bool {
  letter.content is :filed(filing)
    and filing.campaign == campaign
    and ((any piece in filing.pieces { piece.line() == line })
      or any overlap in filing.overlaps { overlap.line == line })
}

// `reopened` is the letter's last closing, if it has one, and waits on one more line.
spec fn is_set_aside_for(line: Size, letter: Letter, reopened: Reopened?) -> Bool {
  now = reopened else return not letter.is_read() and letter.reopened is none
  was = letter.reopened
    else return letter.reading == :done(now.reader, now.verdict)
      and every other: Size { now.strikes.has(other) == (other == line) }

  (now.reader, now.verdict) == (was.reader, was.verdict) and every other: Size {
    now.strikes.has(other) == (other == line or was.strikes.has(other))
  }
}

// The letter keeps its desk and its pass, and its closing waits on every line that it did but this.
spec fn stays_open_without(line: Size, was: Letter, now: Letter) -> Bool {
  earlier = was.reopened else return false
  later = now.reopened else return false
  now.reading == was.reading
    and now.pass == was.pass
    and (later.reader, later.verdict) == (earlier.reader, earlier.verdict)
    and every other: Size {
      later.strikes.has(other) == (earlier.strikes.has(other) and other != line)
    }
}

// The event undoes the only strike that's left of those that set the letter's closing aside.
spec fn is_last_undo(event: Event, letter: Letter) -> Bool {
  event is :unstruck(campaign, line)
    and letter.campaign() == campaign
    and letter.reopened is some(reopened)
    and reopened.strikes.has(line)
    and every other in reopened.strikes { other == line }
}

pub spec fn differs_only_in_overlaps(was: Letter, now: Letter) -> Bool {
  :filed(earlier) = was.content else return now == was
  :filed(later) = now.content else return false
  Letter { ..now, content: was.content } == was
    and Filing { ..later, overlaps: earlier.overlaps } == earlier
}

// The letter has this piece to read, and its last closing covers that, even if it's set aside.
spec fn is_signed_off(campaigns: [Campaign], letter: Letter, piece: Piece) -> Bool {
  :filed(filing) = letter.content else return false
  campaign = campaigns.get(filing.campaign) else return false
  if not (filing.pieces.has(piece) and is_to_read(campaign, piece)) { return false }
  reopened = letter.reopened else return letter.reading is :done(_, _)
  piece.line() is not some(line) or not reopened.strikes.has(line)
}

// The same, of a piece that has this overlap with a struck line.
spec fn is_overlap_signed_off(
  campaigns: [Campaign],
  letter: Letter,
  piece: Piece,
  overlap: Overlap,
) -> Bool {
  :filed(filing) = letter.content else return false
  campaign = campaigns.get(filing.campaign) else return false
  filing.overlaps.has(overlap)
    and filing.pieces.get(overlap.at) == piece
    and campaign.struck.has(overlap.line)
    and match letter.reopened {
      some(reopened) => not reopened.strikes.has(overlap.line)
      none => letter.reading is :done(_, _)
    }
}

// Whoever closed a letter that was in no campaign saw all of it.
spec fn signs_off_no_more(before: [Campaign], was: Letter, after: [Campaign], now: Letter) -> Bool {
  if was.content is :whole(_) and was.is_read() { return true }
  :filed(filing) = now.content else return true
  (every piece in filing.pieces {
    if is_signed_off(after, now, piece) { is_signed_off(before, was, piece) }
  })
    and every overlap in filing.overlaps {
      if filing.pieces.get(overlap.at) is some(piece)
          and is_overlap_signed_off(after, now, piece, overlap) {
        is_overlap_signed_off(before, was, piece, overlap) or is_signed_off(before, was, piece)
      }
    }
}

// What `Office.apply` claims about strikes, of the office before and after any event.

// The undo of the last strike that set a closing aside brings it back, with its reader and verdict.
spec fn last_undo_closes(before: Office, event: Event, after: Office, is_accepted: Bool) -> Bool {
  every index, was in before.letters {
    if is_accepted and is_last_undo(event, was) and was.reopened is some(closing) {
      after.letters[index].reading == :done(closing.reader, closing.verdict)
    }
  }
}

// A closing never comes to cover an addition or a struck line that it didn't cover when it was
// made. So no undo closes a letter past one. `is_carried_over` says that of a letter that moves.
spec fn no_closing_grows(before: Office, event: Event, after: Office) -> Bool {
  every index, was in before.letters {
    (event is :closed(closed, _, _) and closed == index)
      or has_moved(was, after.letters[index])
      or signs_off_no_more(before.campaigns, was, after.campaigns, after.letters[index])
  }
}

// An overlap is recorded as it was found.
spec fn records_overlap(before: Office, event: Event, after: Office, is_accepted: Bool) -> Bool {
  if event is :overlapped(index, overlap) and is_accepted {
    overlaps_of(after.letters[index]) == overlaps_of(before.letters[index]) + [overlap]
  }
}

// An overlap with a line that isn't struck changes nothing else.
spec fn unstruck_overlap_is_inert(
  before: Office,
  event: Event,
  after: Office,
  is_accepted: Bool,
) -> Bool {
  if event is :overlapped(index, overlap)
      and before.letters.get(index)?.content is some(:filed(filing))
      and overlap.at < filing.pieces.size
      and overlap.line < before.campaigns[filing.campaign].template.size
      and not before.campaigns[filing.campaign].struck.has(overlap.line) {
    is_accepted
      and identical(after.campaigns, before.campaigns)
      and after.letters.size == before.letters.size
      and every other, was in before.letters { differs_only_in_overlaps(was, after.letters[other]) }
  }
}

// Any line of a live campaign can be struck.
spec fn any_line_can_be_struck(
  before: Office,
  event: Event,
  after: Office,
  is_accepted: Bool,
) -> Bool {
  if event is :struck(index, line)
      and is_live(before.campaigns, index)
      and line < before.campaigns[index].template.size {
    is_accepted and after.campaigns[index].struck.has(line)
  }
}

// A line stays struck until staff undo that.
spec fn strikes_last_until_undone(before: Office, event: Event, after: Office) -> Bool {
  every index, was in before.campaigns {
    every line in was.struck {
      after.campaigns[index].struck.has(line)
        or event == :unstruck(index, line)
        or event == :restored(index, line)
    }
  }
}
