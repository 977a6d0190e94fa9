// All that the office knows, and the rules for changing it. Letters and campaigns are known here by
// their indexes, which are one less than the numbers that staff see.
part office_desks, office_moves, office_older, office_passes, office_replies, office_strikes

import json { Json }
import ./alignment
import ./discovery { Core }
import ./filings { Approval, Campaign, Filing, has_any_to_read, is_to_read, is_to_read_at }
import ./mail { Envelope }
import ./moves { Move, Phrase }
import ./templates { Line, Overlap, Piece, Separator }

// Staff count letters, campaigns and lines from 1.
pub type Number = Size where it >= 1

pub type Content = whole(Text) | filed(Filing)

pub data Letter {
  envelope: Envelope,
  content: Content,
  reading: Reading = :unread,
  reopened: Reopened? = none,
  pass: Pass? = none,
}

pub fn Letter.campaign(self) -> Size? {
  if @content is :filed(filing) { filing.campaign } else { none }
}

// Every change to the office is one of these, and the journal keeps them all.
pub type Event =
  | received(Envelope, Text)
  | discovered(Core, List<Line>)
  | learned(campaign: Size, lines: List<Line>)
  | filed(letter: Size, filing: Filing)
  | assigned(letter: Size, reader: Text?)
  | closed(letter: Size, reader: Text, verdict: Verdict)
  | approved(campaign: Size, approval: Approval)
  | struck(campaign: Size, line: Size)
  | unstruck(campaign: Size, line: Size)
  | restored(campaign: Size, line: Size)  // an undo in an older journal (office_older.stet)
  | replied(letter: Size)
  | split(campaign: Size, phrase: Phrase, letters: Set<Size>)
  | merged(campaign: Size, kept: Size, targets: List<Size>)  // with each line's index in `kept`
  | passed(letter: Size, pass: Pass)
  | lapsed(letter: Size)  // its pass can't be carried out
  | overlapped(letter: Size, overlap: Overlap)
  | searched(campaign: Size)  // its letters' overlaps with its struck lines have all been found

pub Event is Json

pub table Refusal  | message: LogLine {
  no_such_letter   | "there's no letter with that number"
  no_such_campaign | "there's no campaign with that number"
  duplicate        | "that letter has already been received"
  inexact          | "those differences don't rebuild the letter"
  other_campaign   | "that letter belongs to another campaign"
  settled          | "that letter has nothing left to read, so its differences stay as they are"
  already_read     | "that letter has already been read"
  not_on_desk      | "that letter isn't on this reader's desk"
  same_reader      | "a reader can't pass a letter to themselves"
  unseen_line      | "that letter has a struck line that --struck doesn't name, so print your desk again"
  no_form_reply    | "that letter is in no campaign, so there's no form reply for it"
  no_such_line     | "the template has no line with that number"
  blank_reply      | "the reply is blank"
  not_due          | "that letter isn't due a form reply"
  no_words         | "the phrase has no words"
  in_no_letter     | "none of the campaign's letters has that phrase"
  in_every_letter  | "all of the campaign's letters have that phrase"
  same_campaign    | "a campaign can't be merged into itself"
  other_strikes    | "a line is struck in only one of those campaigns"
}

pub Refusal is Shown {
  fn text(self) -> LogLine { @message }
}

pub data Merged { campaign: Size, kept: Size }

pub Merged is Shown {
  fn text(self) -> LogLine {
    "campaign {@campaign + 1} was merged into campaign {@kept + 1}"
  }
}

pub type Office {
  pub readonly letters: List<Letter> = [],
  pub readonly campaigns: List<Campaign> = [],
  pub readonly fingerprints: Set<Text> = Set(),
  pub readonly answered: Set<Size> = Set(),  // the letters that a form reply answered
  // For a campaign and a sender, the first answered letter of theirs that it held. It owes them no
  // other reply, even if that letter has moved on.
  pub readonly replies: Map<(Size, Text), Size> = Map(),
  pub readonly moves: List<Move> = [],
  // The campaigns whose letters may have overlaps with a struck line that haven't been found.
  pub readonly unsearched: Set<Size> = Set(),
}
  claim every letter in @letters { is_sound(@campaigns, letter) }
  // No letter is left in a campaign that was merged, where the report wouldn't show it.
  claim every letter in @letters {
    if letter.campaign() is some(index) { is_live(@campaigns, index) }
  }
  // So a new campaign starts with nothing merged into it, and no replies.
  claim (every campaign in @campaigns {
    campaign.merged_into is not some(kept) or kept < @campaigns.size
  }) and every key, _ in @replies { key.0 < @campaigns.size }
  // Only an open letter in a campaign has a closing set aside.
  claim every letter in @letters {
    letter.reopened is none or (not letter.is_read() and letter.content is :filed(_))
  }
  // A closed letter is on its way to nobody.
  claim every letter in @letters { letter.pass is none or not letter.is_read() }
  // A letter is taken for a duplicate only if the office has it.
  claim every fingerprint in @fingerprints {
    any letter in @letters { letter.envelope.fingerprint == fingerprint }
  }
  // No change loses a letter, or alters its text or its sender.
  claim every method {
    old @letters.size <= @letters.size and every index, was in old @letters {
      @letters[index].envelope == was.envelope
        and text_of(@campaigns, @letters[index]) == text_of(old @campaigns, was)
    }
  }
  // Only a split or merge moves a letter out of its campaign, and the letter is otherwise as it
  // was.
  claim every method {
    every index, was in old @letters {
      if has_moved(was, @letters[index]) {
        old @moves.size < @moves.size
          and is_carried_over(old @campaigns, was, @campaigns, @letters[index])
      }
    }
  }
  // A template only grows at its end, so a line's number always means the same line.
  claim every method {
    old @campaigns.size <= @campaigns.size and every index, was in old @campaigns {
      was.template.is_prefix_of(@campaigns[index].template)
    }
  }
  // A closed letter gains nothing that its reader wasn't shown. Striking one of its lines reopens
  // it.
  claim every method {
    every index, was in old @letters {
      if was.is_read()
          and was.content is :filed(filing)
          and @letters[index].reading is not :unread
          and not has_moved(was, @letters[index]) {
        differs_only_in_overlaps(was, @letters[index])
          and @letters[index].content is :filed(now)
          and every at in 0..filing.pieces.size {
            if is_to_read_at(@campaigns[filing.campaign], now, at) {
              is_to_read_at((old @campaigns)[filing.campaign], filing, at)
            }
          }
      }
    }
  }
  // A form reply is recorded only for a letter that's owed one.
  claim every method {
    every index in @answered {
      (old @answered).has(index)
        or (index < old @letters.size and is_owed_reply(old self, (old @letters)[index]))
    }
  }
  // Wherever an answered letter goes, its sender is owed no reply there.
  claim every index in @answered {
    index < @letters.size
      and @letters[index].campaign() is some(campaign)
      and @replies.has((campaign, @letters[index].envelope.sender))
  }
  // A sender goes without a campaign's reply only for a letter of theirs that was answered.
  claim every key, index in @replies {
    index < @letters.size and @answered.has(index) and @letters[index].envelope.sender == key.1
  }
  // That letter was in the campaign, or in one that was merged into it.
  claim every method {
    every key, index in @replies {
      (old @replies).has(key)
        or @letters[index].campaign() == key.0
        or any from, merged in @campaigns {
          merged.merged_into == key.0 and (old @replies).has((from, key.1))
        }
    }
  }
  // A form reply is never forgotten.
  claim every method {
    (every key, letter in old @replies { @replies.get(key) == letter })
      and every index in old @answered { @answered.has(index) }
  }

// The campaign exists, and hasn't been merged into another.
pub spec fn is_live(campaigns: [Campaign], index: Int) -> Bool {
  0 <= index < campaigns.size and campaigns[index].merged_into is none
}

// The letter's campaign and lines exist, and it's closed as a form letter only if it has a
// campaign.
pub spec fn is_sound(campaigns: [Campaign], letter: Letter) -> Bool {
  :filed(filing) = letter.content else return letter.reading is not :done(_, :form)
  filing.campaign < campaigns.size
    and (every piece in filing.pieces { piece.is_within(campaigns[filing.campaign].template.size) })
    and every overlap in filing.overlaps {
      overlap.at < filing.pieces.size and overlap.line < campaigns[filing.campaign].template.size
    }
}

// What `Office.text` returns.
pub spec fn text_of(campaigns: [Campaign], letter: Letter) -> [u8] {
  match letter.content {
    :whole(text) => text.bytes
    :filed(filing) => if filing.campaign < campaigns.size {
      templates.text_of(campaigns[filing.campaign].template, filing.pieces)
    } else {
      []
    }
  }
}

pub fn Office.new() -> Office { Office {} }

pub fn Office.letter(self, index: Size) -> read Letter {
  @letters.get(index) else fail Refusal.no_such_letter
}

pub fn Office.campaign(self, index: Size) -> read Campaign {
  campaign = @campaigns.get(index) else fail Refusal.no_such_campaign
  if campaign.merged_into is some(kept) { fail Merged { campaign: index, kept } }
  campaign
}

// Returns the letter as it was sent.
pub fn Office.text(self, letter: Letter) -> Text {
  proved require is_sound(@campaigns, letter)
  claim never panics
  claim terminates
  claim result == text_of(@campaigns, letter)

  match letter.content {
    :whole(text) => text
    :filed(filing) => templates.rebuild(@campaigns[filing.campaign].template, filing.pieces)
  }
}

// Returns the indexes of the letters that pass a test, oldest first.
pub fn Office.letters_where(self, is_wanted: fn(Letter) -> Bool) -> List<Size> {
  var indexes = List<Size>()
  for index, letter in @letters {
    if is_wanted(letter) { indexes.push(index) }
  }

  indexes
}

pub fn Office.senders(self, campaign: Size) -> Set<Text> {
  // Everyone who wrote for the campaign counts, and nobody else. A Set holds each of them once.
  claim every letter in @letters {
    if letter.campaign() == campaign { result.has(letter.envelope.sender) }
  }

  claim every sender in result {
    any letter in @letters {
      letter.campaign() == campaign and letter.envelope.sender == sender
    }
  }

  var senders = Set<Text>()
  for letter in @letters {
    if letter.campaign() == campaign { senders.add(letter.envelope.sender) }
  }

  senders
}

// Makes a change, or refuses it. The claims on each subject are spelled out at the end of its part.
pub fn Office.apply(edit self, take event: Event) {
  // A letter that's new to the office is always taken in, just as it was sent.
  claim if event is :received(envelope, text)
      and not (old @fingerprints).has(envelope.fingerprint) {
    succeeds and @letters == old @letters + [Letter { envelope, content: :whole(text) }]
  }

  // Desks
  claim only_its_reader_closes(old self, event, self)
  claim only_assignment_fills_desk(old self, event, self)
  claim reader_can_close(old self, event, self, succeeds)
  claim open_letter_can_be_assigned(old self, event, self, succeeds)

  // Passes
  claim reader_can_pass(old self, event, self, succeeds)
  claim lapse_drops_only_pass(old self, event, self, succeeds)
  claim pass_lasts_until_over(old self, event, self, succeeds)

  // Strikes
  claim last_undo_closes(old self, event, self, succeeds)
  claim no_closing_grows(old self, event, self)
  claim records_overlap(old self, event, self, succeeds)
  claim unstruck_overlap_is_inert(old self, event, self, succeeds)
  claim any_line_can_be_struck(old self, event, self, succeeds)
  claim strikes_last_until_undone(old self, event, self)

  // Replies
  claim approval_is_recorded(old self, event, self, succeeds)
  claim only_staff_approve(old self, event, self)
  claim owed_reply_is_recorded(old self, event, self, succeeds)
  claim only_a_reply_answers(old self, event, self)
  claim no_reply_is_repeated(old self, event, self, succeeds)
  claim merge_keeps_replies(old self, event, self, succeeds)

  // Splits and merges
  claim moves_just_its_letters(old self, event, self, succeeds)
  claim if event is :split(from, _, _) and succeeds { is_split(old self, self, from) }
  claim if event is :merged(from, kept, targets) and succeeds {
    is_merge(old self, self, from, kept, targets)
  }

  claim if is_regrouping(event) { hides_nothing(old self, self) }

  match take event {
    :received(envelope, text) => @receive(envelope, text)
    :discovered(core, template) => @campaigns.push(Campaign { core, template })
    :learned(campaign, lines) => @learn(campaign, lines)
    :filed(letter, filing) => @file(letter, filing)
    :assigned(letter, reader) => @assign(letter, reader)
    :closed(letter, reader, verdict) => @close(letter, reader, verdict)
    :approved(campaign, approval) => @approve(campaign, approval)
    :struck(campaign, line) => @strike(campaign, line)
    :unstruck(campaign, line) => @unstrike(campaign, line)
    :restored(campaign, line) => @unstrike_without_closing(campaign, line)
    :replied(letter) => @record_reply(letter)
    :split(campaign, phrase, letters) => @split(campaign, phrase, letters)
    :merged(campaign, kept, targets) => @merge(campaign, kept, targets)
    :passed(letter, pass) => @pass_on(letter, pass)
    :lapsed(letter) => @drop_pass(letter)
    :overlapped(letter, overlap) => @add_overlap(letter, overlap)
    :searched(campaign) => @unsearched.swap_remove(campaign)
  }
}

fn Office.receive(edit self, take envelope: Envelope, take text: Text) {
  if not @fingerprints.add(envelope.fingerprint) { fail Refusal.duplicate }
  @letters.push(Letter { envelope, content: :whole(text) })
}

fn Office.learn(edit self, index: Size, take lines: List<Line>) {
  edit campaign = @campaigns.get(index) else fail Refusal.no_such_campaign
  campaign.template.append(lines)
}

fn Office.file(edit self, index: Size, take filing: Filing) {
  claim fills_no_desk(old self, self)
  claim every at, was in old @letters {
    signs_off_no_more(old @campaigns, was, @campaigns, @letters[at])
  }

  letter = @letter(index)
  if letter.campaign() is some(other) and other != filing.campaign { fail Refusal.other_campaign }
  if letter.campaign() is not none and not @needs_reader(letter) { fail Refusal.settled }
  template = @campaign(filing.campaign).template
  if not filing.pieces.all(piece => piece.is_within(template.size)) { fail Refusal.no_such_line }
  if not filing.overlaps.all(overlap => is_in_range(overlap, filing, template)) {
    fail Refusal.no_such_line
  }

  if templates.rebuild(template, filing.pieces) != @text(letter) { fail Refusal.inexact }
  @letters[index].reopened = reopened_after(@campaigns[filing.campaign], letter, filing)
  @letters[index].content = :filed(filing)
}

fn is_in_range(overlap: Overlap, filing: Filing, template: [Line]) -> Bool {
  overlap.at < filing.pieces.size and overlap.line < template.size
}
