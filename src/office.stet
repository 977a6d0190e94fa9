// All that the office knows, and the rules for changing it. Letters and campaigns are known here by
// their indexes, which are one less than the numbers that staff see.
part office_desks, office_moves, office_passes, office_replies, office_strikes

import json { Json }
import ./alignment
import ./discovery { Core }
import ./filings { Approval, Campaign, Filing, has_any_to_read, is_to_read, is_to_read_at }
import ./mail { Envelope }
import ./moves { Move, Phrase }
import ./templates { Line, Overlap, Piece, Separator }

// Staff count letters, campaigns and lines from 1.
pub type Number = Size where it >= 1

pub type Content = whole(Text) | filed(Filing)

pub data Letter {
  envelope: Envelope,
  content: Content,
  reading: Reading = :unread,
  reopened: Reopened? = none,
  pass: Pass? = none,
}

pub fn Letter.campaign(self) -> Size? {
  if @content is :filed(filing) { filing.campaign } else { none }
}

// Every change to the office is one of these, and the journal keeps them all.
pub type Event =
  | received(Envelope, Text)
  | discovered(Core, List<Line>)
  | learned(campaign: Size, lines: List<Line>)
  | filed(letter: Size, filing: Filing)
  | assigned(letter: Size, reader: Text?)
  | closed(letter: Size, reader: Text, verdict: Verdict)
  | approved(campaign: Size, approval: Approval)
  | struck(campaign: Size, line: Size)
  | unstruck(campaign: Size, line: Size)
  | restored(campaign: Size, line: Size)  // an undo in an older journal, which closes no letter
  | replied(letter: Size)
  | split(campaign: Size, phrase: Phrase, letters: Set<Size>)
  | merged(campaign: Size, kept: Size, targets: List<Size>)  // with each line's index in `kept`
  | passed(letter: Size, pass: Pass)
  | lapsed(letter: Size)  // its pass can't be carried out
  | overlapped(letter: Size, overlap: Overlap)
  | searched(campaign: Size)  // its letters' overlaps with its struck lines have all been found

pub Event is Json

pub table Refusal  | message: LogLine {
  no_such_letter   | "there's no letter with that number"
  no_such_campaign | "there's no campaign with that number"
  duplicate        | "that letter has already been received"
  inexact          | "those differences don't rebuild the letter"
  other_campaign   | "that letter belongs to another campaign"
  settled          | "that letter has nothing left to read, so its differences stay as they are"
  already_read     | "that letter has already been read"
  not_on_desk      | "that letter isn't on this reader's desk"
  same_reader      | "a reader can't pass a letter to themselves"
  unseen_line      | "that letter has a struck line that --struck doesn't name, so print your desk again"
  no_form_reply    | "that letter is in no campaign, so there's no form reply for it"
  no_such_line     | "the template has no line with that number"
  blank_reply      | "the reply is blank"
  not_due          | "that letter isn't due a form reply"
  no_words         | "the phrase has no words"
  in_no_letter     | "none of the campaign's letters has that phrase"
  in_every_letter  | "all of the campaign's letters have that phrase"
  same_campaign    | "a campaign can't be merged into itself"
  other_strikes    | "a line is struck in only one of those campaigns"
}

pub Refusal is Shown {
  fn text(self) -> LogLine { @message }
}

pub data Merged { campaign: Size, kept: Size }

pub Merged is Shown {
  fn text(self) -> LogLine {
    "campaign {@campaign + 1} was merged into campaign {@kept + 1}"
  }
}

pub type Office {
  pub readonly letters: List<Letter> = [],
  pub readonly campaigns: List<Campaign> = [],
  pub readonly fingerprints: Set<Text> = Set(),
  pub readonly answered: Set<Size> = Set(),  // the letters that a form reply answered
  // For a campaign and a sender, the first answered letter of theirs that it held. It owes them no
  // other reply, even if that letter has moved on.
  pub readonly replies: Map<(Size, Text), Size> = Map(),
  pub readonly moves: List<Move> = [],
  // The campaigns whose letters may have overlaps with a struck line that haven't been found.
  pub readonly unsearched: Set<Size> = Set(),
}
  claim every letter in @letters { is_sound(@campaigns, letter) }
  // No letter is left in a campaign that was merged, where the report wouldn't show it.
  claim every letter in @letters {
    if letter.campaign() is some(index) { is_live(@campaigns, index) }
  }
  // So a new campaign starts with nothing merged into it, and no replies.
  claim (every campaign in @campaigns {
    campaign.merged_into is not some(kept) or kept < @campaigns.size
  }) and every key, _ in @replies { key.0 < @campaigns.size }
  // Only an open letter in a campaign has a closing set aside.
  claim every letter in @letters {
    letter.reopened is none or (not letter.is_read() and letter.content is :filed(_))
  }
  // A closed letter is on its way to nobody.
  claim every letter in @letters { letter.pass is none or not letter.is_read() }
  // A letter is taken for a duplicate only if the office has it.
  claim every fingerprint in @fingerprints {
    any letter in @letters { letter.envelope.fingerprint == fingerprint }
  }
  // No change loses a letter, or alters its text or its sender.
  claim every method {
    old @letters.size <= @letters.size and every index, was in old @letters {
      @letters[index].envelope == was.envelope
        and text_of(@campaigns, @letters[index]) == text_of(old @campaigns, was)
    }
  }
  // Only a split or merge moves a letter out of its campaign, and the letter is otherwise as it
  // was.
  claim every method {
    every index, was in old @letters {
      if has_moved(was, @letters[index]) {
        old @moves.size < @moves.size
          and is_carried_over(old @campaigns, was, @campaigns, @letters[index])
      }
    }
  }
  // A template only grows at its end, so a line's number always means the same line.
  claim every method {
    old @campaigns.size <= @campaigns.size and every index, was in old @campaigns {
      was.template.is_prefix_of(@campaigns[index].template)
    }
  }
  // A closed letter gains nothing that its reader wasn't shown. Striking one of its lines reopens
  // it.
  claim every method {
    every index, was in old @letters {
      if was.is_read()
          and was.content is :filed(filing)
          and @letters[index].reading is not :unread
          and not has_moved(was, @letters[index]) {
        differs_only_in_overlaps(was, @letters[index])
          and @letters[index].content is :filed(now)
          and every at in 0..filing.pieces.size {
            if is_to_read_at(@campaigns[filing.campaign], now, at) {
              is_to_read_at((old @campaigns)[filing.campaign], filing, at)
            }
          }
      }
    }
  }
  // A form reply is recorded only for a letter that's owed one.
  claim every method {
    every index in @answered {
      (old @answered).has(index)
        or (index < old @letters.size and is_owed_reply(old self, (old @letters)[index]))
    }
  }
  // Wherever an answered letter goes, its sender is owed no reply there.
  claim every index in @answered {
    index < @letters.size
      and @letters[index].campaign() is some(campaign)
      and @replies.has((campaign, @letters[index].envelope.sender))
  }
  // A sender goes without a campaign's reply only for a letter of theirs that was answered.
  claim every key, index in @replies {
    index < @letters.size and @answered.has(index) and @letters[index].envelope.sender == key.1
  }
  // That letter was in the campaign, or in one that was merged into it.
  claim every method {
    every key, index in @replies {
      (old @replies).has(key)
        or @letters[index].campaign() == key.0
        or any from, merged in @campaigns {
          merged.merged_into == key.0 and (old @replies).has((from, key.1))
        }
    }
  }
  // A form reply is never forgotten.
  claim every method {
    (every key, letter in old @replies { @replies.get(key) == letter })
      and every index in old @answered { @answered.has(index) }
  }

// The campaign exists, and hasn't been merged into another.
pub spec fn is_live(campaigns: [Campaign], index: Int) -> Bool {
  0 <= index < campaigns.size and campaigns[index].merged_into is none
}

// The letter's campaign and lines exist, and it's closed as a form letter only if it has a
// campaign.
pub spec fn is_sound(campaigns: [Campaign], letter: Letter) -> Bool {
  :filed(filing) = letter.content else return letter.reading is not :done(_, :form)
  filing.campaign < campaigns.size
    and (every piece in filing.pieces { piece.is_within(campaigns[filing.campaign].template.size) })
    and every overlap in filing.overlaps {
      overlap.at < filing.pieces.size and overlap.line < campaigns[filing.campaign].template.size
    }
}

// What `Office.text` returns.
pub spec fn text_of(campaigns: [Campaign], letter: Letter) -> [u8] {
  match letter.content {
    :whole(text) => text.bytes
    :filed(filing) => if filing.campaign < campaigns.size {
      templates.text_of(campaigns[filing.campaign].template, filing.pieces)
    } else {
      []
    }
  }
}

pub fn Office.new() -> Office { Office {} }

pub fn Office.letter(self, index: Size) -> read Letter {
  @letters.get(index) else fail Refusal.no_such_letter
}

pub fn Office.campaign(self, index: Size) -> read Campaign {
  campaign = @campaigns.get(index) else fail Refusal.no_such_campaign
  if campaign.merged_into is some(kept) { fail Merged { campaign: index, kept } }
  campaign
}

// Returns the letter as it was sent.
pub fn Office.text(self, letter: Letter) -> Text {
  proved require is_sound(@campaigns, letter)
  claim never panics
  claim terminates
  claim result == text_of(@campaigns, letter)

  match letter.content {
    :whole(text) => text
    :filed(filing) => templates.rebuild(@campaigns[filing.campaign].template, filing.pieces)
  }
}

// Returns the indexes of the letters that pass a test, oldest first.
pub fn Office.letters_where(self, is_wanted: fn(Letter) -> Bool) -> List<Size> {
  var indexes = List<Size>()
  for index, letter in @letters {
    if is_wanted(letter) { indexes.push(index) }
  }

  indexes
}

pub fn Office.senders(self, campaign: Size) -> Set<Text> {
  // Everyone who wrote for the campaign counts, and nobody else. A Set holds each of them once.
  claim every letter in @letters {
    if letter.campaign() == campaign { result.has(letter.envelope.sender) }
  }

  claim every sender in result {
    any letter in @letters {
      letter.campaign() == campaign and letter.envelope.sender == sender
    }
  }

  var senders = Set<Text>()
  for letter in @letters {
    if letter.campaign() == campaign { senders.add(letter.envelope.sender) }
  }

  senders
}

pub fn Office.apply(edit self, take event: Event) {
  // A letter that's new to the office is always taken in, just as it was sent.
  claim if event is :received(envelope, text)
      and not (old @fingerprints).has(envelope.fingerprint) {
    succeeds and @letters == old @letters + [Letter { envelope, content: :whole(text) }]
  }

  // A letter is closed only by the reader who holds it, or by the undo that brings a closing back.
  claim every index, letter in @letters {
    if letter.reading is :done(reader, verdict) {
      index < old @letters.size
        and ((old @letters)[index].reading == letter.reading
          or (event == :closed(index, reader, verdict)
            and (old @letters)[index].reading == :assigned(reader))
          or is_last_undo(event, (old @letters)[index]))
    }
  }

  // That undo always brings it back, with its reader and its verdict.
  claim every index, was in old @letters {
    if succeeds and is_last_undo(event, was) and was.reopened is some(closing) {
      @letters[index].reading == :done(closing.reader, closing.verdict)
    }
  }

  // A closing never comes to cover an addition or a struck line that it didn't cover when it was
  // made. So no undo closes a letter past one. `is_carried_over` says that of a letter that moves.
  claim every index, was in old @letters {
    (event is :closed(closed, _, _) and closed == index)
      or has_moved(was, @letters[index])
      or signs_off_no_more(old @campaigns, was, @campaigns, @letters[index])
  }

  // A split moves just the letters that it names, a merge moves them all, and nothing else moves
  // any.
  claim every index, was in old @letters {
    if was.campaign() is some(from) {
      @letters[index].campaign() == match event {
        :split(campaign, _, moving) if succeeds and campaign == from and moving.has(index) =>
          old @campaigns.size
        :merged(campaign, kept, _) if succeeds and campaign == from => kept
        else => from
      }
    }
  }

  claim if event is :split(from, _, _) and succeeds { is_split(old self, self, from) }
  claim if event is :merged(from, kept, targets) and succeeds {
    is_merge(old self, self, from, kept, targets)
  }

  // A split or merge closes no letter, and hides nothing that a reader still had to read.
  claim if is_regrouping(event) { hides_nothing(old self, self) }

  // An overlap is recorded as it was found.
  claim if event is :overlapped(index, overlap) and succeeds {
    overlaps_of(@letters[index]) == overlaps_of((old @letters)[index]) + [overlap]
  }

  // One with a line that isn't struck changes nothing else.
  claim if event is :overlapped(index, overlap)
      and (old @letters).get(index)?.content is some(:filed(filing))
      and overlap.at < filing.pieces.size
      and overlap.line < (old @campaigns)[filing.campaign].template.size
      and not (old @campaigns)[filing.campaign].struck.has(overlap.line) {
    succeeds
      and identical(@campaigns, old @campaigns)
      and @letters.size == old @letters.size
      and every other, was in old @letters { differs_only_in_overlaps(was, @letters[other]) }
  }

  // Any line can be struck, and it stays struck until staff undo that.
  claim if event is :struck(index, line)
      and is_live(old @campaigns, index)
      and line < (old @campaigns)[index].template.size {
    succeeds and @campaigns[index].struck.has(line)
  }

  claim every index, was in old @campaigns {
    every line in was.struck {
      @campaigns[index].struck.has(line)
        or event == :unstruck(index, line)
        or event == :restored(index, line)
    }
  }

  // A reply that staff approve is the one that stands, and nothing else changes it.
  claim if event is :approved(index, approval) and is_live(old @campaigns, index) {
    succeeds
        == (approval.lines <= (old @campaigns)[index].template.size
          and not approval.reply.is_blank())
      and (fails or @campaigns[index].approval == approval)
  }

  claim every index, campaign in @campaigns {
    if campaign.approval is some(approval) and event != :approved(index, approval) {
      index < old @campaigns.size and (old @campaigns)[index].approval == approval
    }
  }

  // A reply that's owed can always be recorded.
  claim if event is :replied(index)
      and index < old @letters.size
      and is_owed_reply(old self, (old @letters)[index]) {
    succeeds and @was_replied_to(index)
  }

  // A letter counts as answered only if its own reply was recorded.
  claim every index in @answered { (old @answered).has(index) or event == :replied(index) }

  // No letter is answered twice, and no campaign sends a sender a second form reply.
  claim if event is :replied(index) and succeeds {
    not (old @answered).has(index)
      and @letters[index].campaign() is some(campaign)
      and not (old @replies).has((campaign, @letters[index].envelope.sender))
  }

  // Nor does the kept campaign owe one to anyone whom the merged one didn't.
  claim if event is :merged(from, kept, _) and succeeds {
    every key, _ in old @replies {
      if key.0 == from { @replies.has((kept, key.1)) }
    }
  }

  // Nothing but an assignment puts a letter on a desk, so no other change overfills one.
  claim every index, letter in @letters {
    if letter.reading is :assigned(reader) and is_on_desk(self, index, reader) {
      is_on_desk(old self, index, reader) or event == :assigned(index, reader)
    }
  }

  // A reader can always close a letter that's on their desk.
  claim if event is :closed(index, reader, verdict) and is_on_desk(old self, index, reader) {
    succeeds == (verdict is :personal or (old @letters)[index].campaign() is not none)
      and (fails or @letters[index].reading == :done(reader, verdict))
  }

  // A letter that's still open can be assigned, and that changes nothing else.
  claim if event is :assigned(index, reader)
      and index < old @letters.size
      and not (old @letters)[index].is_read() {
    succeeds
      and identical(@campaigns, old @campaigns)
      and @letters.size == old @letters.size
      and every other, was in old @letters {
        @letters[other].content == was.content
          and if other == index {
            @letters[other].reader() == reader and not @letters[other].is_read()
          } else {
            @letters[other] == was
          }
      }
  }

  // A reader can pass just the letters on their desk, to anyone else. The letter leaves that desk,
  // and is still open, with the same to read. A pass that's refused changes nothing.
  claim if event is :passed(index, pass) {
    succeeds == (is_on_desk(old self, index, pass.reader) and pass.colleague != pass.reader)
      and if succeeds {
        changes_only(old self, self, index, :unread, pass)
          and awaits_reader(@campaigns, @letters[index])
      } else {
        identical(self, old self)
      }
  }

  claim if event is :lapsed(index) and index < old @letters.size {
    succeeds and changes_only(old self, self, index, (old @letters)[index].reading, none)
  }

  // A pass lasts until it lapses, or the letter is passed again, is closed or leaves the colleague.
  claim every index, was in old @letters {
    @letters[index].pass == match event {
      :passed(letter, pass) if succeeds and letter == index => some(pass)
      :lapsed(letter) if letter == index => none
      else => if is_pass_over(was, @letters[index]) { none } else { was.pass }
    }
  }

  match take event {
    :received(envelope, text) => @receive(envelope, text)
    :discovered(core, template) => @campaigns.push(Campaign { core, template })
    :learned(campaign, lines) => @learn(campaign, lines)
    :filed(letter, filing) => @file(letter, filing)
    :assigned(letter, reader) => @assign(letter, reader)
    :closed(letter, reader, verdict) => @close(letter, reader, verdict)
    :approved(campaign, approval) => @approve(campaign, approval)
    :struck(campaign, line) => @strike(campaign, line)
    :unstruck(campaign, line) => @unstrike(campaign, line, closes_letters: true)
    :restored(campaign, line) => @unstrike(campaign, line, closes_letters: false)
    :replied(letter) => @record_reply(letter)
    :split(campaign, phrase, letters) => @split(campaign, phrase, letters)
    :merged(campaign, kept, targets) => @merge(campaign, kept, targets)
    :passed(letter, pass) => @pass_on(letter, pass)
    :lapsed(letter) => @drop_pass(letter)
    :overlapped(letter, overlap) => @add_overlap(letter, overlap)
    :searched(campaign) => @unsearched.swap_remove(campaign)
  }
}

// Returns the office after staff strike a line and undo that at once.
pub fn after_slip(office: Office, campaign: Size, line: Size) -> Office {
  claim succeeds
    == (is_live(office.campaigns, campaign) and line < office.campaigns[campaign].template.size)

  // Every closed letter is as it was.
  claim if succeeds {
    every index, was in office.letters {
      if was.is_read() { result.letters[index] == was }
    }
  }

  var after = copy office
  after.apply(:struck(campaign, line))
  after.apply(:searched(campaign))
  after.apply(:unstruck(campaign, line))
  after
}

fn Office.receive(edit self, take envelope: Envelope, take text: Text) {
  if not @fingerprints.add(envelope.fingerprint) { fail Refusal.duplicate }
  @letters.push(Letter { envelope, content: :whole(text) })
}

fn Office.learn(edit self, index: Size, take lines: List<Line>) {
  edit campaign = @campaigns.get(index) else fail Refusal.no_such_campaign
  campaign.template.append(lines)
}

fn Office.file(edit self, index: Size, take filing: Filing) {
  claim every at, was in old @letters {
    signs_off_no_more(old @campaigns, was, @campaigns, @letters[at])
  }

  letter = @letter(index)
  if letter.campaign() is some(other) and other != filing.campaign { fail Refusal.other_campaign }
  if letter.campaign() is not none and not @needs_reader(letter) { fail Refusal.settled }
  template = @campaign(filing.campaign).template
  if not filing.pieces.all(piece => piece.is_within(template.size)) { fail Refusal.no_such_line }
  if not filing.overlaps.all(overlap => is_in_range(overlap, filing, template)) {
    fail Refusal.no_such_line
  }

  if templates.rebuild(template, filing.pieces) != @text(letter) { fail Refusal.inexact }
  @letters[index].reopened = reopened_after(@campaigns[filing.campaign], letter, filing)
  @letters[index].content = :filed(filing)
}

fn is_in_range(overlap: Overlap, filing: Filing, template: [Line]) -> Bool {
  overlap.at < filing.pieces.size and overlap.line < template.size
}
