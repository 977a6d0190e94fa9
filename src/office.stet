// All that the office knows, and the rules for changing it. Letters and campaigns are known here by
// their indexes, which are one less than the numbers that staff see.
import json { Json }
import ./discovery { Core }
import ./mail { Envelope }
import ./templates { Line, Piece }

// A letter's place in a campaign. `known_lines` is how long the template was at the time.
pub data Filing { campaign: Size, known_lines: Size, pieces: List<Piece> }

pub type Content = whole(Text) | filed(Filing)

pub data Letter { envelope: Envelope, content: Content }

pub fn Letter.campaign(self) -> Size? {
  if @content is :filed(filing) { filing.campaign } else { none }
}

// A template only ever grows at its end, so the differences of earlier letters stay true.
pub data Campaign { core: Core, template: List<Line> }

// Every change to the office is one of these, and the journal keeps them all.
pub type Event =
  | received(Envelope, Text)
  | discovered(Core, List<Line>)
  | learned(campaign: Size, lines: List<Line>)
  | filed(letter: Size, filing: Filing)

pub Event is Json

pub table Refusal  | message: LogLine {
  no_such_letter   | "there's no letter with that number"
  no_such_campaign | "there's no campaign with that number"
  duplicate        | "that letter has already been received"
  inexact          | "those differences don't rebuild the letter"
  other_campaign   | "that letter belongs to another campaign"
}

pub Refusal is Shown {
  fn text(self) -> LogLine { @message }
}

pub type Office {
  pub readonly letters: List<Letter> = [],
  pub readonly campaigns: List<Campaign> = [],
  pub readonly fingerprints: Set<Text> = Set(),
}

pub fn Office.new() -> Office { Office {} }

pub fn Office.letter(self, index: Size) -> read Letter {
  @letters.get(index) else fail Refusal.no_such_letter
}

pub fn Office.campaign(self, index: Size) -> read Campaign {
  @campaigns.get(index) else fail Refusal.no_such_campaign
}

// Returns the letter as it was sent.
pub fn Office.text(self, letter: Letter) -> Text {
  match letter.content {
    :whole(text) => text
    :filed(filing) => templates.rebuild(@campaigns[filing.campaign].template, filing.pieces)
  }
}

pub fn Office.senders(self, campaign: Size) -> Set<Text> {
  // Everyone who wrote for the campaign counts, and nobody else. A Set holds each of them once.
  claim every letter in @letters {
    if letter.campaign() == campaign { result.has(letter.envelope.sender) }
  }

  claim every sender in result {
    any letter in @letters {
      letter.campaign() == campaign and letter.envelope.sender == sender
    }
  }

  var senders = Set<Text>()
  for letter in @letters {
    if letter.campaign() == campaign { senders.add(letter.envelope.sender) }
  }

  senders
}

pub fn Office.apply(edit self, take event: Event) {
  match take event {
    :received(envelope, text) => @receive(envelope, text)
    :discovered(core, template) => @campaigns.push(Campaign { core, template })
    :learned(campaign, lines) => @learn(campaign, lines)
    :filed(letter, filing) => @file(letter, filing)
  }
}

fn Office.receive(edit self, take envelope: Envelope, take text: Text) {
  if not @fingerprints.add(envelope.fingerprint) { fail Refusal.duplicate }
  @letters.push(Letter { envelope, content: :whole(text) })
}

fn Office.learn(edit self, index: Size, take lines: List<Line>) {
  edit campaign = @campaigns.get(index) else fail Refusal.no_such_campaign
  campaign.template.append(lines)
}

fn Office.file(edit self, index: Size, take filing: Filing) {
  letter = @letter(index)
  if letter.campaign() is some(other) and other != filing.campaign { fail Refusal.other_campaign }
  rebuilt = templates.rebuild(@campaign(filing.campaign).template, filing.pieces)
  if rebuilt != @text(letter) { fail Refusal.inexact }
  @letters[index].content = :filed(filing)
}
