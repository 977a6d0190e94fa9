// What readers have to read, and how a letter comes to a desk and is closed. desks.stet decides who
// gets which.
part of office

// What a reader decides: that the form reply will do, or that staff have dealt with it themselves.
pub type Verdict = form | personal

pub type Reading = unread | assigned(reader: Text) | done(reader: Text, verdict: Verdict)

pub fn Letter.reader(self) -> Text? {
  if @reading is :assigned(reader) { reader } else { none }
}

pub fn Letter.is_read(self) -> Bool { @reading is :done(_, _) }

// Puts the letter on a desk, or in the queue.
fn Letter.hand_to(edit self, take reader: Text?) {
  if @passed_by() is not none and reader != @reader() { @pass = none }
  @reading = if reader is some(name) { :assigned(name) } else { :unread }
}

// Whether the letter has an addition or a struck line. Outside a campaign, all of it is to be read.
pub fn Office.has_anything_to_read(self, letter: Letter) -> Bool {
  :filed(filing) = letter.content else return true
  @campaigns[filing.campaign].has_anything_to_read(filing)
}

pub fn Office.needs_reader(self, letter: Letter) -> Bool {
  claim if is_sound(@campaigns, letter) { result == awaits_reader(@campaigns, letter) }

  not letter.is_read() and @has_anything_to_read(letter)
}

// Returns the letters that are still to be read, oldest first.
pub fn Office.unread(self) -> List<Size> {
  claim result
    == range_list(0, @letters.size).filter(index => awaits_reader(@campaigns, @letters[index]))

  @letters_where(letter => @needs_reader(letter))
}

// Returns the letters that a reader sees. One that has turned out to be a plain copy is left out.
pub fn Office.desk(self, reader: Str) -> List<Size> {
  claim result == desk_of(self, reader)

  @letters_where(letter => letter.reader() == reader and @needs_reader(letter))
}

// Returns what the letter's reader has to read, in the letter's order.
pub fn Office.sentences_to_read(self, letter: Letter) -> List<Text> {
  proved require is_sound(@campaigns, letter)

  // A reader is given every sentence that could be the writer's own and every struck line, or all
  // of a letter that's in no campaign.
  claim match letter.content {
    :whole(text) => result == [text]
    :filed(filing) => {
      campaign = @campaigns[filing.campaign]
      doubtful = Separator(campaign.template).doubtful_lines(filing.pieces)
      result
        == range_list(0, filing.pieces.size)
          .filter(
            at => is_to_read_at(campaign, filing, at) or filing.pieces[at].may_be_own(doubtful)
          )
          .map(at => templates.text_of_piece(campaign.template, filing.pieces[at]))
    }
  }

  :filed(filing) = letter.content else return [@text(letter)]
  campaign = @campaigns[filing.campaign]
  struck = Set.of(campaign.struck_sentences(filing).map(sentence => sentence.at))

  // This spares the prover a long search.
  prove every at, piece in filing.pieces {
    (struck.has(at) or piece is :added(_)) == is_to_read_at(campaign, filing, at)
  }

  doubtful = Separator(campaign.template).doubtful_lines(filing.pieces)
  var sentences = List<Text>()
  for at, piece in filing.pieces {
    invariant sentences
      == range_list(0, at)
        .filter(
          earlier => is_to_read_at(campaign, filing, earlier)
            or filing.pieces[earlier].may_be_own(doubtful)
        )
        .map(earlier => templates.text_of_piece(campaign.template, filing.pieces[earlier]))

    if struck.has(at) or piece.may_be_own(doubtful) {
      sentences.push(piece.text(campaign.template))
    }
  }

  sentences
}

fn Office.assign(edit self, index: Size, take reader: Text?) {
  if @letter(index).is_read() { fail Refusal.already_read }
  @letters[index].hand_to(reader)
}

fn Office.close(edit self, index: Size, take reader: Text, verdict: Verdict) {
  letter = @letter(index)
  if letter.is_read() { fail Refusal.already_read }
  if letter.reader() != reader { fail Refusal.not_on_desk }
  if verdict is :form and letter.campaign() is none { fail Refusal.no_form_reply }
  @letters[index].reading = :done(reader, verdict)
  @letters[index].reopened = none
  @letters[index].pass = none
}

// The letter has something to read, and no reader has closed it.
pub spec fn awaits_reader(campaigns: [Campaign], letter: Letter) -> Bool {
  if letter.reading is :done(_, _) { return false }
  :filed(filing) = letter.content else return true
  filing.campaign < campaigns.size and has_any_to_read(campaigns[filing.campaign], filing)
}

pub spec fn is_on_desk(office: Office, index: Int, reader: [u8]) -> Bool {
  letter = office.letters.get(index) else return false
  letter.reading is :assigned(holder)
    and holder == reader
    and awaits_reader(office.campaigns, letter)
}

// Each letter that's on a desk was on it already.
spec fn fills_no_desk(before: Office, after: Office) -> Bool {
  every index, letter in after.letters {
    if letter.reading is :assigned(reader) and is_on_desk(after, index, reader) {
      is_on_desk(before, index, reader)
    }
  }
}

// What `Office.desk` returns.
pub spec fn desk_of(office: Office, reader: [u8]) -> List<Int> {
  range_list(0, office.letters.size).filter(index => is_on_desk(office, index, reader))
}

// A letter is never on two desks.
pub proof fn desks_are_apart(office: Office, reader: Str, other: Str, index: Size) {
  claim if office.desk(reader).has(index) and office.desk(other).has(index) { reader == other }
}

// What `Office.apply` claims about desks, of the office before and after any event.

// A letter is closed only by the reader who holds it, or by the undo that brings a closing back.
spec fn only_its_reader_closes(before: Office, event: Event, after: Office) -> Bool {
  every index, letter in after.letters {
    if letter.reading is :done(reader, verdict) {
      index < before.letters.size
        and (before.letters[index].reading == letter.reading
          or (event == :closed(index, reader, verdict)
            and before.letters[index].reading == :assigned(reader))
          or is_last_undo(event, before.letters[index]))
    }
  }
}

// Nothing but an assignment puts a letter on a desk, so no other change overfills one.
spec fn only_assignment_fills_desk(before: Office, event: Event, after: Office) -> Bool {
  every index, letter in after.letters {
    if letter.reading is :assigned(reader) and is_on_desk(after, index, reader) {
      is_on_desk(before, index, reader) or event == :assigned(index, reader)
    }
  }
}

// A reader can always close a letter that's on their desk.
spec fn reader_can_close(before: Office, event: Event, after: Office, is_accepted: Bool) -> Bool {
  if event is :closed(index, reader, verdict) and is_on_desk(before, index, reader) {
    is_accepted == (verdict is :personal or before.letters[index].campaign() is not none)
      and (not is_accepted or after.letters[index].reading == :done(reader, verdict))
  }
}

// A letter that's still open can be assigned, and that changes nothing else.
spec fn open_letter_can_be_assigned(
  before: Office,
  event: Event,
  after: Office,
  is_accepted: Bool,
) -> Bool {
  if event is :assigned(index, reader)
      and index < before.letters.size
      and not before.letters[index].is_read() {
    is_accepted
      and identical(after.campaigns, before.campaigns)
      and after.letters.size == before.letters.size
      and every other, was in before.letters {
        after.letters[other].content == was.content
          and if other == index {
            after.letters[other].reader() == reader and not after.letters[other].is_read()
          } else {
            after.letters[other] == was
          }
      }
  }
}
