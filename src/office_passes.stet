// How a reader passes a letter to a colleague, and the terms for the claims about that.
part of office

// A reader's wish that a colleague read a letter. It lasts until the letter leaves that colleague.
pub data Pass { reader: Text, colleague: Text }

// Returns who passed the letter to the reader who has it now.
pub fn Letter.passed_by(self) -> Text? {
  claim result == if has_arrived(self) { @pass?.reader } else { none }

  if @pass is some(pass) and @reader() == pass.colleague { pass.reader } else { none }
}

// Only the worker knows the pool and how much a desk holds, so the letter waits for its next round.
fn Office.pass_on(edit self, index: Size, take pass: Pass) {
  letter = @letter(index)
  if letter.is_read() { fail Refusal.already_read }
  if letter.reader() != pass.reader or not @needs_reader(letter) { fail Refusal.not_on_desk }
  if pass.colleague == pass.reader { fail Refusal.same_reader }
  @letters[index].reading = :unread
  @letters[index].pass = pass
}

fn Office.drop_pass(edit self, index: Size) {
  edit letter = @letters.get(index) else fail Refusal.no_such_letter
  letter.pass = none
}

// The letter is with the colleague whom it was passed to.
pub spec fn has_arrived(letter: Letter) -> Bool {
  letter.pass is some(pass) and letter.reading is :assigned(holder) and holder == pass.colleague
}

spec fn is_pass_over(was: Letter, now: Letter) -> Bool {
  now.is_read() or (has_arrived(was) and now.reading != was.reading)
}

// The letter has that pass and place, and nothing else about any letter or campaign has changed.
spec fn changes_only(
  before: Office,
  after: Office,
  index: Int,
  reading: Reading,
  pass: Pass?,
) -> Bool {
  identical(after.campaigns, before.campaigns)
    and after.letters.size == before.letters.size
    and every other, was in before.letters {
      identical(
        after.letters[other],
        if other == index { Letter { ..was, reading, pass } } else { was },
      )
    }
}

// What `Office.apply` claims about passes, of the office before and after any event.

// A reader can pass just the letters on their desk, to anyone else. The letter leaves that desk,
// and is still open, with the same to read. A pass that's refused changes nothing.
spec fn reader_can_pass(before: Office, event: Event, after: Office, is_accepted: Bool) -> Bool {
  if event is :passed(index, pass) {
    is_accepted == (is_on_desk(before, index, pass.reader) and pass.colleague != pass.reader)
      and if is_accepted {
        changes_only(before, after, index, :unread, pass)
          and awaits_reader(after.campaigns, after.letters[index])
      } else {
        identical(after, before)
      }
  }
}

// A pass can always lapse, and that changes nothing else.
spec fn lapse_drops_only_pass(
  before: Office,
  event: Event,
  after: Office,
  is_accepted: Bool,
) -> Bool {
  if event is :lapsed(index) and index < before.letters.size {
    is_accepted and changes_only(before, after, index, before.letters[index].reading, none)
  }
}

// A pass lasts until it lapses, or the letter is passed again, is closed or leaves the colleague.
spec fn pass_lasts_until_over(
  before: Office,
  event: Event,
  after: Office,
  is_accepted: Bool,
) -> Bool {
  every index, was in before.letters {
    after.letters[index].pass == match event {
      :passed(letter, pass) if is_accepted and letter == index => some(pass)
      :lapsed(letter) if letter == index => none
      else => if is_pass_over(was, after.letters[index]) { none } else { was.pass }
    }
  }
}
