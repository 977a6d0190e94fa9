// Which letters are due a form reply, and how the office records approvals and replies.
part of office

pub table Stage  | title: Str {
  needs_reader   | "to read"
  needs_approval | "to approve"
  reply_due      | "to send"
  form_replied   | "replied"
  handled        | "handled"
}

pub fn Office.stage(self, letter: Letter) -> Stage {
  proved require is_sound(@campaigns, letter)
  claim never panics

  // A letter with an addition or a struck line is never closed, or due a form reply, until it has
  // been read. No other letter of a campaign is sent to a reader.
  claim (result is :needs_reader) == awaits_reader(@campaigns, letter)
  claim (result is :handled) == (letter.reading is :done(_, :personal))

  // Just the letters that are owed a reply are due one, and none counts as replied to before its
  // sender is.
  claim (result is :reply_due) == is_owed_reply(self, letter)
  claim if result is :form_replied {
    letter.campaign() is some(campaign) and @replies.has((campaign, letter.envelope.sender))
  }

  if @needs_reader(letter) { return :needs_reader }
  if letter.reading is :done(_, :personal) { return :handled }
  :filed(filing) = letter.content else panic("only a campaign's letter is closed as a form letter")
  if @replies.has((filing.campaign, letter.envelope.sender)) { return :form_replied }

  campaign = @campaigns[filing.campaign]
  approval = campaign.approval else return :needs_approval
  has_new_line = campaign.has_line_where(filing, line => line >= approval.lines)
  if has_new_line { :needs_approval } else { :reply_due }
}

// Returns the letters that are due a form reply, oldest first.
pub fn Office.due_replies(self) -> List<Size> {
  claim result == range_list(0, @letters.size).filter(index => is_owed_reply(self, @letters[index]))

  @letters_where(letter => @stage(letter) is :reply_due)
}

// Whether a form reply has been recorded for this very letter.
pub fn Office.was_replied_to(self, index: Size) -> Bool {
  claim result == @answered.has(index)

  @answered.has(index)
}

fn Office.approve(edit self, index: Size, take approval: Approval) {
  if approval.lines > @campaign(index).template.size { fail Refusal.no_such_line }
  if approval.reply.is_blank() { fail Refusal.blank_reply }
  @campaigns[index].approval = approval
}

fn Office.record_reply(edit self, index: Size) {
  claim if succeeds { old @stage(@letters[index]) is :reply_due }

  // One sender gets one form reply per campaign: it's their first, and it's remembered.
  claim if succeeds {
    @letters[index].campaign() is some(campaign)
      and not (old @replies).has((campaign, @letters[index].envelope.sender))
      and @replies.has((campaign, @letters[index].envelope.sender))
  }

  letter = @letter(index)
  campaign = letter.campaign() else fail Refusal.no_form_reply
  if @stage(letter) is not :reply_due { fail Refusal.not_due }
  @replies[(campaign, letter.envelope.sender)] = index
  @answered.add(index)
}

// The letter is a plain copy, or its reader said that the form reply will do. Its sender hasn't had
// this campaign's reply, and staff have approved one for every line that the letter uses.
pub spec fn is_owed_reply(office: Office, letter: Letter) -> Bool {
  :filed(filing) = letter.content else return false
  campaign = office.campaigns.get(filing.campaign) else return false
  approval = campaign.approval else return false
  will_do = match letter.reading {
    :done(_, verdict) => verdict is :form
    :unread | :assigned(_) => not has_any_to_read(campaign, filing)
  }

  will_do
    and not office.replies.has((filing.campaign, letter.envelope.sender))
    and (every piece in filing.pieces { piece.is_within(approval.lines) })
    and every overlap in filing.overlaps {
      if campaign.struck.has(overlap.line) { overlap.line < approval.lines }
    }
}

// What `Office.apply` claims about replies, of the office before and after any event.

// A reply that staff approve is the one that stands, unless it's blank or covers too many lines.
spec fn approval_is_recorded(
  before: Office,
  event: Event,
  after: Office,
  is_accepted: Bool,
) -> Bool {
  if event is :approved(index, approval) and is_live(before.campaigns, index) {
    is_accepted
        == (approval.lines <= before.campaigns[index].template.size
          and not approval.reply.is_blank())
      and (not is_accepted or after.campaigns[index].approval == approval)
  }
}

// Nothing else changes it.
spec fn only_staff_approve(before: Office, event: Event, after: Office) -> Bool {
  every index, campaign in after.campaigns {
    if campaign.approval is some(approval) and event != :approved(index, approval) {
      index < before.campaigns.size and before.campaigns[index].approval == approval
    }
  }
}

// A reply that's owed can always be recorded.
spec fn owed_reply_is_recorded(
  before: Office,
  event: Event,
  after: Office,
  is_accepted: Bool,
) -> Bool {
  if event is :replied(index)
      and index < before.letters.size
      and is_owed_reply(before, before.letters[index]) {
    is_accepted and after.answered.has(index)
  }
}

// A letter counts as answered only if its own reply was recorded.
spec fn only_a_reply_answers(before: Office, event: Event, after: Office) -> Bool {
  every index in after.answered { before.answered.has(index) or event == :replied(index) }
}

// No letter is answered twice, and no campaign sends a sender a second form reply.
spec fn no_reply_is_repeated(
  before: Office,
  event: Event,
  after: Office,
  is_accepted: Bool,
) -> Bool {
  if event is :replied(index) and is_accepted {
    not before.answered.has(index)
      and after.letters[index].campaign() is some(campaign)
      and not before.replies.has((campaign, after.letters[index].envelope.sender))
  }
}

// After a merge, the kept campaign owes no reply to anyone whom the merged one didn't.
spec fn merge_keeps_replies(
  before: Office,
  event: Event,
  after: Office,
  is_accepted: Bool,
) -> Bool {
  if event is :merged(from, kept, _) and is_accepted {
    every key, _ in before.replies {
      if key.0 == from { after.replies.has((kept, key.1)) }
    }
  }
}
