// Which letters are due a form reply, and how the office records approvals and replies.
part of office

pub table Stage  | title: Str {
  needs_reader   | "to read"
  needs_approval | "to approve"
  reply_due      | "to send"
  form_replied   | "replied"
  handled        | "handled"
}

pub fn Office.stage(self, letter: Letter) -> Stage {
  proved require is_sound(@campaigns, letter)
  claim never panics

  // A letter with added sentences is never closed, or due a form reply, until it has been read.
  claim if letter.reading is not :done(_, _) and result is not :needs_reader {
    letter.content is :filed(filing) and every piece in filing.pieces { piece is not :added(_) }
  }

  // Nor is one with a struck line, and no other letter is sent to a reader.
  claim (result is :needs_reader) == awaits_reader(@campaigns, letter)
  claim (result is :handled) == (letter.reading is :done(_, :personal))

  // A reply is due only if staff approved it for every line that the letter uses.
  claim if result is :reply_due {
    letter.content is :filed(filing)
      and @campaigns[filing.campaign].approval is some(approval)
      and every piece in filing.pieces {
        if piece.line() is some(line) { line < approval.lines }
      }
  }

  // Every letter that's owed a reply is due one, and none counts as replied to before its sender
  // is.
  claim (result is :reply_due) == is_owed_reply(self, letter)
  claim if result is :form_replied {
    letter.campaign() is some(campaign) and @replies.has((campaign, letter.envelope.sender))
  }

  if @needs_reader(letter) { return :needs_reader }
  if letter.reading is :done(_, :personal) { return :handled }
  :filed(filing) = letter.content else panic("only a campaign's letter is closed as a form letter")
  if @replies.has((filing.campaign, letter.envelope.sender)) { return :form_replied }

  campaign = @campaigns[filing.campaign]
  approval = campaign.approval else return :needs_approval
  has_new_line = campaign.has_line_where(filing, line => line >= approval.lines)
  if has_new_line { :needs_approval } else { :reply_due }
}

// Returns the letters that are due a form reply, oldest first.
pub fn Office.due_replies(self) -> List<Size> {
  claim result == range_list(0, @letters.size).filter(index => is_owed_reply(self, @letters[index]))

  @letters_where(letter => @stage(letter) is :reply_due)
}

// Whether a form reply has been recorded for this very letter.
pub fn Office.was_replied_to(self, index: Size) -> Bool {
  claim result == @answered.has(index)

  @answered.has(index)
}

fn Office.approve(edit self, index: Size, take approval: Approval) {
  if approval.lines > @campaign(index).template.size { fail Refusal.no_such_line }
  if approval.reply.is_blank() { fail Refusal.blank_reply }
  @campaigns[index].approval = approval
}

fn Office.record_reply(edit self, index: Size) {
  claim if succeeds { old @stage(@letters[index]) is :reply_due }

  // One sender gets one form reply per campaign: it's their first, and it's remembered.
  claim if succeeds {
    @letters[index].campaign() is some(campaign)
      and not (old @replies).has((campaign, @letters[index].envelope.sender))
      and @replies.has((campaign, @letters[index].envelope.sender))
  }

  letter = @letter(index)
  campaign = letter.campaign() else fail Refusal.no_form_reply
  if @stage(letter) is not :reply_due { fail Refusal.not_due }
  @replies[(campaign, letter.envelope.sender)] = index
  @answered.add(index)
}

// The letter is a plain copy, or its reader said that the form reply will do. Its sender hasn't had
// this campaign's reply, and staff have approved one for every line that the letter uses.
pub spec fn is_owed_reply(office: Office, letter: Letter) -> Bool {
  :filed(filing) = letter.content else return false
  campaign = office.campaigns.get(filing.campaign) else return false
  approval = campaign.approval else return false
  will_do = match letter.reading {
    :done(_, verdict) => verdict is :form
    :unread | :assigned(_) => not has_any_to_read(campaign, filing)
  }

  will_do
    and not office.replies.has((filing.campaign, letter.envelope.sender))
    and (every piece in filing.pieces { piece.is_within(approval.lines) })
    and every overlap in filing.overlaps {
      if campaign.struck.has(overlap.line) { overlap.line < approval.lines }
    }
}
