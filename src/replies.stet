// Sends approved form replies to the outbox, at a steady pace.
//
// The mail system removes what it sends from the outbox, so the outbox can't say what has gone. A
// reply is saved as a hidden draft, recorded in the journal, and only then given its name. After a
// crash, a draft that the journal knows is named and any other is dropped, so each leaves once.
import error
import io
import json { Json }
import tasks
import ./books
import ./folders { Folders }
import ./office { Number, Office }

data Reply is Json { to: Text, campaign: Number, letter: Number, body: Text }

// Sends the replies that are due now, oldest first.
pub fn send_due(folders: Folders, pace: Duration) {
  settle_draft(folders)
  due = books.ask(
    folders,
    office => office.letters_where(letter => office.stage(letter) is :reply_due),
  )
  for index in due {
    reply = books.ask(folders, office => reply_to(office, index)) else continue

    // Waiting comes first, so that a restart can't beat the pace.
    if tasks.sleep(pace) is not :woke { fail NoAnswer {} }
    io.save(folders.draft(), json.encode(reply) + "\n")
    books.change(folders, office => {
      // Staff may have changed their minds during the wait.
      if reply_to(office, index) == reply { [:replied(index)] } else { [] }
    })

    settle_draft(folders)
  }
}

// Returns the form reply that the letter is due, if any.
fn reply_to(office: Office, index: Size) -> Reply? {
  letter = office.letters[index]
  if office.stage(letter) is not :reply_due { return none }
  campaign = try letter.campaign()
  approval = try office.campaigns[campaign].approval
  Reply {
    to: letter.envelope.address,
    campaign: campaign + 1,
    letter: index + 1,
    body: approval.reply,
  }
}

fn settle_draft(folders: Folders) {
  draft = io.read_text(folders.draft()) catch io.Error { reason: :missing, .. } { return }
  reply = json.try_decode<Reply>(draft) else fail error.other("outbox/.draft is damaged")
  if books.ask(folders, office => office.was_replied_to(reply.letter - 1)) {
    io.rename(folders.draft(), "{folders.outbox()}/reply-{reply.letter}.json")
  } else {
    io.remove(folders.draft())
  }
}
