// Sends approved form replies to the outbox, at a steady pace.
//
// The mail system removes what it sends from the outbox, so the outbox can't say what has gone. A
// reply is saved as a hidden draft, recorded in the journal, and only then given its name. After a
// crash, a draft that the journal knows is named and any other is dropped, so each leaves once.
import error
import io
import json { Json }
import ./books
import ./folders { Folders }
import ./office { Number, Office, is_owed_reply }

data Reply is Json { to: Text, campaign: Number, letter: Number, body: Text }

// Sends the replies that are due now, oldest first.
pub fn send_due(folders: Folders, pace: Duration) {
  claim before send(_, _, wait) { wait == pace }
  claim never uses files except [send, settle_draft, books.ask]

  settle_draft(folders)
  for index in books.ask(folders, office => office.due_replies()) { send(folders, index, pace) }
}

fn send(folders: Folders, index: Size, pace: Duration) {
  // A reply is drafted only after a whole wait, and a wait lets out only one.
  claim before save_draft(_, _) { Timer.sleep(pace) returned :woke }
  claim before settle_draft(_) { save_draft returned _ and books.change returned _ }
  claim save_draft.calls.size <= 1 and settle_draft.calls.size <= 1
  claim never uses files except [save_draft, settle_draft, books.ask, books.change]

  reply = books.ask(folders, office => reply_to(office, index)) else return

  // Waiting comes first, so that a restart can't beat the pace.
  if Timer.sleep(pace) is not :woke { fail NoAnswer {} }
  save_draft(folders, reply)
  books.change(folders, office => {
    // Staff may have changed their minds during the wait.
    if reply_to(office, index) == reply { [:replied(index)] } else { [] }
  })

  settle_draft(folders)
}

fn save_draft(folders: Folders, reply: Reply) {
  claim io.save.calls.size <= 1 and (fails or io.save returned _)

  io.save(folders.draft(), json.encode(reply) + "\n")
}

// Returns the form reply that the letter is due, if any.
fn reply_to(office: Office, index: Size) -> Reply? {
  // Whoever is owed a reply has one: to their own address, in the words approved for their
  // campaign.
  claim (result is not none) == is_owed_reply(office, office.letters[index])
  claim if result is some(reply) {
    reply.letter == index + 1
      and reply.to == office.letters[index].envelope.address
      and office.letters[index].campaign() == reply.campaign - 1
      and office.campaigns[reply.campaign - 1].approval?.reply == reply.body
  }

  letter = office.letters[index]
  if office.stage(letter) is not :reply_due { return none }
  campaign = try letter.campaign()
  approval = try office.campaigns[campaign].approval
  Reply {
    to: letter.envelope.address,
    campaign: campaign + 1,
    letter: index + 1,
    body: approval.reply,
  }
}

fn settle_draft(folders: Folders) {
  // A draft is let out only if the journal has it, and dropped only if it hasn't.
  claim before io.rename(_, _, _) { is_recorded returned true }
  claim before io.remove(_, _) { is_recorded returned false }

  draft = io.read_text(folders.draft()) catch io.Error { reason: :missing, .. } { return }
  reply = json.try_decode<Reply>(draft) else fail error.other("outbox/.draft is damaged")
  if is_recorded(folders, reply) {
    io.rename(folders.draft(), "{folders.outbox()}/reply-{reply.letter}.json")
  } else {
    io.remove(folders.draft())
  }
}

fn is_recorded(folders: Folders, reply: Reply) -> Bool {
  // The answer is the office's, about this very letter.
  claim if succeeds {
    last Office.was_replied_to(_, index) returned answer
      and index == reply.letter - 1
      and answer == result
  }

  books.ask(folders, office => office.was_replied_to(reply.letter - 1))
}
