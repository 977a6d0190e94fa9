// Sends approved form replies to the outbox, at a steady pace.
//
// The mail system removes what it sends from the outbox, so the outbox can't say what has gone. A
// reply is saved as a draft, recorded in the journal, and only then moved there. After a crash, a
// draft that the journal knows is moved and any other is dropped, so each reply leaves exactly
// once.
import io
import json { Json }
import tasks
import ./books
import ./folders { Folders }
import ./office { Office }

data Reply is Json { to: Text, campaign: Int, letter: Int, body: Text }

// Sends the replies that are due now, oldest first.
pub fn send_due(folders: Folders, pace: Duration) {
  settle_drafts(folders)
  due = books.ask(
    folders,
    office => office.letters_where(letter => office.stage(letter) is :reply_due),
  )
  for index in due {
    reply = books.ask(folders, office => reply_to(office, index)) else continue

    // Waiting comes first, so that a restart can't beat the pace.
    if tasks.sleep(pace) is not :woke { fail NoAnswer {} }
    io.save("{folders.drafts()}/{file_name(index)}", json.encode(reply) + "\n")
    books.change(folders, office => {
      // Staff may have changed their minds during the wait.
      if reply_to(office, index) == reply { [:replied(index)] } else { [] }
    })

    settle_drafts(folders)
  }
}

// Returns the form reply that the letter is due, if any.
fn reply_to(office: Office, index: Size) -> Reply? {
  letter = office.letters[index]
  if office.stage(letter) is not :reply_due { return none }
  campaign = try letter.campaign()
  approval = try office.campaigns[campaign].approval
  Reply {
    to: letter.envelope.address,
    campaign: campaign + 1,
    letter: index + 1,
    body: approval.reply,
  }
}

fn settle_drafts(folders: Folders) {
  for name in io.list_names(folders.drafts()) {
    draft: Path = "{folders.drafts()}/{name}"
    if letter_of(name) is some(index)
        and books.ask(folders, office => office.was_replied_to(index)) {
      io.rename(draft, "{folders.outbox()}/{name}")
    } else {
      io.remove(draft)
    }
  }
}

fn file_name(index: Size) -> Text { "reply-{index + 1}.json" }

fn letter_of(name: Str) -> Size? {
  digits = try (try name.strip_prefix("reply-")).strip_suffix(".json")
  number = try Size.of(try digits.to_int())
  Size.of(number - 1)
}
