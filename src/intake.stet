// Takes letters from the inbox into the journal.
import io
import system
import ./books
import ./folders { Folders }
import ./mail { Envelope }
import ./office { Event, Office }
import ./sorting { Sorter }
import ./templates { Separator }

// The other tasks get a turn after this many letters.
const batch_size = 200

pub fn empty_inbox(folders: Folders) {
  if io.exists(folders.opened()) { take_in(folders, "opened.jsonl") }
  for name in io.list_names(folders.inbox()) {
    if name.starts_with(".") or not name.ends_with(".jsonl") { continue }
    path: Path = "{folders.inbox()}/{name}"
    if io.stat_no_follow(path)?.kind != :file or io.is_open_for_writing(path) == true { continue }

    // Once the file is out of the inbox, a new one of the same name can't be removed in its place.
    io.rename(path, folders.opened()) catch io.Error { reason: :missing, .. } { continue }
    take_in(folders, name)
  }
}

fn take_in(folders: Folders, name: Str) {
  // A file is removed only after all that's in it has been saved.
  claim before io.remove(_, _) { save_contents returned _ }

  file = io.open(folders.opened()) catch io.Error { reason: :denied, .. } {
    kept = "unreadable-{Clock.now().micros()}.jsonl"
    io.rename_new(folders.opened(), "{folders.rejected()}/{kept}")
    return Log.line("{name} can't be read, and is now rejected/{kept}")
  }

  save_contents(folders, name, file)
  io.remove(folders.opened())
}

// It's safe to do this again after a crash, since a letter is only received once.
fn save_contents(folders: Folders, name: Str, file: io.File) {
  // No failure to read or save is passed over.
  claim if succeeds {
    io.File.each_line returned _
      and books.change returned _
      and books.change never failed
      and keep_rejected never failed
  }

  // A line that isn't a letter is kept too.
  claim if succeeds { mail.parse never failed or keep_rejected returned _ }

  var batch = List<(Envelope, Text)>(), rejected = List<u8>(), line_number = 0
  var has_letters = false
  file.each_line(line => {
    line_number += 1
    if line.trim().is_empty() { return }
    letter = mail.parse(line) catch e {
      rejected.extend(concat([line, "\n"]))
      return Log.line("{name}, line {line_number}: {system.unquoted_line(e.reason)}")
    }

    has_letters = true
    batch.push(letter)
    if batch.size == batch_size {
      books.change(folders, office => receipts(office, batch))
      batch.clear()
    }
  })

  books.change(folders, office => receipts(office, batch))
  if not rejected.is_empty() {
    // It may be compressed, or in UTF-16, and then what look like its lines don't add up to it.
    if not has_letters { rejected = file.read_all() }
    keep_rejected(folders, name, rejected)
  }
}

fn keep_rejected(folders: Folders, name: Str, rejected: [u8]) {
  claim if succeeds { io.save(data: rejected) returned _ }

  kept = "{mail.fingerprint(rejected)}.jsonl"
  io.save("{folders.rejected()}/{kept}", rejected)
  Log.line("{name}: the lines that aren't letters are in rejected/{kept}")
}

fn receipts(office: Office, batch: [(Envelope, Text)]) -> List<Event> {
  // A letter is left out only if the office has its fingerprint, or it's twice in the batch.
  claim every at, letter in batch {
    office.fingerprints.has(letter.0.fingerprint)
      or batch[..at].any(earlier => earlier.0.fingerprint == letter.0.fingerprint)
      or result.has(:received(letter.0, letter.1))
  }

  // A letter is filed with just the differences that its campaign's separator finds in it.
  claim every at, event in result {
    if event is :filed(_, filing) {
      at > 0
        and result[at - 1] is :received(_, text)
        and filing.campaign < office.campaigns.size
        and filing.pieces == Separator(office.campaigns[filing.campaign].template).separate(text)
        and filing.overlaps == Separator(office.campaigns[filing.campaign].template)
          .overlaps(filing.pieces, office.campaigns[filing.campaign].struck)
    }
  }

  sorter = Sorter(office)
  var events = List<Event>(), fresh = Set<Text>()
  for done, (envelope, text) in batch {
    invariant every fingerprint in fresh {
      batch[..done].any(earlier => earlier.0.fingerprint == fingerprint)
    }

    if office.fingerprints.has(envelope.fingerprint) or not fresh.add(envelope.fingerprint) {
      continue
    }

    events.push(:received(envelope, text))
    index = office.letters.size + fresh.size - 1
    if sorter.filing(office, text) is some(filing) { events.push(:filed(index, filing)) }
  }

  events
}
