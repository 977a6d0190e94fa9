import system { FakeDisk }
import ./mail { Envelope }

with Fs, Disk, FileInfo, FileControl = FakeDisk.new()

fn letter(text: Str) -> Event {
  :received(Envelope { address: "a@x.org", sender: "a@x.org", fingerprint: text }, text)
}

fn Journal.add(edit self, texts: [Str]) {
  @change(Folders { top: "." }, _ => texts.map(text => letter(text)))
}

fn texts_in(office: Office) -> Text { office.letters.map(each => office.text(each)).join(" ") }

test "writers see each other's changes" {
  var first = Journal(), second = Journal()
  first.add(["a"])
  second.add(["b"])
  first.add(["c"])
  expect texts_in(first.office) == "a b c" and texts_in(load("journal")) == "a b c"
}

test "a change that's torn anywhere is dropped whole" {
  var first = Journal(), second = Journal()
  first.add(["a"])
  start = first.end
  first.add(["b", "c"])
  io.save("journal", io.read("journal")[..each(start..first.end)])
  second.add(["d"])
  expect texts_in(load("journal")) == "a d"
}

test "a change that's refused partway leaves nothing behind" {
  var journal = Journal()
  expect journal.add(["a", "a"]) fails office.Refusal(:duplicate)
  journal.add(["b"])
  expect texts_in(journal.office) == "b"
}

test "damage before the end is reported, and nothing is cut off" {
  var journal = Journal()
  for text in ["one", "two"] { journal.add([text]) }
  damaged = io.read_text("journal").replace("one", "owe")
  io.save("journal", damaged)
  expect journal.add(["three"]) fails Damaged { at: 0 }
  expect io.read_text("journal") == damaged
}

test "damage to the last change is reported by a writer who saw it whole" {
  var journal = Journal()
  journal.add(["one"])
  damaged = io.read_text("journal").replace("one", "owe")
  io.save("journal", damaged)
  expect journal.add(["two"]) fails Damaged { at: 0 }
  expect io.read_text("journal") == damaged
}

test "a longer journal that lacks a writer's letters is refused by that writer" {
  var first = Journal(), second = Journal()
  first.add(["a", "b"])
  io.remove("journal")
  second.add(["c".repeat(200)])
  expect first.add(["d"]) fails Damaged { .. }
}

test "a journal whose lines are all damaged is refused, and not taken for a torn change" {
  var first = Journal(), second = Journal()
  for text in ["one", "two"] { first.add([text]) }
  damaged = io.read_text("journal").replace("\n", "\r\n")
  io.save("journal", damaged)
  expect second.add(["three"]) fails Damaged { at: 0 }
  expect load("journal") fails Damaged { at: 0 }
  expect io.read_text("journal") == damaged
}

test "a damaged byte anywhere before the last change is refused" {
  var first = Journal(), second = Journal()
  first.add(["a"])
  middle = first.end
  first.add(["b"])
  last = first.end
  first.add(["c"])

  var damaged = io.read("journal")
  at = each(0..last)
  damaged[at] = each(0, damaged[at] ^ 1)
  io.save("journal", damaged)
  expect second.add(["d"]) fails Damaged(damage)
    and damage.at == if at < middle { 0 } else { middle }
  expect io.read("journal") == damaged
}

test "a last change with a hole is dropped, even if its letters look like changes" {
  var first = Journal(), second = Journal()
  first.add(["a"])
  start = first.end
  first.add([io.read_text("journal"), "0000abcd [\{"])

  var torn = io.read("journal")
  torn[each(start..first.end)] = 0
  io.save("journal", torn)
  second.add(["d"])
  expect texts_in(load("journal")) == "a d"
}

test "a change with a good checksum is still refused if it makes no sense" {
  record = each("[\{\"exploded\":[0]}]", json.encode([Event.replied(0)]))
  io.save("journal", "{checksum(record)} {record}\n")
  expect load("journal") fails Damaged { at: 0 }
}

test "letters aren't wiped out because the journal lost its last newline" {
  var first = Journal(), second = Journal()
  first.add(["My well is dry."])
  io.save("journal", io.read("journal").trim_end())
  second.add(["b"])
  expect Fs.files.any((_, bytes) => bytes.contains("My well is dry."))
}

test "whatever the journal ends with, a start destroys none of it" (ending: List<u8>) {
  var first = Journal(), second = Journal()
  first.add(["a"])
  whole = io.read("journal")
  io.save("journal", concat([whole, ending]))
  second.change(Folders { top: "." }, _ => []) catch Damaged(_) {}

  others =
    Fs.files.filter_map((path, bytes) => if path.ends_with("journal") { none } else { bytes })
  expect io.read("journal") + others.join("") == concat([whole, ending])
}

test "a change whose sync failed, and that couldn't be cut off, isn't taken for saved" {
  var first = Journal(), second = Journal()
  first.add(["a"])
  Disk.failing_syncs = 1
  Disk.truncate_and_reopen.answer_next(:failed(:other))
  expect first.add(["b"]) fails io.Error { .. }
  Disk.lose_added_bytes()

  second.add(["c"])
  Disk.restart(0)
  expect texts_in(load("journal")) == "a b c"
}

test "whichever two disk calls fail, what the next writer goes on from survives a power cut" {
  var first = Journal(), second = Journal()
  first.add(["a"])
  Disk.failing_changes = [each(0..8), each(0..4)]
  first.add(["b"]) catch io.Error(_) {}
  Disk.failing_changes = []
  Disk.lose_added_bytes()

  second.add(each([], ["c"]))
  Disk.restart(0)
  expect texts_in(load("journal")) == texts_in(second.office)
}
