import system { FakeDisk }
import ./mail { Envelope }

with Fs, Disk, FileInfo, FileControl = FakeDisk.new()

fn letter(text: Str) -> Event {
  :received(Envelope { address: "a@x.org", sender: "a@x.org", fingerprint: text }, text)
}

fn Journal.add(edit self, texts: [Str]) { @change("journal", _ => texts.map(text => letter(text))) }

fn texts_in(office: Office) -> Text { office.letters.map(each => office.text(each)).join(" ") }

test "writers see each other's changes" {
  var first = Journal(), second = Journal()
  first.add(["a"])
  second.add(["b"])
  first.add(["c"])
  expect texts_in(first.office) == "a b c" and texts_in(load("journal")) == "a b c"
}

test "a change that's torn anywhere is dropped whole" {
  var first = Journal(), second = Journal()
  first.add(["a"])
  start = first.end
  first.add(["b", "c"])
  io.save("journal", io.read("journal")[..each(start..first.end)])
  second.add(["d"])
  expect texts_in(load("journal")) == "a d"
}

test "a change that's refused partway leaves nothing behind" {
  var journal = Journal()
  expect journal.add(["a", "a"]) fails office.Refusal(:duplicate)
  journal.add(["b"])
  expect texts_in(journal.office) == "b"
}

test "damage before the end is reported, and nothing is cut off" {
  var journal = Journal()
  for text in ["one", "two"] { journal.add([text]) }
  damaged = io.read_text("journal").replace("one", "owe")
  io.save("journal", damaged)
  expect journal.add(["three"]) fails Damaged { at: 0 }
  expect io.read_text("journal") == damaged
}

test "damage to the last change is reported by a writer who saw it whole" {
  var journal = Journal()
  journal.add(["one"])
  damaged = io.read_text("journal").replace("one", "owe")
  io.save("journal", damaged)
  expect journal.add(["two"]) fails Damaged { at: 0 }
  expect io.read_text("journal") == damaged
}
