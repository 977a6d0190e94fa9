// A model of the desks and the replies, written from the rules, and the tests that follow it.
import server/scenarios
import ../main {
  Writer, address, approve, close_from, collect_outbox, counts, deliver_file, desk_entries,
  in_office, letter_line, letters_on_desk, staff, work_once,
}
import ../office { Verdict }

with scenarios

// The campaign has these two lines.
pub const mill_lines: List<Text> = ["Save the old mill by the river.", "Act now."]

pub table Kind | text: Str                                         | lines: Int | own: Str {
  short        | "Save the old mill by the river."                 | 1          | ""
  long         | "Save the old mill by the river. Act now."        | 2          | ""
  pleading     | "Save the old mill by the river. My well is dry." | 1          | "My well is dry."
  personal     | "My case is stuck."                               | 0          | "My case is stuck."
}

pub type MillLine = Int where 1 <= it <= 2
pub type Reader = ann | bo

fn Reader.other(self) -> Reader {
  if self is :ann { :bo } else { :ann }
}

pub type Action =
  | write(Writer, Kind)
  | work(is_bo_in: Bool, desk_size: MillLine)
  | approve(through: MillLine)
  | strike(MillLine)
  | undo(MillLine)
  | close(Reader, Verdict)
  | pass(Reader, is_newest: Bool)

type Actions = List<Action> where it.size <= 12

pub data ModelLetter {
  writer: Int,
  kind: Kind,
  closed_as: Verdict? = none,
  strikes: Set<Int> = Set(),  // those that touched it since it was last closed, and aren't undone
  passed_to: Reader? = none,
  has_arrived: Bool = false,  // whether that pass has brought it to their desk
}

pub fn ModelLetter.verdict(self) -> Verdict? {
  if @strikes.is_empty() { @closed_as } else { none }
}

// Says what's on each desk and which replies go out, through strikes, closings and passes.
pub data DeskModel {
  letters: List<ModelLetter> = [],
  struck: Set<Int> = Set(),
  approved: Int = 0,
  answered: Set<Int> = Set(),
}

pub fn DeskModel.to_read(self, letter: ModelLetter) -> List<Text> {
  var sentences = List<Text>()
  if letter.verdict() is not none { return sentences }
  for line in 1..=letter.kind.lines {
    if @struck.has(line) { sentences.push(mill_lines[line - 1]) }
  }

  if letter.kind.own != "" { sentences.push(letter.kind.own) }
  sentences
}

// Returns the numbers of the letters that get a form reply now.
fn DeskModel.reply(edit self) -> List<Int> {
  var numbers = List<Int>()
  for index, letter in @letters {
    will_do = letter.verdict() != :personal and @to_read(letter).is_empty()
    if will_do and letter.kind.lines <= @approved and @answered.add(letter.writer) {
      numbers.push(index + 1)
    }
  }

  numbers
}

// Every letter that's to be read is on one desk, with all that's to be read, unless they're full.
fn DeskModel.expect_desks(self, pool: [Reader], desk_size: Int) {
  var held = List<Int>()
  for reader in Reader.all {
    numbers = letters_on_desk(reader.name)
    expect numbers.size <= if pool.has(reader) { desk_size } else { 0 }
    expect numbers.all(number => not held.has(number) and @to_read(@letters[number - 1]) != [])
    expect staff("desk {reader.name}")
        .lines()
        .filter_map(line => line.strip_prefix("  + "))
        .join("|")
      == numbers.flat_map(number => @to_read(@letters[number - 1])).join("|")
    held.append(numbers)
  }

  expect held.size == min(@letters.count(letter => @to_read(letter) != []), pool.size * desk_size)
}

// A reader has the letters that were passed to them, as far as they fit, and just those say so.
fn DeskModel.expect_passes(edit self, pool: [Reader], desk_size: Int) {
  for reader in Reader.all {
    var due = List<Int>()
    for index in 0..@letters.size {
      if @letters[index].passed_to != reader { continue }
      if pool.has(reader) and @to_read(@letters[index]) != [] {
        due.push(index)
      } else {
        @letters[index].passed_to = none
      }
    }

    due.sort_by(index => not @letters[index].has_arrived)
    for at, index in due {
      if at < desk_size {
        @letters[index].has_arrived = true
      } else if @letters[index].has_arrived {
        @letters[index].passed_to = none
      }
    }

    lines = staff("desk {reader.name}").lines().map(line => copy line)
    marked = List.filled_by(lines.size, at => at).filter(at => lines[at].contains("Passed"))
    expect marked.map(at => lines[at - 1].cut_text(" from").0 + lines[at])
      == due.first_items(desk_size)
        .sorted()
        .map(index => "letter {index + 1}  Passed on by {reader.other().name}")
  }
}

pub fn DeskModel.act(edit self, action: Action) {
  match action {
    :write(writer, kind) => {
      id = @letters.size.zero_pad(3)
      deliver_file(id, letter_line(address(writer), kind.text, id))
      @letters.push(ModelLetter { writer, kind })
    }
    :work(is_bo_in, desk_size) => {
      pool: List<Reader> = if is_bo_in { [:ann, :bo] } else { [:ann] }
      readers = pool.map(reader => "--reader {reader.name}").join(" ")
      work_once("{readers} --desk-size {desk_size} --quorum 100")
      expect collect_outbox() == @reply()
      @expect_desks(pool, desk_size)
      @expect_passes(pool, desk_size)
    }
    :approve(through) => {
      approve(1, through)
      @approved = through
    }
    :strike(line) => {
      _ = staff("strike 1 {line}")
      if not @struck.add(line) { return }
      for edit letter in @letters {
        if line > letter.kind.lines { continue }
        letter.strikes.add(line)
        if letter.has_arrived { letter.passed_to = none }
      }
    }
    :undo(line) => {
      _ = staff("strike 1 {line} --undo")
      @struck.swap_remove(line)
      for edit letter in @letters {
        letter.strikes.swap_remove(line)
        if letter.verdict() is not none { letter.passed_to = none }
      }
    }
    :close(reader, verdict) => {
      number = letters_on_desk(reader.name).first() else return
      is_allowed = verdict is :personal or @letters[number - 1].kind is not :personal
      expect close_from(desk_entries(reader.name)[number], reader.name, verdict)
        == if is_allowed { 0 } else { 1 }
      if not is_allowed { return }
      @letters[number - 1].closed_as = verdict
      @letters[number - 1].strikes.clear()
      @letters[number - 1].passed_to = none
    }
    :pass(reader, is_newest) => {
      numbers = letters_on_desk(reader.name)
      number = (if is_newest { numbers.last() } else { numbers.first() }) else return
      expect staff("pass {number} --reader {reader.name} --to {reader.other().name}") == ""
      expect not letters_on_desk(reader.name).has(number)
      @letters[number - 1].passed_to = reader.other()
      @letters[number - 1].has_arrived = false
    }
  }
}

test "whatever staff do, the desks, the replies and the counts agree with a model" (
  actions: Actions,
) {
  set_time_limit(120s)
  in_office(() => {
    var model = DeskModel {}
    for writer in 0..2 { model.act(:write(writer, :long)) }
    work_once("--reader ann --quorum 2")

    // The readers start with letters to close.
    for kind in [Kind.pleading, :personal] { model.act(:write(2, kind)) }
    model.act(:work(true, 1))
    for action in actions { model.act(action) }
    for action in [Action.work(true, 2), :approve(2), :work(false, 2)] { model.act(action) }

    members = model.letters.filter(letter => letter.kind is not :personal)
    expect counts(1)[..2] == [Set.of(members.map(letter => letter.writer)).size, members.size]
    for index, letter in model.letters { expect staff("rebuild {index + 1}") == letter.kind.text }
  })
}

// A pass, and what else happens before the worker's next round.
data Turn { reader: Reader, is_newest: Bool, meanwhile: Action?, desk_size: MillLine }
type Turns = List<Turn> where it.size <= 6

test "in an office that passes letters all the time, the desks agree with the model" (
  turns: Turns,
) {
  set_time_limit(120s)
  in_office(() => {
    var model = DeskModel {}
    for writer in 0..2 { model.act(:write(writer, :long)) }
    work_once("--reader ann --quorum 2")
    for kind in [Kind.pleading, :personal, :pleading, :pleading] { model.act(:write(2, kind)) }
    model.act(:work(true, 2))
    for turn in turns {
      model.act(:pass(turn.reader, turn.is_newest))
      if turn.meanwhile is some(action) { model.act(action) }
      model.act(:work(true, turn.desk_size))
    }

    // Passes that were waiting for room still go through.
    for reader in Reader.all {
      for action in [Action.close(reader, :personal), :work(true, 2)] { model.act(action) }
    }
  })
}
