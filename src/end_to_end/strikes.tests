// Striking a line, and undoing that. struck_sentences.tests has the sentences that fit several
// lines.
import server/scenarios { start_command, wait }
import ../main {
  approve, close_from, counts, deliver, desk_entries, expect_refusal, files_in, in_office,
  letters_on_desk, staff, work_once,
}
import ../office { Verdict }
import ../samples { rivers_form, rivers_letter, with_plea }
import ./desk_model { Action, DeskModel, Kind, MillLine, mill_lines }

with scenarios

test "a struck line is read, even in letters that were closed" {
  in_office(() => {
    deliver(0, 5, with_plea)
    work_once()
    approve(1, through: 6)
    _ = staff("close 1 --reader ann --as form")
    work_once()
    expect_refusal("strike 1 7", "the template has no line with that number")
    _ = staff("strike 1 2")
    work_once()
    expect letters_on_desk("ann") == [1, 2, 3, 4, 5] and staff("template 1").contains("2. (struck)")
    expect staff("desk ann").contains("  + I am a nurse who lives in Dayton.\n  + My well is dry.")

    _ = staff("strike 1 2 --undo")
    expect letters_on_desk("ann") == []
  })
}

test "a line that's struck while the worker waits stops the reply" {
  in_office(() => {
    deliver(0, 5, writer => rivers_letter(writer))
    work_once()
    approve(1, through: 6)
    _ = start_command("-o office work --reader ann --pace 4s")
    wait(2s)
    _ = staff("strike 1 3")
    wait(30s)
    expect files_in("outbox") == [] and letters_on_desk("ann") == [1, 2, 3, 4, 5]
  })
}

test "a letter is handled again when the strike that reopened it is undone" {
  in_office(() => {
    deliver(0, 5, writer => rivers_form + if writer == 2 { " My visa has expired." } else { "" })
    work_once("--reader kim")
    _ = staff("close 3 --reader kim --as personal")
    _ = staff("strike 1 1")
    work_once("--reader kim")
    expect letters_on_desk("kim") == [1, 2, 3, 4, 5]

    _ = staff("strike 1 1 --undo")
    expect counts(1) == [5, 5, 0, 4, 0, 0, 1] and staff("desk kim") == ""
  })
}

type Rethink = strike(MillLine) | undo(MillLine) | close(Verdict)
type Rethinks = List<Rethink> where it.size <= 8

test "a closing stands exactly when every strike on its letter since then is undone" (
  first: Verdict,
  steps: Rethinks,
  last_undone: MillLine,
) {
  set_time_limit(120s)
  in_office(() => {
    var model = DeskModel {}
    for writer in 0..2 { model.act(:write(writer, :long)) }
    work_once("--reader ann --quorum 2")
    model.act(:write(2, :pleading))
    for action in [Action.work(false, 2), :close(:ann, first)] { model.act(action) }

    slip: List<Rethink> = [:strike(1)]
    for step in slip + steps + [:undo(last_undone % 2 + 1), :undo(last_undone)] {
      model.act(match step {
        :strike(line) => :strike(line)
        :undo(line) => :undo(line)
        :close(verdict) => :close(:ann, verdict)
      })

      [_, _, to_read, _, _, _, handled] = counts(1) else panic("a row has seven counts")
      expect to_read == model.letters.count(letter => model.to_read(letter) != [])
      expect handled == model.letters.count(letter => letter.verdict() == :personal)
      model.act(:work(false, 2))
    }

    for action in [Action.approve(2), :work(false, 2)] { model.act(action) }
  })
}

test "a reader can't close a letter past a line that was struck after they printed their desk" {
  in_office(() => {
    deliver(0, 5, with_plea)
    work_once()
    expect not staff("desk ann").contains("I am a nurse")
    _ = staff("strike 1 2")
    work_once()
    expect_refusal(
      "close 1 --reader ann --as form",
      "that letter has a struck line that --struck doesn't name, so print your desk again",
    )
    expect desk_entries("ann")[1].ends_with("  + My well is dry.\n  Close it with --struck 2\n")
    _ = staff("close 1 --reader ann --as form --struck 2")
  })
}

type Meanwhile = strike(MillLine) | undo(MillLine) | print_desk
type Meanwhiles = List<Meanwhile> where it.size <= 5

test "a letter can be closed exactly when its reader's printout has all that's to be read" (
  steps: Meanwhiles,
  verdict: Verdict,
) {
  set_time_limit(120s)
  in_office(() => {
    deliver(0, 3, writer => Kind.long.text + if writer == 0 { " My well is dry." } else { "" })
    work_once("--reader ann --quorum 2")
    var printout = desk_entries("ann")[1], struck = Set<Int>()
    for step in steps {
      match step {
        :strike(line) => {
          _ = staff("strike 1 {line}")
          struck.add(line)
        }
        :undo(line) => {
          _ = staff("strike 1 {line} --undo")
          struck.swap_remove(line)
        }
        :print_desk => printout = desk_entries("ann")[1]
      }

      work_once()
    }

    has_seen_all = struck.all(line => printout.contains(mill_lines[line - 1]))
    expect close_from(printout, "ann", verdict) == if has_seen_all { 0 } else { 1 }
    expect letters_on_desk("ann").has(1) == not has_seen_all
  })
}
