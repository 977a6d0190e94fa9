// Sentences that fit a struck line, though they are filed under another.
import server/scenarios { write_file }
import ../main {
  approve, close_from, collect_outbox, counts, deliver, deliver_patients, desk_entries,
  expect_refusal, in_office, letters_on_desk, replied, staff, work_once,
}
import ../samples { night_train, patient, rivers_form }

with scenarios

test "a struck sentence counts as its line, though it fits an earlier line's blank" {
  in_office(() => {
    deliver_patients()
    approve(1, through: 4)
    _ = staff("strike 1 4")
    deliver(12, 13, _ => "{rivers_form} {patient}")
    deliver(13, 14, _ => "I am a flood victim. {rivers_form} I am a nurse.")
    deliver(14, 15, _ => "I am a cook. {rivers_form}")
    work_once("--reader ann --desk-size 7")
    expect replied() == [1, 2, 3, 4, 5, 6, 15]
    expect staff("desk ann")
      == List
        .filled_by(7, step => {
          "letter {step + 7} from w{step + 6}@example.org, campaign 1\n"
            + "  + {patient}\n  Close it with --struck 4\n"
        })
        .join("")
    expect staff("show 7").ends_with("  line 3\n  line 4\n")

    _ = staff("strike 1 4 --undo")
    expect staff("desk ann") == "" and staff("show 7").ends_with("  line 1 [cancer patient]\n")
  })
}

// Line 4 is struck, and letter 7, on Kim's desk, has a sentence that fits it and is filed under
// line 1. Letters 1 to 6 have had the reply.
const struck_journal: [u8] = embed "../../test/struck.journal"

test "a saved overlap with a struck line still has to be named to close its letter" {
  in_office(() => {
    write_file("office/journal", struck_journal)
    expect_refusal(
      "close 7 --reader kim --as form",
      "that letter has a struck line that --struck doesn't name, so print your desk again",
    )
    expect staff("close 7 --reader kim --as form --struck 4") == ""
    expect counts(1) == [12, 12, 5, 0, 1, 6, 0]
  })
}

// Campaign 1 has a blank for the sender's job, and campaign 2 has one job that fits it.
fn deliver_two_jobs() {
  jobs = ["nurse", "farmer", "cook", "baker", "pilot"]
  deliver(0, 5, writer => "{night_train("Dayton")} I am a {jobs[writer]}.")
  work_once()
  deliver(5, 10, _ => "{night_train("Akron")} I am a hostage.")
  work_once()
  expect staff("template 1").contains("3. I am a [words].")
}

test "a struck line is still read after a merge, though the kept template has a blank that fits it" {
  in_office(() => {
    deliver_two_jobs()
    _ = staff("strike 2 3")
    deliver(10, 11, _ => "{night_train("Akron")} I am a hostage. Help.")
    work_once()
    _ = staff("merge 2 --into 1")
    deliver(11, 12, _ => "{night_train("Akron")} I am a hostage.")
    deliver(12, 13, _ => "{night_train("Akron")} I am a nurse.")
    work_once("--reader ann --desk-size 9")
    expect letters_on_desk("ann") == [6, 7, 8, 9, 10, 11, 12]
    expect staff("desk ann").count("  + I am a hostage.\n") == 7
  })
}

test "a struck line with a blank is still read after a merge, though a kept line fits it too" {
  in_office(() => {
    deliver_two_jobs()
    _ = staff("strike 1 3")
    deliver(10, 11, _ => "{night_train("Dayton")} I am a hostage. Help.")
    work_once()
    _ = staff("merge 1 --into 2")
    work_once("--reader ann --desk-size 11")
    expect staff("desk ann").count("  Close it with --struck 5\n") == 11
    expect staff("desk ann")
      .ends_with("  + I am a hostage.\n  + Help.\n  Close it with --struck 5\n")
  })
}

test "a merged letter isn't revisited if the kept template would hide its struck line" {
  in_office(() => {
    jobs = ["nurse", "farmer", "cook", "baker", "pilot"]
    deliver(0, 5, writer => "{night_train("Dayton")} I am a {jobs[writer]}.\nName{writer}")
    work_once()
    deliver(5, 10, _ => "{night_train("Akron")} I am a hostage.")
    deliver(10, 11, _ => "Help. {night_train("Dayton")} I am a hostage.\nGus Young")
    work_once()

    // The signature is tied to the line with the blank, which the kept campaign's line comes
    // before.
    for command in ["strike 1 4", "merge 1 --into 2"] { _ = staff(command) }
    work_once("--reader ann --desk-size 9")
    expect staff("desk ann").ends_with("  + Help.\n  + Gus Young\n  Close it with --struck 6\n")
  })
}

// Sentences that can fit several lines. Each row has the lines that one fits, as `template` words
// them. Only a signature is in the place for "[Name]".
table Remark | text: Str                       | fits: Str {
  job        | "I am a cook."                  | "I am a [words]."
  patient    | "I AM a cancer patient!"        | "I am a [words].|I am a cancer patient."
  hostage    | "I am a hostage."               | "I am a [words].|I am a hostage."
  name       | "Sincerely,\nGus Young"         | "[Name]"
  alias      | "Sincerely,\nConcerned Citizen" | "[Name]|Concerned Citizen"
  unsigned   | "Concerned Citizen"             | "Concerned Citizen"
}

fn Remark.sentence(self) -> Text { @text.lines().last() else panic("a remark isn't empty") }

const strikable: List<Text> = [
  "I am a [words].",
  "I am a cancer patient.",
  "I am a hostage.",
  "[Name]",
  "Concerned Citizen",
]

type StrikableLine = Int where 0 <= it <= 4

type Scrutiny =
  | write(is_akron: Bool, Remark, pleads: Bool)
  | strike(is_akron: Bool, StrikableLine)
  | undo(is_akron: Bool, StrikableLine)
  | close(Remark)
  | merge(into_akron: Bool)
  | work

type Scrutinies = List<Scrutiny> where it.size <= 12

data FollowedLetter {
  number: Int,
  is_akron: Bool,
  remark: Remark,
  pleads: Bool,
  was_shown: Bool = false,  // whether a reader has closed it with its remark before them
  was_closed: Bool = false,
}

// Says which struck lines a reader has to be shown in some letters, through strikes and a merge. It
// doesn't know what their sentences are filed under.
type StruckSentenceModel {
  letters: List<FollowedLetter> = [],
  count: Int,
  kept: Int? = none,
  struck: Set<(Int, Text)> = Set(),
}

fn StruckSentenceModel.campaign(self, is_akron: Bool) -> Int {
  @kept else if is_akron { 2 } else { 1 }
}

fn line_number(template: Str, wording: Str) -> Int? {
  template.lines().find_where(line => line.ends_with(" {wording}")).map(at => at + 1)
}

fn StruckSentenceModel.work(self) {
  work_once("--reader ann --desk-size 99 --quorum 100")
  (sent, desk) = (collect_outbox(), desk_entries("ann"))
  for is_akron in [false, true] {
    campaign = @campaign(is_akron)
    template = staff("template {campaign}")
    for letter in @letters.filter(each => each.is_akron == is_akron) {
      lines = letter.remark.fits.split('|').filter(line => line_number(template, line) is not none)
      struck = lines.filter(line => @struck.has((campaign, line)))
      entry = desk.get(letter.number)
      if not struck.is_empty() and not letter.was_shown {
        printout = entry else ""
        expect printout.contains("  + {letter.remark.sentence()}\n") and not sent.has(letter.number)
        options = printout.cut_text("Close it with").1 else ""
        expect Set.of(options.words().filter_map(word => word.to_int()))
          == Set.of(struck.filter_map(line => line_number(template, line)))
      }

      // No line that it doesn't fit, or that's no longer struck, keeps a letter on the desk.
      is_plain = not letter.pleads and not lines.is_empty()
      if struck.is_empty() and (letter.was_closed or is_plain) { expect entry is none }
    }
  }
}

fn StruckSentenceModel.act(edit self, step: Scrutiny) {
  match step {
    :write(is_akron, remark, pleads) => {
      body = "{night_train(if is_akron { "Akron" } else { "Dayton" })}\n\n{remark.text}"
      deliver(@count, @count + 1, _ => body + if pleads { "\n\nHelp." } else { "" })
      @count += 1
      @letters.push(FollowedLetter { number: @count, is_akron, remark, pleads })
    }
    :strike(is_akron, line) | :undo(is_akron, line) => {
      campaign = @campaign(is_akron)
      number = line_number(staff("template {campaign}"), strikable[line]) else return
      _ = staff("strike {campaign} {number} {if step is :undo(_, _) { "--undo" } else { "" }}")
      @struck.swap_remove((campaign, strikable[line]))
      if step is :strike(_, _) { @struck.add((campaign, strikable[line])) }
    }
    :close(remark) => {
      desk = desk_entries("ann")
      for edit letter in @letters {
        if letter.remark != remark { continue }
        printout = desk.get(letter.number) else continue
        expect close_from(printout, "ann", :form) == 0
        letter.was_closed = true
        if printout.contains(remark.sentence()) { letter.was_shown = true }
      }
    }
    :merge(into_akron) => {
      if @kept is not none { return }
      kept = @campaign(into_akron)
      _ = staff("merge {3 - kept} --into {kept}")
      @kept = kept
      @struck = Set.of(@struck.map(((_, line)) => (kept, line)))
    }
    :work => @work()
  }
}

// Dayton's campaign has the lines with blanks and the patient's. Akron's has the other two.
fn two_town_office() -> StruckSentenceModel {
  var model = StruckSentenceModel { count: 0 }
  for letter in [
    "{night_train("Dayton")} I am a JOB.\n\nSincerely,\nNAME",
    "{night_train("Dayton")} I am a JOB. {patient}",
    "{night_train("Akron")} I am a hostage.\n\nSincerely,\nConcerned Citizen",
  ] {
    deliver(model.count, model.count + 2, writer => {
      letter.replace("JOB", ["nurse", "farmer"][writer % 2]).replace("NAME", "Name{writer}")
    })

    work_once("--reader ann --quorum 2")
    model.count += 2
  }

  model
}

test "whatever else a sentence fits, its letter has no reply until a struck line in it is read" (
  closes_first: Bool,
  first_strike: (Bool, StrikableLine),
  steps: Scrutinies,
) {
  set_time_limit(120s)
  in_office(() => {
    var model = two_town_office()
    for remark in Remark.all {
      for is_akron in [false, true] { model.act(:write(is_akron, remark, closes_first)) }
    }

    model.work()
    if closes_first {
      for remark in Remark.all { model.act(:close(remark)) }
    }

    for campaign in 1..=2 {
      approve(campaign, through: staff("template {campaign}").lines().size - 1)
    }

    (is_akron, line) = first_strike
    model.act(:strike(is_akron, line))
    for step in steps + [Scrutiny.work, :merge(is_akron), :work] { model.act(step) }
    for struck in 0..strikable.size { model.act(:undo(false, struck)) }
    model.work()
  })
}
