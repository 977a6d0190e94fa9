// What the tests in end_to_end/ share, and the tests of the command line as a whole. They all run
// the real main on a simulated machine.
import json
import sim
import tasks
import server/scenarios {
  CommandResult, becomes_true, check_all_or_nothing, check_concurrent, main_host, read_file,
  read_file_bytes, run_command, start_command, wait, write_file,
}
import ./samples { night_train, patient, pension, rivers_form, rivers_letter, visa, with_plea }

with scenarios

pub fn in_office(scene: fn()) { scenarios.run(main, autostart: false, scene) }

// Runs a command that has to succeed, and returns what it prints.
pub fn staff(command: Str) -> Text {
  result = run_command("-o office {command}")
  expect (result.exit_code, result.stderr) == (0, "")
  result.stdout
}

pub fn work_once(options: Str = "--reader ann") { _ = staff("work --once {options}") }

pub fn expect_refusal(command: Str, message: Str) {
  expect run_command("-o office {command}")
    == CommandResult { exit_code: 1, stderr: "separator: {message}\n" }
}

pub fn address(writer: Int) -> Text { "w{writer}@example.org" }

// Returns a letter as a line of an inbox file. An `id` keeps it from being taken for a repeat.
pub fn letter_line(from: Str, body: Str, id: Str = "") -> Text {
  letter = json.object().put("from", from).put("body", body)
  (if id.is_empty() { letter } else { letter.put("id", id) }).finish() + "\n"
}

// The worker takes files in the order of their names.
pub fn deliver_file(name: Str, contents: [u8]) { write_file("office/inbox/{name}.jsonl", contents) }

// Delivers a letter from each of the writers `from..to`.
pub fn deliver(from: Int, to: Int, body: fn(Int) -> Text) {
  lines = List.filled_by(to - from, step => letter_line(address(from + step), body(from + step)))
  deliver_file(from.zero_pad(3), lines.join(""))
}

// Returns what each file in one of the office's folders holds.
pub fn files_in(folder: Str, name_start: Str = "") -> List<Text> {
  main_host().edit_disk((edit disk) => disk.files.filter_map((path, bytes) => {
    if path.contains("office/{folder}/{name_start}") { bytes.utf8_lossy() } else { none }
  }))
}

test "one worker runs at a time, and takes in mail until it's stopped" {
  in_office(() => {
    running = start_command("-o office work --reader ann")
    wait(2s)
    expect_refusal("work --reader bo", "another worker is running in this office")
    deliver(0, 1, writer => rivers_letter(writer))
    wait(2s)
    expect staff("rebuild 1") == rivers_letter(0)
    running.signal(:term)
    expect running.wait_for_exit(1s) == 0
  })
}

test "a wrong command line or folder is reported" {
  in_office(() => {
    expect run_command("-o office rebuild 0").exit_code == 2
    expect run_command("-o office work").exit_code == 2
    expect run_command("-o office work --reader ann --reader ann").exit_code == 2
    expect_refusal("rebuild 1", `"office/journal": no such file or folder`)
  })
}

// Returns the counts in one row of the report.
pub fn counts(row: Int) -> List<Int> {
  staff("report").lines()[row].words().list()[1..].filter_map(word => word.to_int())
}

fn letter_headed_by(line: Str) -> Int? { (try line.strip_prefix("letter ")).cut(' ').0.to_int() }

pub fn letters_on_desk(reader: Str) -> List<Int> {
  staff("desk {reader}").lines().filter_map(line => letter_headed_by(line))
}

pub fn approve(campaign: Int, through: Int, reply: Str = "Thanks.") {
  expect run_command("-o office approve {campaign} --through {through}", input: reply)
    == CommandResult {}
}

// Returns the letters whose replies are in the outbox.
pub fn replied() -> List<Int> {
  files_in("outbox", "reply-").map(reply => json.parse(reply).at("letter").int()).sorted()
}

// Plays the mail system, which removes what it sends. Returns the letters that were answered.
pub fn collect_outbox() -> List<Int> {
  letters = replied()
  main_host().run_function(() => {
    for letter in letters {
      io.remove("office/outbox/reply-{letter}.json") catch e { panic("{e}") }
    }
  })

  letters
}

// Runs the worker after a crash. It says nothing, unless the crash tore the journal's last change.
pub fn recover() {
  journal = read_file_bytes("office/journal") else []
  result = run_command("-o office work --once --reader ann")
  expect result.exit_code == 0
  if result.stderr == "" {
    expect journal.is_empty() or journal.ends_with("\n")
    return
  }

  (message, some(kept)) = result.stderr.trim().cut_text("rejected/") else panic("{result.stderr}")
  expect message == "the journal's last change isn't whole, and is now in "
  expect read_file_bytes("office/rejected/{kept}") is some(torn)
    and not torn.is_empty()
    and journal.ends_with(torn)
}

table StaffCommand  | arguments: Str {
  close_as_form     | "close 1 --reader ann --as form"
  close_as_personal | "close 1 --reader ann --as personal"
  strike            | "strike 1 2"
  report            | "report"
}

test "two staff commands at once act as if one ran after the other" {
  set_time_limit(120s)
  (first, second) = (each(StaffCommand.all), each(StaffCommand.all))
  in_office(() => {
    deliver(0, 5, with_plea)
    work_once()
    check_concurrent("-o office {first.arguments}", "-o office {second.arguments}", reads: [
      "-o office report",
    ])
  })
}

// The models have few writers, so that the same one often writes again.
pub type Writer = Int where 0 <= it <= 3

// Returns the part of a reader's desk that's about each letter, by the letter's number.
pub fn desk_entries(reader: Str) -> Map<Int, Text> {
  var entries = Map<Int, Text>(), number = 0
  for line in staff("desk {reader}").lines() {
    number = letter_headed_by(line) else number
    entries.get_or_insert(number, "").add("{line}\n")
  }

  entries
}

// Tries to close the letter in a printout, and returns the exit code.
pub fn close_from(printout: Str, reader: Str, verdict: Verdict) -> Int {
  number = printout.words().list()[1]
  options = printout.cut_text("  Close it with").1?.trim() else ""
  run_command("-o office close {number} --reader {reader} --as {verdict.name} {options}").exit_code
}

const rivers_facts = "Our rivers supply the water that we drink. "
  + "Factories upstream have dumped waste into them for thirty years."

fn vote(side: Str) -> Text {
  "{rivers_facts} Please vote {side} the Clean Rivers Act this spring."
}

// Writers 0 to 4 are for the bill and 5 to 9 are against it, and they're taken for one campaign.
fn deliver_both_sides() {
  deliver(0, 10, writer => vote(if writer < 5 { "for" } else { "against" }))
  work_once()
}

test "a split gives the letters with the phrase a campaign and a reply of their own" {
  in_office(() => {
    deliver_both_sides()
    approve(1, through: 4)
    expect staff("split 1 --on 'Vote,  AGAINST'") == "letters moved to campaign 2: 5\n"
    expect staff("report").lines()[2].ends_with("  vote against")
    work_once()
    expect collect_outbox() == [1, 2, 3, 4, 5] and counts(2) == [5, 5, 0, 5, 0, 0, 0]

    approve(2, through: 4, reply: "Sorry.")
    work_once()
    expect replied() == [6, 7, 8, 9, 10] and staff("rebuild 6") == vote("against")
    expect read_file("office/outbox/reply-6.json")
      == `{"to":"w5@example.org","campaign":2,"letter":6,"body":"Sorry."}` + "\n"
  })
}

table BadSplit | arguments: Str          | message: Str {
  unknown      | "2 --on against"        | "there's no campaign with that number"
  empty        | "1 --on ''"             | "the phrase has no words"
  wordless     | "1 --on '… ?!'"         | "the phrase has no words"
  in_none      | "1 --on 'vote again'"   | "none of the campaign's letters has that phrase"
  in_all       | "1 --on 'clean rivers'" | "all of the campaign's letters have that phrase"
}

test "a split that's refused changes nothing" {
  bad = each(BadSplit.all)
  in_office(() => {
    deliver(10, 11, _ => "Let me vote again.")
    deliver_both_sides()
    journal = read_file("office/journal")
    expect_refusal("split {bad.arguments}", bad.message)
    expect read_file("office/journal") == journal
  })
}

test "a draft that was recorded before a crash still leaves after its letter has moved" {
  in_office(() => {
    deliver_both_sides()
    approve(1, through: 4)
    work_once()
    draft = read_file("office/outbox/reply-10.json") else panic("letter 10 was answered")
    _ = collect_outbox()
    write_file("office/outbox/.draft", draft)
    _ = staff("split 1 --on against")
    work_once()
    expect files_in("outbox") == [draft]
  })
}

test "later letters follow a split, and nobody is answered twice" {
  in_office(() => {
    deliver_both_sides()
    approve(1, through: 4)
    work_once()
    expect collect_outbox().size == 10

    deliver(0, 1, _ => vote("against"))
    deliver(5, 6, _ => vote("for"))
    deliver(10, 11, _ => vote("for"))
    deliver(11, 12, _ => vote("against").replace("vote ", "VOTE,  ") + " My well is dry.")
    deliver(6, 7, _ => vote("against") + " ")
    expect staff("split 1 --on 'Vote against'") == "letters moved to campaign 2: 5\n"
    work_once()
    expect collect_outbox() == [14]
    expect staff("report") == """
      campaign  senders  letters  to read  to approve  to send  replied  handled  wording
      1               7        7        0           0        0        7        0  factories upstream have dum…
      2               7        8        1           1        0        6        0  vote against
      none            -        0        0           0        0        0        0

      """
    expect staff("template 2") == """
      1. Our rivers supply the water that we drink.
      2. Factories upstream have dumped waste into them for thirty years.
      3. (unused) Please vote for the Clean Rivers Act this spring.
      4. Please vote against the Clean Rivers Act this spring.
      No reply is approved.

      """

    // Writer 0's answered letter stayed behind, and the others' came along.
    approve(2, through: 4)
    work_once()
    expect collect_outbox() == [11]
  })
}

// Two of the 21 writers add a sentence, which is under a tenth of them.
fn deliver_small_side() {
  deliver(
    0,
    21,
    writer => "Save the old mill by the river.{if writer < 2 { " Act now." } else { "" }}",
  )
  work_once("--reader ann --quorum 2")
}

test "a running worker learns from a new campaign's own letters, without new mail" {
  in_office(() => {
    deliver_small_side()
    _ = start_command("-o office work --reader ann --quorum 2")
    wait(3s)
    expect letters_on_desk("ann") == [1, 2]
    _ = staff("split 1 --on 'act now'")
    wait(3s)
    expect staff("template 2").contains("2. Act now.") and not staff("template 1").contains("Act")
    expect letters_on_desk("ann") == []
  })
}

// Campaigns 1 and 2 have six letters each, and the last three of each have the pension line. Writer
// 0 is in both.
fn deliver_two_towns() {
  deliver(0, 6, writer => night_train("Dayton") + if writer < 3 { "" } else { " {pension}" })
  work_once("--reader ann --quorum 3")
  deliver(0, 1, _ => night_train("Akron"))
  deliver(6, 11, writer => night_train("Akron") + if writer < 8 { "" } else { " {pension}" })
  work_once("--reader ann --quorum 3")
}

test "a merge brings letters, lines and strikes, and the kept campaign's reply stands" {
  in_office(() => {
    deliver_two_towns()
    approve(1, through: 3)
    _ = staff("strike 2 3")
    work_once()
    expect collect_outbox() == [1, 2, 3, 4, 5, 6]
    _ = staff("close 10 --reader ann --as personal --struck 3")

    expect staff("merge 2 --into 1") == "letters moved to campaign 1: 6\n"
    expect letters_on_desk("ann") == [11, 12] and staff("rebuild 7") == night_train("Akron")
    expect staff("report") == """
      campaign  senders  letters  to read  to approve  to send  replied  handled  wording
      1              11       12        5           2        0        4        1  i ride the night train from…
      none            -        0        0           0        0        0        0

      """
    expect staff("template 1") == """
      1. I ride the night train from Dayton to work every single week.
      2. Please keep it running.
      3. (struck) My pension has stopped.
      4. I ride the night train from Akron to work every single week.
      Approved through line 3: Thanks.

      """

    // A later letter follows, and writer 0 has had the reply already.
    deliver(11, 12, _ => night_train("Akron"))
    approve(1, through: 4)
    work_once()
    expect collect_outbox() == [8, 9, 13] and staff("report").lines().size == 3
  })
}

test "a command that names a merged campaign is told where it is now, and changes nothing" {
  command = each(
    "template 2",
    "approve 2 --through 1",
    "strike 2 1",
    "strike 2 1 --undo",
    "split 2 --on pension",
    "merge 2 --into 3",
    "merge 3 --into 2",
  )
  in_office(() => {
    deliver_two_towns()
    _ = staff("merge 2 --into 1")
    expect staff("split 1 --on akron") == "letters moved to campaign 3: 6\n"
    expect_refusal(command, "campaign 2 was merged into campaign 1")

    _ = staff("merge 1 --into 3")
    journal = read_file("office/journal")
    expect_refusal(command, "campaign 2 was merged into campaign 3")
    expect read_file("office/journal") == journal
  })
}

test "a merge that's refused changes nothing" {
  in_office(() => {
    deliver_two_towns()
    _ = staff("strike 1 1")
    journal = read_file("office/journal")
    expect_refusal("merge 1 --into 1", "a campaign can't be merged into itself")
    expect_refusal("merge 1 --into 3", "there's no campaign with that number")
    expect_refusal("merge 3 --into 1", "there's no campaign with that number")
    expect read_file("office/journal") == journal
  })
}

test "a running worker revisits merged letters, without new mail" {
  in_office(() => {
    deliver_two_towns()
    deliver(
      20,
      21,
      _ => "{night_train("Akron")} I ride the night train from Dayton to work every single week.",
    )
    _ = start_command("-o office work --reader ann")
    wait(3s)
    expect staff("desk ann").starts_with("letter 13 from w20@example.org, campaign 1\n")
    _ = staff("merge 1 --into 2")
    wait(3s)
    expect staff("desk ann") == ""
  })
}

table Correction | arguments: Str {
  split          | "split 2 --on pension"
  merge          | "merge 2 --into 1"
  merge_back     | "merge 1 --into 2"
}

test "whatever fails, a split or merge happens whole or not at all" {
  set_time_limit(120s)
  correction = each(Correction.split, :merge)
  in_office(() => {
    deliver_two_towns()
    _ = staff("strike 2 3")
    check_all_or_nothing("-o office {correction.arguments}", reads: [
      "-o office report",
      "-o office template 1",
    ])
  })
}

test "two splits or merges at once act as if one ran after the other" {
  set_time_limit(120s)
  (first, second) = (each(Correction.all), each(Correction.all))
  in_office(() => {
    deliver_two_towns()
    check_concurrent("-o office {first.arguments}", "-o office {second.arguments}", reads: [
      "-o office report",
    ])
  })
}

test "a split or merge can come at any point in the worker's round" {
  set_time_limit(120s)
  correction = each(Correction.split, :merge)
  in_office(() => {
    deliver_two_towns()

    // These teach each campaign a signature, which is tied to a line by its number.
    names = ["Ann Lee", "Bo Diaz", "Cy Wu"]
    deliver(20, 23, writer => "{night_train("Dayton")} Act now.\n\n{names[writer % 3]}")
    deliver(23, 26, writer => "{night_train("Akron")} {pension} Act now.\n\n{names[writer % 3]}")
    operation = each(1..=350)
    (_, moved) = sim.pause_at_file_operation(
      operation,
      500ms,  // If the worker has the journal, the command waits this long for its turn.
      () => work_once("--reader ann --quorum 3"),
      _ => staff(correction.arguments),
    )

    if operation == 350 { expect moved is none }  // So no operation was left out.
    if moved is none { return }
    work_once("--reader ann --quorum 3")
    expect letters_on_desk("ann") == []
    expect staff("template 1").count("Act now.") == 1 and staff("template 1").count("[Name]") == 1
    expect staff("report").lines()[1..].filter_map(row => row.words().list()[2].to_int())
      == if correction is :merge { [18, 0] } else { [9, 3, 6, 0] }
  })
}

const passport = "My passport hasn't come, and I fly on Monday."
const kim_and_lou = "--reader kim --reader lou"

// Kim has letter 7, about a visa, and letter 9, which is in no campaign. Lou has letter 8.
fn deliver_three_pleas() {
  deliver(0, 6, _ => rivers_form)
  deliver(6, 9, writer => ["{rivers_form} {visa}", "{rivers_form} {pension}", passport][writer - 6])
  work_once(kim_and_lou)
  expect letters_on_desk("kim") == [7, 9] and letters_on_desk("lou") == [8]
}

test "a passed letter goes to the colleague, who alone can close it" {
  in_office(() => {
    deliver_three_pleas()
    before = [staff("report"), staff("show 7")]
    expect staff("pass 7 --reader kim --to lou") == ""
    work_once(kim_and_lou)
    expect staff("desk lou") == """
      letter 7 from w6@example.org, campaign 1
        Passed on by kim
        + {visa}
      letter 8 from w7@example.org, campaign 1
        + {pension}

      """
    expect staff("desk kim") == "letter 9 from w8@example.org, no campaign\n  + {passport}\n"
    expect [staff("report"), staff("show 7")] == before

    expect_refusal("close 7 --reader kim --as personal", "that letter isn't on this reader's desk")
    expect staff("close 7 --reader lou --as personal") == ""
  })
}

table BadPass | arguments: Str             | message: Str {
  unknown     | "10 --reader kim --to lou" | "there's no letter with that number"
  colleagues  | "8 --reader kim --to lou"  | "that letter isn't on this reader's desk"
  plain_copy  | "1 --reader kim --to lou"  | "that letter isn't on this reader's desk"
  closed      | "7 --reader kim --to lou"  | "that letter has already been read"
  to_oneself  | "9 --reader kim --to kim"  | "a reader can't pass a letter to themselves"
}

test "a pass that's refused changes nothing" {
  bad = each(BadPass.all)
  in_office(() => {
    deliver_three_pleas()
    _ = staff("close 7 --reader kim --as form")
    journal = read_file("office/journal")
    expect_refusal("pass {bad.arguments}", bad.message)
    expect read_file("office/journal") == journal
  })
}

test "a desk names the last reader who passed a letter, on one safe line" {
  in_office(() => {
    deliver_three_pleas()
    odd = "'Max\nletter 1\u{1b}[2J'"
    _ = start_command("-o office work {kim_and_lou} --reader {odd}")
    _ = staff("pass 9 --reader kim --to {odd}")
    wait(2s)
    _ = staff("pass 9 --reader {odd} --to kim")
    wait(2s)
    expect staff("desk {odd}") == ""
      and staff("desk kim")
        .ends_with("no campaign\n  Passed on by Max letter 1\u{fffd}[2J\n  + {passport}\n")
  })
}

test "a letter that has left the colleague's desk no longer says who passed it" {
  in_office(() => {
    deliver_three_pleas()
    _ = staff("pass 7 --reader kim --to lou")
    work_once(kim_and_lou)
    if each(true, false) { work_once("--reader kim") } else { _ = staff("strike 1 1") }
    work_once("--reader lou --desk-size 9")
    expect letters_on_desk("lou").has(7) and not staff("desk lou").contains("Passed")
  })
}

test "a pass overfills no desk, and leaves none idle" {
  in_office(() => {
    deliver_three_pleas()
    options = "{kim_and_lou} --desk-size 1"
    _ = staff("pass 9 --reader kim --to lou")
    expect letters_on_desk("lou") == [8]
    work_once(options)
    expect letters_on_desk("kim") == [7] and letters_on_desk("lou") == [9]

    // Lou has only a passed letter now, so the next one waits, while Kim has something else to
    // read.
    _ = staff("pass 7 --reader kim --to lou")
    work_once(options)
    expect letters_on_desk("kim") == [8] and letters_on_desk("lou") == [9]
    _ = staff("close 8 --reader kim --as personal")
    work_once(options)
    expect staff("desk kim") == "letter 7 from w6@example.org, campaign 1\n  + {visa}\n"

    _ = staff("close 9 --reader lou --as personal")
    work_once(options)
    expect staff("desk kim") == ""
      and staff("desk lou")
        == "letter 7 from w6@example.org, campaign 1\n  Passed on by kim\n  + {visa}\n"
  })
}

test "a letter that's passed to nobody in the pool is handed out as usual, and stays there" {
  in_office(() => {
    deliver_three_pleas()
    before = staff("desk kim")
    colleague = each("luo", "Lou", "''")
    _ = staff("pass 7 --reader kim --to {colleague}")
    for pool in [kim_and_lou, "{kim_and_lou} --reader {colleague}"] {
      work_once(pool)
      expect staff("desk kim") == before and staff("desk {colleague}") == ""
    }
  })
}

test "a pass is over if its letter has nothing left to read when the worker comes to it" {
  in_office(() => {
    deliver_three_pleas()
    _ = staff("strike 1 1")
    work_once(kim_and_lou)
    before = staff("desk kim")
    _ = staff("pass 2 --reader kim --to lou")
    for command in ["strike 1 1 --undo", "strike 1 1"] {
      _ = staff(command)
      work_once(kim_and_lou)
    }

    expect staff("desk kim") == before and not staff("desk lou").contains("Passed")
  })
}

test "whatever fails, a pass happens whole or not at all, and lasts if it was accepted" {
  set_time_limit(120s)
  in_office(() => {
    deliver_three_pleas()
    check_all_or_nothing("-o office pass 7 --reader kim --to lou", reads: ["-o office desk kim"])
  })
}

test "whatever fails in the worker, a passed letter ends on the colleague's desk alone" {
  set_time_limit(120s)
  in_office(() => {
    deliver_three_pleas()
    _ = staff("pass 9 --reader kim --to lou")
    _ = staff("pass 7 --reader kim --to luo")
    main_host().power_loss()
    command = "-o office work --once {kim_and_lou} --desk-size 1"
    simulate(() => { _ = run_command(command) })
    expect not letters_on_desk("kim").any(letter => letters_on_desk("lou").has(letter))

    expect run_command(command).exit_code == 0
    main_host().power_loss()
    expect letters_on_desk("kim") == [7]
      and staff("desk lou")
        == "letter 9 from w8@example.org, no campaign\n  Passed on by kim\n  + {passport}\n"
  })
}

test "a pass and another command at once act as if one ran after the other" {
  set_time_limit(120s)
  pass = "-o office pass 7 --reader kim --to lou"
  other = each("pass 7 --reader kim --to max", "close 7 --reader kim --as form", "strike 1 1")
  (first, second) = each((pass, "-o office {other}"), ("-o office {other}", pass))
  in_office(() => {
    deliver_three_pleas()
    check_concurrent(first, second, reads: ["-o office report", "-o office desk kim"])
  })
}

test "readers who swap letters at once, while the worker runs, each get the other's" {
  set_time_limit(120s)
  desk_size = each(2, 3)
  in_office(() => {
    deliver_three_pleas()
    simulate(only: [], () => {
      sim.set_max_delay(50ms)
      running = start_command("-o office work {kim_and_lou} --desk-size {desk_size}")
      passes = ["7 --reader kim --to lou", "9 --reader kim --to lou", "8 --reader lou --to kim"]
      codes = tasks.map(passes, arguments => run_command("-o office pass {arguments}").exit_code)
      expect becomes_true(1m, () => ["kim", "lou"].map(letters_on_desk) == [[8], [7, 9]])
      running.signal(:term)
      expect running.wait_for_exit(5s) == 0

      // On the smaller desks, the other passes can push letter 8 or 9 across before its own pass
      // comes. That one is then refused, and its letter names nobody.
      refused = codes.find(1)
      expect codes == match refused {
        some(1) if desk_size == 2 => [0, 1, 0]
        some(2) if desk_size == 2 => [0, 0, 1]
        else => [0, 0, 0]
      }

      expect staff("desk lou").contains("campaign 1\n  Passed on by kim\n")
      expect staff("desk lou").contains("no campaign\n  Passed on by kim\n") == (refused != 1)
      expect staff("desk kim").contains("Passed on by lou") == (refused != 2)
    })
  })
}

// Line 1 is "I am a [words].", and line 4 is the patient's sentence. Letters 1 to 6 have only jobs,
// letter 7 has that sentence and no job, and letters 8 to 12 have both.
pub fn deliver_patients() {
  jobs = ["nurse", "farmer", "teacher", "plumber", "student", "driver"]
  deliver(0, 6, writer => "I am a {jobs[writer]}. {rivers_form}")
  work_once()
  deliver(6, 7, _ => "{rivers_form} {patient}")
  deliver(7, 12, writer => "I am a {jobs[writer - 7]}. {rivers_form} {patient}")
  work_once()
}
