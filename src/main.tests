// What the tests in end_to_end/ share, and the tests of the command line as a whole. They all run
// the real main on a simulated machine.
import json
import sim
import tasks
import server/scenarios {
  CommandResult, becomes_true, check_all_or_nothing, check_concurrent, main_host, read_file,
  read_file_bytes, run_command, start_command, wait, write_file,
}
import ./samples { patient, pension, rivers_form, rivers_letter, visa, with_plea }

with scenarios

pub fn in_office(scene: fn()) { scenarios.run(main, autostart: false, scene) }

// Runs a command that has to succeed, and returns what it prints.
pub fn staff(command: Str) -> Text {
  result = run_command("-o office {command}")
  expect (result.exit_code, result.stderr) == (0, "")
  result.stdout
}

pub fn work_once(options: Str = "--reader ann") { _ = staff("work --once {options}") }

pub fn expect_refusal(command: Str, message: Str) {
  expect run_command("-o office {command}")
    == CommandResult { exit_code: 1, stderr: "separator: {message}\n" }
}

pub fn address(writer: Int) -> Text { "w{writer}@example.org" }

// Returns a letter as a line of an inbox file. An `id` keeps it from being taken for a repeat.
pub fn letter_line(from: Str, body: Str, id: Str = "") -> Text {
  letter = json.object().put("from", from).put("body", body)
  (if id.is_empty() { letter } else { letter.put("id", id) }).finish() + "\n"
}

// The worker takes files in the order of their names.
pub fn deliver_file(name: Str, contents: [u8]) { write_file("office/inbox/{name}.jsonl", contents) }

// Delivers a letter from each of the writers `from..to`.
pub fn deliver(from: Int, to: Int, body: fn(Int) -> Text) {
  lines = List.filled_by(to - from, step => letter_line(address(from + step), body(from + step)))
  deliver_file(from.zero_pad(3), lines.join(""))
}

// Returns what each file in one of the office's folders holds.
pub fn files_in(folder: Str, name_start: Str = "") -> List<Text> {
  main_host().edit_disk((edit disk) => disk.files.filter_map((path, bytes) => {
    if path.contains("office/{folder}/{name_start}") { bytes.utf8_lossy() } else { none }
  }))
}

test "one worker runs at a time, and takes in mail until it's stopped" {
  in_office(() => {
    running = start_command("-o office work --reader ann")
    wait(2s)
    expect_refusal("work --reader bo", "another worker is running in this office")
    deliver(0, 1, writer => rivers_letter(writer))
    wait(2s)
    expect staff("rebuild 1") == rivers_letter(0)
    running.signal(:term)
    expect running.wait_for_exit(1s) == 0
  })
}

test "a wrong command line or folder is reported" {
  in_office(() => {
    expect run_command("-o office rebuild 0").exit_code == 2
    expect run_command("-o office work").exit_code == 2
    expect run_command("-o office work --reader ann --reader ann").exit_code == 2
    expect_refusal("rebuild 1", `"office/journal": no such file or folder`)
  })
}

// Returns the counts in one row of the report.
pub fn counts(row: Int) -> List<Int> {
  staff("report").lines()[row].words().list()[1..].filter_map(word => word.to_int())
}

fn letter_headed_by(line: Str) -> Int? { (try line.strip_prefix("letter ")).cut(' ').0.to_int() }

pub fn letters_on_desk(reader: Str) -> List<Int> {
  staff("desk {reader}").lines().filter_map(line => letter_headed_by(line))
}

pub fn approve(campaign: Int, through: Int, reply: Str = "Thanks.") {
  expect run_command("-o office approve {campaign} --through {through}", input: reply)
    == CommandResult {}
}

// Returns the letters whose replies are in the outbox.
pub fn replied() -> List<Int> {
  files_in("outbox", "reply-").map(reply => json.parse(reply).at("letter").int()).sorted()
}

// Plays the mail system, which removes what it sends. Returns the letters that were answered.
pub fn collect_outbox() -> List<Int> {
  letters = replied()
  main_host().run_function(() => {
    for letter in letters {
      io.remove("office/outbox/reply-{letter}.json") catch e { panic("{e}") }
    }
  })

  letters
}

// Runs the worker after a crash. It says nothing, unless the crash tore the journal's last change.
pub fn recover() {
  journal = read_file_bytes("office/journal") else []
  result = run_command("-o office work --once --reader ann")
  expect result.exit_code == 0
  if result.stderr == "" {
    expect journal.is_empty() or journal.ends_with("\n")
    return
  }

  (message, some(kept)) = result.stderr.trim().cut_text("rejected/") else panic("{result.stderr}")
  expect message == "the journal's last change isn't whole, and is now in "
  expect read_file_bytes("office/rejected/{kept}") is some(torn)
    and not torn.is_empty()
    and journal.ends_with(torn)
}

table StaffCommand  | arguments: Str {
  close_as_form     | "close 1 --reader ann --as form"
  close_as_personal | "close 1 --reader ann --as personal"
  strike            | "strike 1 2"
  report            | "report"
}

test "two staff commands at once act as if one ran after the other" {
  set_time_limit(120s)
  (first, second) = (each(StaffCommand.all), each(StaffCommand.all))
  in_office(() => {
    deliver(0, 5, with_plea)
    work_once()
    check_concurrent("-o office {first.arguments}", "-o office {second.arguments}", reads: [
      "-o office report",
    ])
  })
}

// The models have few writers, so that the same one often writes again.
pub type Writer = Int where 0 <= it <= 3

// Returns the part of a reader's desk that's about each letter, by the letter's number.
pub fn desk_entries(reader: Str) -> Map<Int, Text> {
  var entries = Map<Int, Text>(), number = 0
  for line in staff("desk {reader}").lines() {
    number = letter_headed_by(line) else number
    entries.get_or_insert(number, "").add("{line}\n")
  }

  entries
}

// Tries to close the letter in a printout, and returns the exit code.
pub fn close_from(printout: Str, reader: Str, verdict: Verdict) -> Int {
  number = printout.words().list()[1]
  options = printout.cut_text("  Close it with").1?.trim() else ""
  run_command("-o office close {number} --reader {reader} --as {verdict.name} {options}").exit_code
}

const passport = "My passport hasn't come, and I fly on Monday."
const kim_and_lou = "--reader kim --reader lou"

// Kim has letter 7, about a visa, and letter 9, which is in no campaign. Lou has letter 8.
fn deliver_three_pleas() {
  deliver(0, 6, _ => rivers_form)
  deliver(6, 9, writer => ["{rivers_form} {visa}", "{rivers_form} {pension}", passport][writer - 6])
  work_once(kim_and_lou)
  expect letters_on_desk("kim") == [7, 9] and letters_on_desk("lou") == [8]
}

test "a passed letter goes to the colleague, who alone can close it" {
  in_office(() => {
    deliver_three_pleas()
    before = [staff("report"), staff("show 7")]
    expect staff("pass 7 --reader kim --to lou") == ""
    work_once(kim_and_lou)
    expect staff("desk lou") == """
      letter 7 from w6@example.org, campaign 1
        Passed on by kim
        + {visa}
      letter 8 from w7@example.org, campaign 1
        + {pension}

      """
    expect staff("desk kim") == "letter 9 from w8@example.org, no campaign\n  + {passport}\n"
    expect [staff("report"), staff("show 7")] == before

    expect_refusal("close 7 --reader kim --as personal", "that letter isn't on this reader's desk")
    expect staff("close 7 --reader lou --as personal") == ""
  })
}

table BadPass | arguments: Str             | message: Str {
  unknown     | "10 --reader kim --to lou" | "there's no letter with that number"
  colleagues  | "8 --reader kim --to lou"  | "that letter isn't on this reader's desk"
  plain_copy  | "1 --reader kim --to lou"  | "that letter isn't on this reader's desk"
  closed      | "7 --reader kim --to lou"  | "that letter has already been read"
  to_oneself  | "9 --reader kim --to kim"  | "a reader can't pass a letter to themselves"
}

test "a pass that's refused changes nothing" {
  bad = each(BadPass.all)
  in_office(() => {
    deliver_three_pleas()
    _ = staff("close 7 --reader kim --as form")
    journal = read_file("office/journal")
    expect_refusal("pass {bad.arguments}", bad.message)
    expect read_file("office/journal") == journal
  })
}

test "a desk names the last reader who passed a letter, on one safe line" {
  in_office(() => {
    deliver_three_pleas()
    odd = "'Max\nletter 1\u{1b}[2J'"
    _ = start_command("-o office work {kim_and_lou} --reader {odd}")
    _ = staff("pass 9 --reader kim --to {odd}")
    wait(2s)
    _ = staff("pass 9 --reader {odd} --to kim")
    wait(2s)
    expect staff("desk {odd}") == ""
      and staff("desk kim")
        .ends_with("no campaign\n  Passed on by Max letter 1\u{fffd}[2J\n  + {passport}\n")
  })
}

test "a letter that has left the colleague's desk no longer says who passed it" {
  in_office(() => {
    deliver_three_pleas()
    _ = staff("pass 7 --reader kim --to lou")
    work_once(kim_and_lou)
    if each(true, false) { work_once("--reader kim") } else { _ = staff("strike 1 1") }
    work_once("--reader lou --desk-size 9")
    expect letters_on_desk("lou").has(7) and not staff("desk lou").contains("Passed")
  })
}

test "a pass overfills no desk, and leaves none idle" {
  in_office(() => {
    deliver_three_pleas()
    options = "{kim_and_lou} --desk-size 1"
    _ = staff("pass 9 --reader kim --to lou")
    expect letters_on_desk("lou") == [8]
    work_once(options)
    expect letters_on_desk("kim") == [7] and letters_on_desk("lou") == [9]

    // Lou has only a passed letter now, so the next one waits, while Kim has something else to
    // read.
    _ = staff("pass 7 --reader kim --to lou")
    work_once(options)
    expect letters_on_desk("kim") == [8] and letters_on_desk("lou") == [9]
    _ = staff("close 8 --reader kim --as personal")
    work_once(options)
    expect staff("desk kim") == "letter 7 from w6@example.org, campaign 1\n  + {visa}\n"

    _ = staff("close 9 --reader lou --as personal")
    work_once(options)
    expect staff("desk kim") == ""
      and staff("desk lou")
        == "letter 7 from w6@example.org, campaign 1\n  Passed on by kim\n  + {visa}\n"
  })
}

test "a letter that's passed to nobody in the pool is handed out as usual, and stays there" {
  in_office(() => {
    deliver_three_pleas()
    before = staff("desk kim")
    colleague = each("luo", "Lou", "''")
    _ = staff("pass 7 --reader kim --to {colleague}")
    for pool in [kim_and_lou, "{kim_and_lou} --reader {colleague}"] {
      work_once(pool)
      expect staff("desk kim") == before and staff("desk {colleague}") == ""
    }
  })
}

test "a pass is over if its letter has nothing left to read when the worker comes to it" {
  in_office(() => {
    deliver_three_pleas()
    _ = staff("strike 1 1")
    work_once(kim_and_lou)
    before = staff("desk kim")
    _ = staff("pass 2 --reader kim --to lou")
    for command in ["strike 1 1 --undo", "strike 1 1"] {
      _ = staff(command)
      work_once(kim_and_lou)
    }

    expect staff("desk kim") == before and not staff("desk lou").contains("Passed")
  })
}

test "whatever fails, a pass happens whole or not at all, and lasts if it was accepted" {
  set_time_limit(120s)
  in_office(() => {
    deliver_three_pleas()
    check_all_or_nothing("-o office pass 7 --reader kim --to lou", reads: ["-o office desk kim"])
  })
}

test "whatever fails in the worker, a passed letter ends on the colleague's desk alone" {
  set_time_limit(120s)
  in_office(() => {
    deliver_three_pleas()
    _ = staff("pass 9 --reader kim --to lou")
    _ = staff("pass 7 --reader kim --to luo")
    main_host().power_loss()
    command = "-o office work --once {kim_and_lou} --desk-size 1"
    simulate(() => { _ = run_command(command) })
    expect not letters_on_desk("kim").any(letter => letters_on_desk("lou").has(letter))

    expect run_command(command).exit_code == 0
    main_host().power_loss()
    expect letters_on_desk("kim") == [7]
      and staff("desk lou")
        == "letter 9 from w8@example.org, no campaign\n  Passed on by kim\n  + {passport}\n"
  })
}

test "a pass and another command at once act as if one ran after the other" {
  set_time_limit(120s)
  pass = "-o office pass 7 --reader kim --to lou"
  other = each("pass 7 --reader kim --to max", "close 7 --reader kim --as form", "strike 1 1")
  (first, second) = each((pass, "-o office {other}"), ("-o office {other}", pass))
  in_office(() => {
    deliver_three_pleas()
    check_concurrent(first, second, reads: ["-o office report", "-o office desk kim"])
  })
}

test "readers who swap letters at once, while the worker runs, each get the other's" {
  set_time_limit(120s)
  desk_size = each(2, 3)
  in_office(() => {
    deliver_three_pleas()
    simulate(only: [], () => {
      sim.set_max_delay(50ms)
      running = start_command("-o office work {kim_and_lou} --desk-size {desk_size}")
      passes = ["7 --reader kim --to lou", "9 --reader kim --to lou", "8 --reader lou --to kim"]
      codes = tasks.map(passes, arguments => run_command("-o office pass {arguments}").exit_code)
      expect becomes_true(1m, () => ["kim", "lou"].map(letters_on_desk) == [[8], [7, 9]])
      running.signal(:term)
      expect running.wait_for_exit(5s) == 0

      // On the smaller desks, the other passes can push letter 8 or 9 across before its own pass
      // comes. That one is then refused, and its letter names nobody.
      refused = codes.find(1)
      expect codes == match refused {
        some(1) if desk_size == 2 => [0, 1, 0]
        some(2) if desk_size == 2 => [0, 0, 1]
        else => [0, 0, 0]
      }

      expect staff("desk lou").contains("campaign 1\n  Passed on by kim\n")
      expect staff("desk lou").contains("no campaign\n  Passed on by kim\n") == (refused != 1)
      expect staff("desk kim").contains("Passed on by lou") == (refused != 2)
    })
  })
}

// Line 1 is "I am a [words].", and line 4 is the patient's sentence. Letters 1 to 6 have only jobs,
// letter 7 has that sentence and no job, and letters 8 to 12 have both.
pub fn deliver_patients() {
  jobs = ["nurse", "farmer", "teacher", "plumber", "student", "driver"]
  deliver(0, 6, writer => "I am a {jobs[writer]}. {rivers_form}")
  work_once()
  deliver(6, 7, _ => "{rivers_form} {patient}")
  deliver(7, 12, writer => "I am a {jobs[writer - 7]}. {rivers_form} {patient}")
  work_once()
}
