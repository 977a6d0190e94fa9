// What the tests in end_to_end/ share, and the tests of the command line as a whole. They all run
// the real main on a simulated machine.
import json
import server/scenarios {
  CommandResult, check_concurrent, main_host, read_file_bytes, run_command, start_command, wait,
  write_file,
}
import ./samples { patient, rivers_form, rivers_letter, with_plea }

with scenarios

pub fn in_office(scene: fn()) { scenarios.run(main, autostart: false, scene) }

// Runs a command that has to succeed, and returns what it prints.
pub fn staff(command: Str) -> Text {
  result = run_command("-o office {command}")
  expect (result.exit_code, result.stderr) == (0, "")
  result.stdout
}

pub fn work_once(options: Str = "--reader ann") { _ = staff("work --once {options}") }

pub fn expect_refusal(command: Str, message: Str) {
  expect run_command("-o office {command}")
    == CommandResult { exit_code: 1, stderr: "separator: {message}\n" }
}

pub fn address(writer: Int) -> Text { "w{writer}@example.org" }

// Returns a letter as a line of an inbox file. An `id` keeps it from being taken for a repeat.
pub fn letter_line(from: Str, body: Str, id: Str = "") -> Text {
  letter = json.object().put("from", from).put("body", body)
  (if id.is_empty() { letter } else { letter.put("id", id) }).finish() + "\n"
}

// The worker takes files in the order of their names.
pub fn deliver_file(name: Str, contents: [u8]) { write_file("office/inbox/{name}.jsonl", contents) }

// Delivers a letter from each of the writers `from..to`.
pub fn deliver(from: Int, to: Int, body: fn(Int) -> Text) {
  lines = List.filled_by(to - from, step => letter_line(address(from + step), body(from + step)))
  deliver_file(from.zero_pad(3), lines.join(""))
}

// Returns what each file in one of the office's folders holds.
pub fn files_in(folder: Str, name_start: Str = "") -> List<Text> {
  main_host().edit_disk((edit disk) => disk.files.filter_map((path, bytes) => {
    if path.contains("office/{folder}/{name_start}") { bytes.utf8_lossy() } else { none }
  }))
}

// Returns the counts in one row of the report.
pub fn counts(row: Int) -> List<Int> {
  staff("report").lines()[row].words().list()[1..].filter_map(word => word.to_int())
}

fn letter_headed_by(line: Str) -> Int? { (try line.strip_prefix("letter ")).cut(' ').0.to_int() }

pub fn letters_on_desk(reader: Str) -> List<Int> {
  staff("desk {reader}").lines().filter_map(line => letter_headed_by(line))
}

pub fn approve(campaign: Int, through: Int, reply: Str = "Thanks.") {
  expect run_command("-o office approve {campaign} --through {through}", input: reply)
    == CommandResult {}
}

// Returns the letters whose replies are in the outbox.
pub fn replied() -> List<Int> {
  files_in("outbox", "reply-").map(reply => json.parse(reply).at("letter").int()).sorted()
}

// Plays the mail system, which removes what it sends. Returns the letters that were answered.
pub fn collect_outbox() -> List<Int> {
  letters = replied()
  main_host().run_function(() => {
    for letter in letters {
      io.remove("office/outbox/reply-{letter}.json") catch e { panic("{e}") }
    }
  })

  letters
}

// Runs the worker after a crash. It says nothing, unless the crash tore the journal's last change.
pub fn recover() {
  journal = read_file_bytes("office/journal") else []
  result = run_command("-o office work --once --reader ann")
  expect result.exit_code == 0
  if result.stderr == "" {
    expect journal.is_empty() or journal.ends_with("\n")
    return
  }

  (message, some(kept)) = result.stderr.trim().cut_text("rejected/") else panic("{result.stderr}")
  expect message == "the journal's last change isn't whole, and is now in "
  expect read_file_bytes("office/rejected/{kept}") is some(torn)
    and not torn.is_empty()
    and journal.ends_with(torn)
}

// The models have few writers, so that the same one often writes again.
pub type Writer = Int where 0 <= it <= 3

// Returns the part of a reader's desk that's about each letter, by the letter's number.
pub fn desk_entries(reader: Str) -> Map<Int, Text> {
  var entries = Map<Int, Text>(), number = 0
  for line in staff("desk {reader}").lines() {
    number = letter_headed_by(line) else number
    entries.get_or_insert(number, "").add("{line}\n")
  }

  entries
}

// Tries to close the letter in a printout, and returns the exit code.
pub fn close_from(printout: Str, reader: Str, verdict: Verdict) -> Int {
  number = printout.words().list()[1]
  options = printout.cut_text("  Close it with").1?.trim() else ""
  run_command("-o office close {number} --reader {reader} --as {verdict.name} {options}").exit_code
}

// Line 1 is "I am a [words].", and line 4 is the patient's sentence. Letters 1 to 6 have only jobs,
// letter 7 has that sentence and no job, and letters 8 to 12 have both.
pub fn deliver_patients() {
  jobs = ["nurse", "farmer", "teacher", "plumber", "student", "driver"]
  deliver(0, 6, writer => "I am a {jobs[writer]}. {rivers_form}")
  work_once()
  deliver(6, 7, _ => "{rivers_form} {patient}")
  deliver(7, 12, writer => "I am a {jobs[writer - 7]}. {rivers_form} {patient}")
  work_once()
}

test "one worker runs at a time, and takes in mail until it's stopped" {
  in_office(() => {
    running = start_command("-o office work --reader ann")
    wait(2s)
    expect_refusal("work --reader bo", "another worker is running in this office")
    deliver(0, 1, writer => rivers_letter(writer))
    wait(2s)
    expect staff("rebuild 1") == rivers_letter(0)
    running.signal(:term)
    expect running.wait_for_exit(1s) == 0
  })
}

test "a wrong command line or folder is reported" {
  in_office(() => {
    expect run_command("-o office rebuild 0").exit_code == 2
    expect run_command("-o office work").exit_code == 2
    expect run_command("-o office work --reader ann --reader ann").exit_code == 2
    expect_refusal("rebuild 1", `"office/journal": no such file or folder`)
  })
}

table StaffCommand  | arguments: Str {
  close_as_form     | "close 1 --reader ann --as form"
  close_as_personal | "close 1 --reader ann --as personal"
  strike            | "strike 1 2"
  report            | "report"
}

test "two staff commands at once act as if one ran after the other" {
  set_time_limit(120s)
  (first, second) = (each(StaffCommand.all), each(StaffCommand.all))
  in_office(() => {
    deliver(0, 5, with_plea)
    work_once()
    check_concurrent("-o office {first.arguments}", "-o office {second.arguments}", reads: [
      "-o office report",
    ])
  })
}
