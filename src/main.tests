// These tests run the real main on a simulated machine.
import json
import server/scenarios { CommandResult, main_host, run_command, start_command, wait, write_file }
import ./samples { rivers_letter }

with scenarios

fn in_office(scene: fn()) { scenarios.run(main, autostart: false, scene) }

// Runs a command that has to succeed, and returns what it prints.
fn staff(command: Str) -> Text {
  result = run_command("-o office {command}")
  expect (result.exit_code, result.stderr) == (0, "")
  result.stdout
}

fn expect_refusal(command: Str, message: Str) {
  expect run_command("-o office {command}")
    == CommandResult { exit_code: 1, stderr: "separator: {message}\n" }
}

fn letter_line(writer: Int, body: Str) -> Text {
  json.object().put("from", "w{writer}@example.org").put("body", body).finish() + "\n"
}

// Delivers a letter from each of the writers `from..to`.
fn deliver(from: Int, to: Int, body: fn(Int) -> Text) {
  lines = List.filled_by(to - from, step => letter_line(from + step, body(from + step)))
  write_file("office/inbox/{from.zero_pad(3)}.jsonl", lines.join(""))
}

// Returns what each file in one of the office's folders holds.
fn files_in(folder: Str) -> List<Text> {
  main_host().edit_disk((edit disk) => disk.files.filter_map((path, bytes) => {
    if path.contains("office/{folder}/") { bytes.utf8_lossy() } else { none }
  }))
}

test "a letter is taken in once, however often it's delivered" {
  in_office(() => {
    for _ in 0..2 {
      write_file("office/inbox/a.jsonl", letter_line(0, " Hi.\r\n").repeat(2))
      _ = staff("work --once")
    }

    expect staff("rebuild 1") == " Hi.\r\n" and files_in("inbox").is_empty()
    expect_refusal("rebuild 2", "there's no letter with that number")
  })
}

test "lines that aren't letters are kept aside, and other files are left alone" {
  in_office(() => {
    write_file("office/inbox/a.jsonl", "oops\n\n" + letter_line(0, "Hi."))
    write_file("office/inbox/b.jsonl.part", "half")
    result = run_command("-o office work --once")
    expect result.exit_code == 0 and result.stderr.contains(`"a.jsonl", line 1: must be JSON`)
    expect files_in("rejected") == ["oops\n"] and files_in("inbox") == ["half"]
    expect staff("rebuild 1") == "Hi."
  })
}

test "one worker runs at a time, and takes in mail until it's stopped" {
  in_office(() => {
    running = start_command("-o office work")
    wait(2s)
    expect_refusal("work", "another worker is running in this office")
    deliver(0, 1, writer => rivers_letter(writer))
    wait(2s)
    expect staff("rebuild 1") == rivers_letter(0)
    running.signal(:term)
    expect running.wait_for_exit(1s) == 0
  })
}

test "a wrong command line or folder is reported" {
  in_office(() => {
    expect run_command("-o office rebuild 0").exit_code == 2
    expect_refusal("rebuild 1", `"office/journal": no such file or folder`)
  })
}

fn with_plea(writer: Int) -> Text {
  rivers_letter(writer, if writer == 0 { "My well is dry." } else { "" })
}

// Returns the counts in one row of the report.
fn counts(row: Int) -> List<Int> {
  staff("report").lines()[row].words().list()[1..].filter_map(word => word.to_int())
}

test "earlier letters are revisited when their campaign emerges" {
  in_office(() => {
    _ = start_command("-o office work")
    deliver(0, 4, with_plea)
    wait(5s)
    expect staff("show 1").contains("no campaign")

    deliver(4, 5, with_plea)
    wait(5s)
    expect staff("show 1").lines()[1..].join("\n") == """
        line 1
        line 2 [nurse] [Dayton]
        line 3
        + My well is dry.
        line 4
        line 5
        line 6 [Ann Lee]
      """
    for writer in 0..5 { expect staff("rebuild {writer + 1}") == with_plea(writer) }
  })
}

test "earlier letters are revisited when their template grows" {
  in_office(() => {
    deliver(0, 5, writer => rivers_letter(writer, if writer == 0 { "Act now." } else { "" }))
    _ = staff("work --once")
    expect staff("show 1").contains("+ Act now.")

    deliver(5, 9, writer => rivers_letter(writer, "Act now."))
    _ = staff("work --once")
    expect staff("template 1").contains("7. Act now.") and staff("show 1").contains("line 7\n")
  })
}

test "a letter can't send commands to a terminal" {
  in_office(() => {
    deliver(0, 1, _ => "Hi\u{1b}[2J")
    _ = staff("work --once")
    expect staff("show 1").ends_with("+ Hi\u{fffd}[2J\n")
  })
}

test "a sender who writes again is counted once" {
  in_office(() => {
    deliver(0, 5, with_plea)
    deliver(3, 5, writer => rivers_letter(writer + 1))
    _ = staff("work --once")
    expect counts(1)[..2] == [5, 7]
  })
}
