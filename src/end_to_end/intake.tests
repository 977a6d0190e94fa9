// Taking mail in from the inbox.
import io
import tasks
import server/scenarios { main_host, run_command, start_command, wait, write_file }
import ../main {
  address, approve, counts, deliver, deliver_file, expect_refusal, files_in, in_office, letter_line,
  letters_on_desk, recover, staff, work_once,
}
import ../samples { rivers_form, with_plea }

with scenarios

test "a letter is taken in once, however often it's delivered" {
  in_office(() => {
    for _ in 0..2 {
      deliver_file("a", letter_line(address(0), " Hi.\r\n").repeat(2))
      work_once()
    }

    expect staff("rebuild 1") == " Hi.\r\n" and files_in("inbox").is_empty()
    expect_refusal("rebuild 2", "there's no letter with that number")
  })
}

test "lines that aren't letters are kept aside, and other files are left alone" {
  in_office(() => {
    deliver_file("a", "oops\n\n" + letter_line(address(0), "Hi."))
    write_file("office/inbox/b.jsonl.part", "half")
    result = run_command("-o office work --reader ann --once")
    expect result.exit_code == 0 and result.stderr.contains(`"a.jsonl", line 1: must be JSON`)
    expect files_in("rejected") == ["oops\n"] and files_in("inbox") == ["half"]
    expect staff("rebuild 1") == "Hi."
  })
}

test "a file with a stray field and a loosely typed letter is sorted, shown and approved" {
  in_office(() => {
    dated = `{"from": "gus@x.org", "body": "Hi.", "date": "2027-01-04"}` + "\n"
    signers = [
      ("nurse", "Ann Lee"),
      ("farmer", "Bo Diaz"),
      ("teacher", "Cy Wu"),
      ("plumber", "Di Fox"),
      ("student", ""),
    ]

    var lines = List<Text>()
    for writer, (job, name) in signers {
      lines.push(letter_line(address(writer), signed_letter(job, name)))
    }

    lines.insert(2, dated)
    deliver_file("a", lines.join(""))
    loose =
      "Dear Senator Park,\n\nI am a retired cook.  Our rivers supply the water that we drink. "
        + "My well is dry. PLEASE vote for the Clean Rivers Act this spring!\n\nSincerely,\nFlo Ray\n"
    deliver_file("named", letter_line("Flo Ray <Flo+news@x.org>", loose))
    result = run_command("-o office work --reader kim --once")
    expect (result.exit_code, result.stdout) == (0, "") and result.stderr.contains("rejected")
    expect files_in("rejected") == [dated] and staff("rebuild 6") == loose
    expect staff("show 6") == """
      letter 6 from Flo Ray <Flo+news@x.org>, campaign 1
        line 1
        line 2 [retired cook]
        line 3
        + My well is dry.
        line 4 as: PLEASE vote for the Clean Rivers Act this spring!
        line 5
        line 6 [Flo Ray]

      """

    // Only the letter without a signature does without line 6.
    approve(1, through: 5, reply: "Thank you for writing.\n")
    expect staff("report") == """
      campaign  senders  letters  to read  to approve  to send  replied  handled  wording
      1               6        6        1           4        1        0        0  please vote for the clean r…
      none            -        0        0           0        0        0        0

      """
  })
}

fn signed_letter(job: Str, name: Str) -> Text {
  "Dear Senator Park,\n\nI am a {job}. {rivers_form}\n\nSincerely,\n{name}"
}

test "a file of letters in another encoding is kept as it came" {
  in_office(() => {
    // A line of Punjabi in UTF-16, where every letter has a byte that looks like a line feed.
    utf16: List<u8> = [0xff, 0xfe, 0x05, 0x0a, 0x1c, 0x0a, 0x20, 0x0a, 0x0d, 0x00, 0x0a, 0x00]
    deliver_file("a", utf16)
    expect run_command("-o office work --reader ann --once").exit_code == 0
    expect files_in("rejected") == [utf16.utf8_lossy()] and files_in("inbox") == []
  })
}

test "every letter of a file that fills a batch is taken in once, and in order" {
  count = each(199, 200, 201)
  in_office(() => {
    lines = List.filled_by(count, writer => letter_line(address(writer), "{writer}")).join("")
    deliver_file(
      "a",
      lines + letter_line(address(0), "0") + letter_line(address(1), "Last.").trim(),
    )
    work_once()
    expect counts(1)[0] == count + 1
    expect staff("rebuild {count}") == "{count - 1}" and staff("rebuild {count + 1}") == "Last."
  })
}

test "a folder or a hidden file in the inbox holds up no mail" {
  in_office(() => {
    write_file("office/inbox/.a.jsonl", letter_line(address(0), "Hidden."))
    write_file("office/inbox/b.jsonl/inner.jsonl", letter_line(address(1), "Inner."))
    deliver_file("c", letter_line(address(2), "Hi."))
    work_once()
    expect counts(1)[0] == 1 and staff("rebuild 1") == "Hi." and files_in("inbox").size == 2
  })
}

test "a file is left in the inbox until its writer has closed it" {
  in_office(() => {
    work_once()
    _ = start_command("-o office work --reader ann")
    main_host().run_function(() => write_slowly() catch e { panic("{e}") })
    wait(2s)
    expect staff("rebuild 1") == "One." and staff("rebuild 2") == "Two."
  })
}

fn write_slowly() {
  file = io.open_to_write("office/inbox/a.jsonl")
  file.add(letter_line(address(0), "One."))
  _ = tasks.sleep(3s)
  file.add(letter_line(address(1), "Two."))
}

test "whatever fails, no letter is lost or taken in twice, and a campaign is found once" {
  set_time_limit(120s)
  in_office(() => {
    deliver(0, 5, with_plea)
    simulate(() => { _ = run_command("-o office work --once --reader ann") })
    recover()
    main_host().power_loss()
    expect counts(1) == [5, 5, 1, 4, 0, 0, 0] and staff("report").lines().size == 3
    expect staff("rebuild 1") == with_plea(0) and letters_on_desk("ann") == [1]
  })
}

test "whatever fails, every line of every file becomes a letter or is kept aside" {
  set_time_limit(120s)
  in_office(() => {
    deliver_file("a", letter_line(address(0), "One.") + "oops\n")
    deliver_file("b", letter_line(address(1), "Two."))
    simulate(() => { _ = run_command("-o office work --once --reader ann") })
    expect run_command("-o office work --once --reader ann").exit_code == 0
    main_host().power_loss()
    expect counts(1)[0] == 2
      and [staff("rebuild 1"), staff("rebuild 2")].sorted() == ["One.", "Two."]
    expect files_in("rejected").has("oops\n")

    // The power cut can bring back a file whose move was cut short by a kill. It adds nothing.
    expect run_command("-o office work --once --reader ann").exit_code == 0
    expect counts(1)[0] == 2 and files_in("inbox") == []
  })
}
