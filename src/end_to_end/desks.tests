// What readers are handed, and what their desks show.
import sim
import tasks
import server/scenarios { becomes_true, start_command, wait }
import ../main {
  approve, deliver, deliver_patients, desk_entries, expect_refusal, in_office, letters_on_desk,
  replied, staff, work_once,
}
import ../samples { rivers_form, rivers_letter, with_plea }

with scenarios

test "plain copies leave a desk when their campaign emerges, and only additions stay" {
  in_office(() => {
    deliver(0, 4, with_plea)
    work_once()
    expect letters_on_desk("ann") == [1, 2, 3, 4]

    deliver(4, 5, with_plea)
    work_once()
    expect staff("desk ann") == "letter 1 from w0@example.org, campaign 1\n  + My well is dry.\n"
  })
}

test "desks are refilled as readers finish, and emptied when a reader leaves" {
  in_office(() => {
    deliver(0, 6, writer => "Case {writer} is stuck.")
    work_once("--reader ann --reader bo --desk-size 2")
    expect letters_on_desk("ann") == [1, 3] and letters_on_desk("bo") == [2, 4]

    expect_refusal("close 1 --reader bo --as personal", "that letter isn't on this reader's desk")
    expect_refusal(
      "close 1 --reader ann --as form",
      "that letter is in no campaign, so there's no form reply for it",
    )
    _ = staff("close 1 --reader ann --as personal")
    expect_refusal("close 1 --reader ann --as personal", "that letter has already been read")

    work_once("--reader bo --desk-size 4")
    expect letters_on_desk("ann") == [] and letters_on_desk("bo") == [2, 3, 4, 5]
  })
}

test "a letter can't send commands to a terminal" {
  in_office(() => {
    deliver(0, 1, _ => "Hi\u{1b}[2J")
    work_once()
    expect staff("show 1").ends_with("+ Hi\u{fffd}[2J\n")
  })
}

test "when an addition fits a blank that the letter has filled, the desk shows both sentences" {
  in_office(() => {
    deliver_patients()
    deliver(12, 13, _ => "I am a flood victim. {rivers_form} I am a nurse.")
    deliver(13, 14, _ => "I am a nurse. {rivers_form} My well is dry.")
    work_once()
    expect staff("desk ann") == """
      letter 13 from w12@example.org, campaign 1
        + I am a flood victim.
        + I am a nurse.
      letter 14 from w13@example.org, campaign 1
        + My well is dry.

      """
  })
}

test "a signature is shown beside an addition only if that stands in a signature's place too" {
  in_office(() => {
    deliver(0, 5, writer => rivers_letter(writer))
    deliver(5, 6, _ => "Sincerely,\nVisa Expired\n{rivers_letter(0)}")
    deliver(6, 7, _ => "Visa Expired\n{rivers_letter(0)}")
    work_once()
    expect desk_entries("ann")[6].ends_with("1\n  + Visa Expired\n  + Ann Lee\n")
    expect staff("desk ann").ends_with("campaign 1\n  + Visa Expired\n")
  })
}

test "readers work through every addition while mail comes in and replies go out" {
  set_time_limit(120s)
  in_office(() => {
    deliver(0, 5, with_plea)
    work_once()
    approve(1, through: 6)
    simulate(only: [], () => {
      // Left to itself, the simulation can hold one file call for seconds, past the deadlines here.
      sim.set_max_delay(50ms)
      running = start_command("-o office work --reader ann --reader bo --desk-size 1")
      deliver(5, 8, writer => "Case {writer} is stuck.")
      finished = tasks.map(["ann", "bo"], reader => read_for_a_while(reader))
      expect (finished[0] + finished[1]).sorted() == [1, 6, 7, 8]

      // The simulation slows each file operation, so the last replies may still be on their way.
      expect becomes_true(1m, () => replied().size == 4)
      running.signal(:term)
      expect running.wait_for_exit(5s) == 0
    })

    expect replied() == [2, 3, 4, 5]
  })
}

// Returns the letters that the reader closed.
fn read_for_a_while(reader: Str) -> List<Int> {
  var closed = List<Int>()
  for _ in 0..4 {
    wait(3s)
    letters = letters_on_desk(reader)
    expect letters.size <= 1
    for letter in letters { _ = staff("close {letter} --reader {reader} --as personal") }
    closed.append(letters)
  }

  closed
}
