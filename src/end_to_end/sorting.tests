// Finding campaigns, learning their lines, and revisiting earlier letters.
import server/scenarios { start_command, wait }
import ../main {
  address, approve, counts, deliver, deliver_file, in_office, letter_line, letters_on_desk, replied,
  staff, work_once,
}
import ../samples { pension, rivers_form, rivers_letter, visa, with_link, with_plea }

with scenarios

test "earlier letters are revisited when their campaign emerges" {
  in_office(() => {
    _ = start_command("-o office work --reader ann")
    deliver(0, 4, with_plea)
    wait(5s)
    expect staff("show 1").contains("no campaign")

    deliver(4, 5, with_plea)
    wait(5s)
    expect staff("show 1").lines()[1..].join("\n") == """
        line 1
        line 2 [nurse] [Dayton]
        line 3
        + My well is dry.
        line 4
        line 5
        line 6 [Ann Lee]
      """
    for writer in 0..5 { expect staff("rebuild {writer + 1}") == with_plea(writer) }
  })
}

test "earlier letters are revisited when their template grows" {
  in_office(() => {
    deliver(0, 5, writer => rivers_letter(writer, if writer == 0 { "Act now." } else { "" }))
    work_once()
    expect staff("show 1").contains("+ Act now.")

    deliver(5, 9, writer => rivers_letter(writer, "Act now."))
    work_once()
    expect staff("template 1").contains("7. Act now.") and staff("show 1").contains("line 7\n")
  })
}

test "a template grows past a closed letter, which stays as its reader saw it" {
  in_office(() => {
    deliver(0, 5, writer => rivers_letter(writer, if writer == 0 { "Act now." } else { "" }))
    work_once()
    _ = staff("close 1 --reader ann --as form")
    deliver(5, 9, writer => rivers_letter(writer, "Act now."))
    work_once()
    expect staff("show 6").contains("line 7\n") and staff("show 1").contains("+ Act now.")
  })
}

const factories = "Factories upstream have dumped waste for thirty years."

test "a plea is still read after its letter is revisited" {
  in_office(() => {
    deliver(0, 5, _ => rivers_form)
    work_once("--reader kim")
    deliver(
      5,
      10,
      writer => "{rivers_form} {factories}{if writer == 7 { " My well is dry." } else { "" }}",
    )
    work_once("--reader kim")
    expect staff("template 1").contains("3. {factories}")
    expect staff("desk kim") == "letter 8 from w7@example.org, campaign 1\n  + My well is dry.\n"
  })
}

test "a desk has just a writer's own sentences, however often their letter is revisited" {
  set_time_limit(120s)
  (arrival, plea_at) = (each(0..4), each(0..=3))
  shared: List<Text> = [rivers_form, factories, "Act now."]
  var sentences = copy shared
  sentences.insert(plea_at, "My well is dry.")

  // Each wave of senders but the last teaches the office one more part of the letter.
  in_office(() => {
    for wave in 0..4 {
      if wave == arrival { deliver(99, 100, _ => sentences.join(" ")) }
      work_once()
      deliver(wave * 5, wave * 5 + 5, _ => shared.first_items(wave + 1).join(" "))
      work_once()
      if wave < arrival { continue }

      own = sentences.filter(sentence => not shared.first_items(wave + 1).has(sentence))
      expect staff("desk ann").lines()[1..].join("\n") == own.map(each => "  + {each}").join("\n")
    }
  })
}

test "a letter stays in its campaign when it fits a later one better" {
  in_office(() => {
    mill = "Save the old mill by the river."
    trains = "Riders deserve a railway that works. Fund passenger rail in the next budget."
    deliver(0, 5, writer => if writer == 0 { "{mill} {trains}" } else { mill })
    work_once()
    deliver(5, 10, _ => trains)
    deliver(10, 15, _ => "{mill} Act now.")
    work_once()
    expect counts(1)[..2] == [10, 10] and counts(2)[..2] == [5, 5]
  })
}

test "copies with a no-break space between their sentences are the same campaign" {
  in_office(() => {
    letter = "Save the old mill by the river. Our town has little else left."
    deliver(0, 5, _ => letter)
    work_once()
    deliver(0, 5, _ => letter.replace(". ", ".\u{a0} "))
    work_once()
    expect staff("report").lines().size == 3 and counts(1)[..3] == [5, 10, 0]
  })
}

test "copies that are wrapped around a long link are the same campaign" {
  in_office(() => {
    deliver(0, 5, _ => with_link(" "))
    if each(true, false) { work_once() }
    wrapped = each(1, 5)
    gap = each("\n", "\r\n")
    deliver(4, 4 + wrapped, _ => with_link(gap))
    work_once()
    expect staff("report").lines().size == 3
    expect counts(1) == [4 + wrapped, 5 + wrapped, 0, 5 + wrapped, 0, 0, 0]

    approve(1, through: 2)
    work_once()
    expect replied().size == 4 + wrapped
  })
}

test "a name that opens a letter isn't read, but a plea there or a name elsewhere is" {
  in_office(() => {
    names = ["Ann Lee", "Bo Diaz", "Cy Wu", "Di Fox", "Ed Kim", "Flo Hall"]
    deliver(0, 6, writer => "{names[writer]}\n\n{rivers_form}")
    deliver(6, 7, _ => "Gus Young\n\n{rivers_form}\n\nVisa Expired")
    deliver(7, 8, _ => "Help Me\n\n{rivers_form}")
    deliver(8, 9, _ => "{rivers_form}\n\nSon In Jail")
    work_once("--reader kim")
    expect staff("desk kim") == """
      letter 7 from w6@example.org, campaign 1
        + Visa Expired
      letter 8 from w7@example.org, campaign 1
        + Help Me
      letter 9 from w8@example.org, campaign 1
        + Son In Jail

      """
    expect staff("template 1").starts_with("1. [Name]\n")
  })
}

test "a sender who repeats a plea doesn't make it shared wording" {
  in_office(() => {
    deliver(0, 5, with_plea)
    work_once()
    again =
      List.filled_by(9, name => letter_line(address(0), rivers_letter(name, "My well is dry.")))
    deliver_file("again", again.join(""))
    work_once("--reader ann --desk-size 9")
    expect not staff("template 1").contains("well") and letters_on_desk("ann").size == 9
  })
}

const tuesday = "The vote is now set for Tuesday."

test "a sentence is learned from senders who have written before, but not from one who repeats it" {
  in_office(() => {
    deliver(0, 6, _ => rivers_form)
    work_once()
    deliver(0, 6, _ => "{rivers_form} {tuesday}")
    deliver(6, 7, _ => "{rivers_form} {pension}")
    again = List.filled_by(
      5,
      spaces => letter_line(address(7), "{rivers_form} {visa}{" ".repeat(spaces)}"),
    )
    deliver_file("again", again.join(""))
    work_once("--reader ann --desk-size 99")
    expect letters_on_desk("ann") == [13, 14, 15, 16, 17, 18]
    expect staff("template 1").ends_with("\n3. {tuesday}\nNo reply is approved.\n")
  })
}

test "senders who add their own words, and then send plain copies, make a campaign" {
  in_office(() => {
    deliver(0, 5, writer => "{rivers_form} My case has been {"very ".repeat(writer + 9)}slow.")
    work_once()
    deliver(0, 5, _ => rivers_form)
    work_once()
    expect counts(1) == [5, 10, 5, 5, 0, 0, 0]
  })
}

test "two subjects that strictly alternate are both learned" {
  count = each(100, 200, 1000)
  subjects = ["Fund our libraries", "Books matter here"]
  in_office(() => {
    deliver(0, count, writer => "Subject: {subjects[writer % 2]}\n\n{rivers_form}")
    work_once()
    expect counts(1) == [count, count, 0, count, 0, 0, 0]
  })
}
