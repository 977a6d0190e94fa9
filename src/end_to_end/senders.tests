// Who counts as one sender, and how a letter's heading names them.
import server/scenarios { read_file }
import ../main {
  approve, counts, deliver, deliver_file, in_office, letter_line, replied, staff, work_once,
}
import ../samples { rivers_form, rivers_letter, with_plea }

with scenarios

test "a sender who writes again is counted once" {
  in_office(() => {
    deliver(0, 5, with_plea)
    deliver(3, 5, writer => rivers_letter(writer + 1))
    work_once()
    expect counts(1)[..2] == [5, 7]
  })
}

test "every spelling of a sender's address shares one form reply" {
  in_office(() => {
    deliver(0, 5, writer => rivers_letter(writer))
    deliver_file("again", letter_line("W1+again@Example.org", rivers_letter(1)))
    work_once()
    approve(1, through: 6)
    work_once()
    expect replied() == [1, 2, 3, 4, 5] and counts(1) == [5, 6, 0, 0, 0, 6, 0]
  })
}

test "an address with an accent is one sender, however the accent is encoded" {
  in_office(() => {
    deliver(0, 5, writer => rivers_letter(writer))
    lines = ["w@bücher.example", "w@xn--bcher-kva.example", "w@bu\u{308}cher.example"].map(
      from => letter_line(from, rivers_letter(1))
    )
    deliver_file("accents", lines.join(""))
    work_once()
    approve(1, through: 6)
    work_once()
    expect replied() == [1, 2, 3, 4, 5, 6] and counts(1)[..2] == [6, 8]
  })
}

test "a letter's heading has its writer's name" {
  in_office(() => {
    deliver(0, 6, _ => rivers_form)
    deliver_file("named", letter_line("Gus Young <gus@x.org>", "{rivers_form}\n\nVisa Expired"))
    work_once()
    heading = "letter 7 from Gus Young <gus@x.org>, campaign 1\n"
    expect staff("desk ann") == "{heading}  + Visa Expired\n"
    expect staff("show 7").starts_with(heading)
  })
}

// Each row has what may come before "<gus@x.org>" in `from`, and how a heading shows it.
const display_names: List<(Text, Text)> = [
  ("", ""),
  (" \t Gus  Young\u{a0}", "Gus Young "),
  (`"Young, Gus"`, `"Young, Gus"`),
  ("Zoë 李 ", "Zoë 李 "),
  ("Help me, my well is dry. ", "Help me, my well is dry. "),
  ("Ann <ann@x.org>, Gus ", "Ann <ann@x.org>, Gus "),
  ("Gus\r\nletter 9 from\u{2028}Ann ", "Gus letter 9 from Ann "),
  ("Gus\u{1b}[2J\u{202e} ", "Gus\u{fffd}[2J\u{fffd} "),
]

test "all of `from` is in the heading, on one safe line, and only its last address is elsewhere" {
  (sent, shown) = each(display_names)
  in_office(() => {
    deliver(0, 5, writer => rivers_letter(writer))
    deliver_file("named", letter_line("{sent}<gus@x.org> ", rivers_letter(0)))
    work_once()
    expect staff("show 6").lines()[0] == "letter 6 from {shown}<gus@x.org>, campaign 1"
    expect staff("rebuild 6") == rivers_letter(0) and staff("desk ann") == ""

    deliver_file("named", letter_line("gus@x.org", rivers_letter(1)))
    approve(1, through: 6)
    work_once()
    expect counts(1)[..2] == [6, 7] and replied() == [1, 2, 3, 4, 5, 6]
    expect read_file("office/outbox/reply-6.json")
      == `{"to":"gus@x.org","campaign":1,"letter":6,"body":"Thanks."}` + "\n"

    deliver_file("named", letter_line("{sent}<gus@x.org> ", "Hi."))
    work_once()
    expect staff("desk ann") == "letter 8 from {shown}<gus@x.org>, no campaign\n  + Hi.\n"
  })
}
