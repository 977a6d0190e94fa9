// Splitting and merging campaigns.
import sim
import server/scenarios {
  check_all_or_nothing, check_concurrent, read_file, start_command, wait, write_file,
}
import ../main {
  approve, collect_outbox, counts, deliver, expect_refusal, files_in, in_office, letters_on_desk,
  replied, staff, work_once,
}
import ../samples { night_train, pension }

with scenarios

const rivers_facts = "Our rivers supply the water that we drink. "
  + "Factories upstream have dumped waste into them for thirty years."

fn vote(side: Str) -> Text {
  "{rivers_facts} Please vote {side} the Clean Rivers Act this spring."
}

// Writers 0 to 4 are for the bill and 5 to 9 are against it, and they're taken for one campaign.
fn deliver_both_sides() {
  deliver(0, 10, writer => vote(if writer < 5 { "for" } else { "against" }))
  work_once()
}

test "a split gives the letters with the phrase a campaign and a reply of their own" {
  in_office(() => {
    deliver_both_sides()
    approve(1, through: 4)
    expect staff("split 1 --on 'Vote,  AGAINST'") == "letters moved to campaign 2: 5\n"
    expect staff("report").lines()[2].ends_with("  vote against")
    work_once()
    expect collect_outbox() == [1, 2, 3, 4, 5] and counts(2) == [5, 5, 0, 5, 0, 0, 0]

    approve(2, through: 4, reply: "Sorry.")
    work_once()
    expect replied() == [6, 7, 8, 9, 10] and staff("rebuild 6") == vote("against")
    expect read_file("office/outbox/reply-6.json")
      == `{"to":"w5@example.org","campaign":2,"letter":6,"body":"Sorry."}` + "\n"
  })
}

table BadSplit | arguments: Str          | message: Str {
  unknown      | "2 --on against"        | "there's no campaign with that number"
  empty        | "1 --on ''"             | "the phrase has no words"
  wordless     | "1 --on '… ?!'"         | "the phrase has no words"
  in_none      | "1 --on 'vote again'"   | "none of the campaign's letters has that phrase"
  in_all       | "1 --on 'clean rivers'" | "all of the campaign's letters have that phrase"
}

test "a split that's refused changes nothing" {
  bad = each(BadSplit.all)
  in_office(() => {
    deliver(10, 11, _ => "Let me vote again.")
    deliver_both_sides()
    journal = read_file("office/journal")
    expect_refusal("split {bad.arguments}", bad.message)
    expect read_file("office/journal") == journal
  })
}

test "a draft that was recorded before a crash still leaves after its letter has moved" {
  in_office(() => {
    deliver_both_sides()
    approve(1, through: 4)
    work_once()
    draft = read_file("office/outbox/reply-10.json") else panic("letter 10 was answered")
    _ = collect_outbox()
    write_file("office/outbox/.draft", draft)
    _ = staff("split 1 --on against")
    work_once()
    expect files_in("outbox") == [draft]
  })
}

test "later letters follow a split, and nobody is answered twice" {
  in_office(() => {
    deliver_both_sides()
    approve(1, through: 4)
    work_once()
    expect collect_outbox().size == 10

    deliver(0, 1, _ => vote("against"))
    deliver(5, 6, _ => vote("for"))
    deliver(10, 11, _ => vote("for"))
    deliver(11, 12, _ => vote("against").replace("vote ", "VOTE,  ") + " My well is dry.")
    deliver(6, 7, _ => vote("against") + " ")
    expect staff("split 1 --on 'Vote against'") == "letters moved to campaign 2: 5\n"
    work_once()
    expect collect_outbox() == [14]
    expect staff("report") == """
      campaign  senders  letters  to read  to approve  to send  replied  handled  wording
      1               7        7        0           0        0        7        0  factories upstream have dum…
      2               7        8        1           1        0        6        0  vote against
      none            -        0        0           0        0        0        0

      """
    expect staff("template 2") == """
      1. Our rivers supply the water that we drink.
      2. Factories upstream have dumped waste into them for thirty years.
      3. (unused) Please vote for the Clean Rivers Act this spring.
      4. Please vote against the Clean Rivers Act this spring.
      No reply is approved.

      """

    // Writer 0's answered letter stayed behind, and the others' came along.
    approve(2, through: 4)
    work_once()
    expect collect_outbox() == [11]
  })
}

// Two of the 21 writers add a sentence, which is under a tenth of them.
fn deliver_small_side() {
  deliver(
    0,
    21,
    writer => "Save the old mill by the river.{if writer < 2 { " Act now." } else { "" }}",
  )
  work_once("--reader ann --quorum 2")
}

test "a running worker learns from a new campaign's own letters, without new mail" {
  in_office(() => {
    deliver_small_side()
    _ = start_command("-o office work --reader ann --quorum 2")
    wait(3s)
    expect letters_on_desk("ann") == [1, 2]
    _ = staff("split 1 --on 'act now'")
    wait(3s)
    expect staff("template 2").contains("2. Act now.") and not staff("template 1").contains("Act")
    expect letters_on_desk("ann") == []
  })
}

// Campaigns 1 and 2 have six letters each, and the last three of each have the pension line. Writer
// 0 is in both.
fn deliver_two_towns() {
  deliver(0, 6, writer => night_train("Dayton") + if writer < 3 { "" } else { " {pension}" })
  work_once("--reader ann --quorum 3")
  deliver(0, 1, _ => night_train("Akron"))
  deliver(6, 11, writer => night_train("Akron") + if writer < 8 { "" } else { " {pension}" })
  work_once("--reader ann --quorum 3")
}

test "a merge brings letters, lines and strikes, and the kept campaign's reply stands" {
  in_office(() => {
    deliver_two_towns()
    approve(1, through: 3)
    _ = staff("strike 2 3")
    work_once()
    expect collect_outbox() == [1, 2, 3, 4, 5, 6]
    _ = staff("close 10 --reader ann --as personal --struck 3")

    expect staff("merge 2 --into 1") == "letters moved to campaign 1: 6\n"
    expect letters_on_desk("ann") == [11, 12] and staff("rebuild 7") == night_train("Akron")
    expect staff("report") == """
      campaign  senders  letters  to read  to approve  to send  replied  handled  wording
      1              11       12        5           2        0        4        1  i ride the night train from…
      none            -        0        0           0        0        0        0

      """
    expect staff("template 1") == """
      1. I ride the night train from Dayton to work every single week.
      2. Please keep it running.
      3. (struck) My pension has stopped.
      4. I ride the night train from Akron to work every single week.
      Approved through line 3: Thanks.

      """

    // A later letter follows, and writer 0 has had the reply already.
    deliver(11, 12, _ => night_train("Akron"))
    approve(1, through: 4)
    work_once()
    expect collect_outbox() == [8, 9, 13] and staff("report").lines().size == 3
  })
}

test "a command that names a merged campaign is told where it is now, and changes nothing" {
  command = each(
    "template 2",
    "approve 2 --through 1",
    "strike 2 1",
    "strike 2 1 --undo",
    "split 2 --on pension",
    "merge 2 --into 3",
    "merge 3 --into 2",
  )
  in_office(() => {
    deliver_two_towns()
    _ = staff("merge 2 --into 1")
    expect staff("split 1 --on akron") == "letters moved to campaign 3: 6\n"
    expect_refusal(command, "campaign 2 was merged into campaign 1")

    _ = staff("merge 1 --into 3")
    journal = read_file("office/journal")
    expect_refusal(command, "campaign 2 was merged into campaign 3")
    expect read_file("office/journal") == journal
  })
}

test "a merge that's refused changes nothing" {
  in_office(() => {
    deliver_two_towns()
    _ = staff("strike 1 1")
    journal = read_file("office/journal")
    expect_refusal("merge 1 --into 1", "a campaign can't be merged into itself")
    expect_refusal("merge 1 --into 3", "there's no campaign with that number")
    expect_refusal("merge 3 --into 1", "there's no campaign with that number")
    expect read_file("office/journal") == journal
  })
}

test "a running worker revisits merged letters, without new mail" {
  in_office(() => {
    deliver_two_towns()
    deliver(
      20,
      21,
      _ => "{night_train("Akron")} I ride the night train from Dayton to work every single week.",
    )
    _ = start_command("-o office work --reader ann")
    wait(3s)
    expect staff("desk ann").starts_with("letter 13 from w20@example.org, campaign 1\n")
    _ = staff("merge 1 --into 2")
    wait(3s)
    expect staff("desk ann") == ""
  })
}

table Correction | arguments: Str {
  split          | "split 2 --on pension"
  merge          | "merge 2 --into 1"
  merge_back     | "merge 1 --into 2"
}

test "whatever fails, a split or merge happens whole or not at all" {
  set_time_limit(120s)
  correction = each(Correction.split, :merge)
  in_office(() => {
    deliver_two_towns()
    _ = staff("strike 2 3")
    check_all_or_nothing("-o office {correction.arguments}", reads: [
      "-o office report",
      "-o office template 1",
    ])
  })
}

test "two splits or merges at once act as if one ran after the other" {
  set_time_limit(120s)
  (first, second) = (each(Correction.all), each(Correction.all))
  in_office(() => {
    deliver_two_towns()
    check_concurrent("-o office {first.arguments}", "-o office {second.arguments}", reads: [
      "-o office report",
    ])
  })
}

test "a split or merge can come at any point in the worker's round" {
  set_time_limit(120s)
  correction = each(Correction.split, :merge)
  in_office(() => {
    deliver_two_towns()

    // These teach each campaign a signature, which is tied to a line by its number.
    names = ["Ann Lee", "Bo Diaz", "Cy Wu"]
    deliver(20, 23, writer => "{night_train("Dayton")} Act now.\n\n{names[writer % 3]}")
    deliver(23, 26, writer => "{night_train("Akron")} {pension} Act now.\n\n{names[writer % 3]}")
    operation = each(1..=350)
    (_, moved) = sim.pause_at_file_operation(
      operation,
      500ms,  // If the worker has the journal, the command waits this long for its turn.
      () => work_once("--reader ann --quorum 3"),
      _ => staff(correction.arguments),
    )

    if operation == 350 { expect moved is none }  // So no operation was left out.
    if moved is none { return }
    work_once("--reader ann --quorum 3")
    expect letters_on_desk("ann") == []
    expect staff("template 1").count("Act now.") == 1 and staff("template 1").count("[Name]") == 1
    expect staff("report").lines()[1..].filter_map(row => row.words().list()[2].to_int())
      == if correction is :merge { [18, 0] } else { [9, 3, 6, 0] }
  })
}
