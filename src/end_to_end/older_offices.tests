// Offices that earlier builds wrote.
import server/scenarios { run_command, write_file }
import ../main { approve, counts, deliver, in_office, letters_on_desk, replied, staff, work_once }
import ../samples { patient, with_link }

with scenarios

// An earlier build wrote this. Kim closed letter 3, and then line 1 was struck, and that was
// undone.
const older_journal: [u8] = embed "../../test/older.journal"

test "an undo in an older journal still leaves its letters open" {
  in_office(() => {
    write_file("office/journal", older_journal)
    expect counts(1) == [5, 5, 1, 4, 0, 0, 0]
    expect staff("desk kim") == "letter 3 from p3@x.org, campaign 1\n  + My visa has expired.\n"
  })
}

test "a strike in an older journal can be undone, closing and all" {
  in_office(() => {
    write_file("office/journal", older_journal.trim_end().cut_last('\n').0 + "\n".bytes)
    expect letters_on_desk("kim") == [1, 2, 3, 4, 5]
    _ = staff("strike 1 1 --undo")
    expect counts(1) == [5, 5, 0, 4, 0, 0, 1] and staff("desk kim") == ""
  })
}

// An earlier build wrote this, with the same template and line 4 struck. It overlooked that
// sentence in letter 5, which it answered, in letter 6, which it answered once Kim had closed it,
// and in letter 7, which is on Kim's desk.
const hidden_pleas_journal: [u8] = embed "../../test/hidden_pleas.journal"

test "a struck sentence that an earlier build overlooked is to be read as soon as its office opens" {
  in_office(() => {
    write_file("office/journal", hidden_pleas_journal)
    if each(true, false) { approve(1, through: 4) }
    expect counts(1) == [8, 8, 5, 0, 0, 2, 1] and letters_on_desk("kim") == [4, 7, 8]
    expect staff("desk kim").contains("  + {patient}\n  + Call me.\n  Close it with --struck 4\n")
    expect run_command("-o office close 7 --reader kim --as form").exit_code == 1

    work_once("--reader kim")
    expect letters_on_desk("kim") == [4, 5, 6, 7, 8] and replied() == []

    _ = staff("strike 1 4 --undo")
    expect counts(1) == [8, 8, 2, 0, 1, 4, 1] and letters_on_desk("kim") == [7, 8]
  })
}

test "a desk in an older office shows both sentences too" {
  in_office(() => {
    write_file("office/journal", hidden_pleas_journal)
    expect staff("desk kim").ends_with("  + I am a flood victim.\n  + I am a cook.\n")
  })
}

// An earlier build wrote this, and learned three lines from two copies that were wrapped.
const wrapped_journal: [u8] = embed "../../test/wrapped.journal"

test "a campaign that an earlier build learned from wrapped copies still takes them" {
  in_office(() => {
    write_file("office/journal", wrapped_journal)
    deliver(0, 5, _ => with_link("\n"))
    work_once()
    expect staff("report").lines().size == 3 and counts(1) == [7, 7, 0, 7, 0, 0, 0]
  })
}
