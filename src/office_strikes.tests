import ./strikes

test "a struck line holds back the form reply, however it's spelled, in its own campaign only" {
  var office = mill_office()
  office.post("ann", slogan)
  office.post("bo", "SAVE the old mill!")
  office.post("cy", slogan, 1)
  for campaign in 0..2 { office.approve_all(campaign) }
  office.apply(:struck(0, 0))
  office.post("di", slogan)
  expect office.stages() == [:needs_reader, :needs_reader, :reply_due, :needs_reader]
  expect office.apply(:replied(each(0, 1, 3))) fails :not_due
}

test "an undo in another campaign closes nothing" {
  var office = closed_office()
  for event in [Event.struck(0, 0), :struck(1, 0), :unstruck(1, 0)] { office.apply(event) }
  expect office.stages() == [:needs_reader]
}

test "a reopened letter that's found to have another struck line waits for that undo too" {
  var office = closed_office()
  office.apply(:learned(0, [line("My house flooded.")]))
  for number in [2, 0] { office.apply(:struck(0, number)) }
  office.refile(0)

  first = each(0, 2)
  office.apply(:unstruck(0, first))
  expect office.stages() == [:needs_reader]
  office.apply(:unstruck(0, 2 - first))
  expect office.stages() == [:handled]
}

test "no undo closes a letter that's found to have another addition" {
  var office = closed_office()
  office.apply(:struck(0, 0))
  pieces: List<Piece> = [:copied(0, []), :spacing(" "), :added("Act now. My house flooded.")]
  office.apply(:filed(0, Filing { campaign: 0, known_lines: 2, pieces }))
  office.apply(:unstruck(0, 0))
  expect office.stages() == [:needs_reader]
}

const any_mill = Line { parts: [:fixed("Save the "), :blank(:phrase), :fixed(" mill.")] }

fn Office.strike_fully(edit self, line: Size) {
  for event in strikes.strike(self, 0, line) { @apply(event) }
}

test "a strike does the same to a sentence that's filed under another line, and so does its undo" {
  var office = closed_office()
  office.apply(:learned(0, [any_mill]))
  office.post("bo", "{slogan} Help.")
  for event in [Event.assigned(1, "kim"), :passed(1, kim_to_lou), :assigned(1, "lou")] {
    office.apply(event)
  }

  for _ in 0..2 {
    office.strike_fully(2)
    expect office.stages() == [:needs_reader, :needs_reader]
    expect office.desk("lou") == [] and office.letters[1].pass is none
    office.apply(:unstruck(0, 2))
    expect office.stages() == [:handled, :needs_reader]
  }
}

test "a letter waits for approval of a struck line that it fits" {
  var office = mill_office()
  office.approve_all()
  office.post("ann", slogan)
  office.apply(:learned(0, [any_mill]))
  office.strike_fully(1)
  for event in [Event.assigned(0, "kim"), :closed(0, "kim", :form)] { office.apply(event) }
  expect office.stages() == [:needs_approval]
  office.approve_all()
  expect office.stages() == [:reply_due]
}

test "an overlap that's found late reopens a letter, unless its reader was given that sentence" {
  var office = mill_office()
  office.apply(:learned(0, [any_mill]))
  office.post("ann", "{slogan} Help.")
  was_given = each(true, false)
  if was_given { office.apply(:struck(0, 0)) }
  for event in [Event.struck(0, 1), :assigned(0, "kim"), :closed(0, "kim", :personal)] {
    office.apply(event)
  }

  _ = strikes.catch_up(edit office)
  expect office.stages() == [if was_given { Stage.handled } else { :needs_reader }]
  expect strikes.catch_up(edit office).is_empty()
}

test "an overlap that's found late overfills no desk" {
  var office = mill_office()
  office.post("ann", slogan, none)
  office.apply(:assigned(0, "kim"))
  office.refile(0)
  for event in [Event.learned(0, [any_mill]), :struck(0, 1)] { office.apply(event) }
  office.split_off([0])
  _ = strikes.catch_up(edit office)
  expect office.unread() == [0] and office.desk("kim") == []
}
