test "someone on both sides is owed the new campaign's reply only if their answered letter stayed" {
  var office = mill_office()
  for sender in ["ann", "ann", "bo", "bo", "bo"] { office.post(sender, slogan) }
  office.approve_all()
  for index in [0, 2] { office.apply(:replied(index)) }
  office.split_off([1, 2, 3])
  office.approve_all(2)
  expect office.due_replies() == [1]
  expect office.stages().count(stage => stage is :form_replied) == 4
}

test "a letter that's split off keeps its desk and its closing, even one that's set aside" {
  var office = closed_office()
  office.apply(:struck(0, 1))
  office.apply(:assigned(0, "lee"))
  office.split_off([0])
  office.apply(:unstruck(0, 1))
  expect office.desk("lee") == [0]
  office.apply(:unstruck(2, 1))
  expect office.stages() == [:handled]
}

test "a strike that a merge brings to a letter reopens it, until that's undone" {
  var office = closed_office()
  office.apply(:discovered(Core { sentences: Map() }, [line("ACT NOW!")]))
  office.apply(:struck(2, 0))
  (from, to, struck) = each((0, 2, 0), (2, 0, 1))
  office.merge_into(from, to)
  expect office.stages() == [:needs_reader]
  office.apply(:unstruck(to, struck))
  expect office.stages() == [:handled]
}

test "a closing that's set aside waits for the same line under its new number" {
  var office = closed_office()
  office.apply(:discovered(Core { sentences: Map() }, [line("Act now.")]))
  office.apply(:struck(0, 1))
  office.apply(:assigned(0, "lee"))
  office.merge_into(0, 2)
  office.apply(:unstruck(2, 1))
  expect office.desk("lee") == [0]
  office.apply(:unstruck(2, 0))
  expect office.stages() == [:handled]
}

test "the kept campaign owes no reply to someone whose answered letter the merged one once held" {
  var office = mill_office()
  office.post("ann", slogan)
  office.post("ann", slogan, 1)
  for campaign in 0..2 { office.approve_all(campaign) }
  office.apply(:replied(0))
  office.split_off([0])
  expect office.due_replies() == [1]
  office.merge_into(0, 1)
  expect office.stages() == [:form_replied, :form_replied]
}

test "a merge that would lose a line or a strike is refused" {
  var office = mill_office()
  expect office.apply(:merged(0, 1, each(List<Size>(), [1], [0, 0]))) fails Refusal.no_such_line
  office.apply(:struck(each(0, 1), 0))
  expect office.apply(:merged(0, 1, [0])) fails Refusal.other_strikes
}
