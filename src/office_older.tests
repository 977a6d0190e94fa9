test "undoing a strike closes a letter again, unless the undo is from an older journal" {
  var office = mill_office()
  office.post("ann", slogan, none)
  office.apply(:assigned(0, "kim"))
  office.apply(:closed(0, "kim", :personal))
  office.refile(0)
  expect office.stages() == [:handled]
  office.apply(:struck(0, 0))
  (undo, stage) = each((Event.unstruck(0, 0), Stage.handled), (:restored(0, 0), :needs_approval))
  office.apply(undo)
  expect office.stages() == [stage]

  // The line isn't struck now, so there's nothing more to undo.
  office.apply(:unstruck(0, 0))
  expect office.stages() == [stage]
}

test "a strike that an older journal undid doesn't keep a letter open" {
  var office = closed_office()
  for event in [Event.struck(0, 0), :struck(0, 1), :restored(0, 0)] { office.apply(event) }
  office.apply(:unstruck(0, 1))
  expect office.letters == closed_office().letters
}
