// Kim had closed Ann's letter, got it again for a struck line, and has passed it to Lou.
fn passed_office() -> Office {
  var office = closed_office()
  for event in [Event.struck(0, 1), :assigned(0, "kim"), :passed(0, kim_to_lou)] {
    office.apply(event)
  }

  office
}

test "a passed letter leaves its desk, and is still to be read" {
  var office = passed_office()
  expect office.desk("kim") == [] and office.stages() == [:needs_reader]
  expect office.apply(:closed(0, "kim", :personal)) fails :not_on_desk
  expect office.apply(:passed(0, kim_to_lou)) fails :not_on_desk
}

test "a pass lasts until the letter has come to the colleague and left again" {
  var office = passed_office()
  for event in [Event.assigned(0, "max"), :struck(0, 0), :assigned(0, "kim")] {
    office.apply(event)
    expect office.letters[0].passed_by() is none
  }

  for _ in 0..2 { office.apply(:assigned(0, "lou")) }
  expect office.letters[0].passed_by() == "kim"

  office.apply(:unstruck(0, 0))
  office.apply(
    each(
      Event.assigned(0, none),
      :assigned(0, "max"),
      :struck(0, 0),
      :closed(0, "lou", :form),
      :unstruck(0, 1),
    )
  )
  expect office.letters[0].pass is none
}

test "an undo closes a passed letter as it was closed before" {
  var office = passed_office()
  office.apply(:unstruck(0, 1))
  expect office.letters == closed_office().letters
}

test "a pass follows its letter through a split and a merge" {
  var office = passed_office()
  if each(true, false) { office.apply(:assigned(0, "lou")) }
  office.split_off([0])
  office.merge_into(2, 1)
  expect office.letters[0].pass == kim_to_lou
}

test "a letter that has turned out to be a plain copy is on no desk, so it can't be passed" {
  var office = mill_office()
  office.post("ann", slogan, none)
  office.apply(:assigned(0, "kim"))
  office.refile(0)
  expect office.apply(:passed(0, kim_to_lou)) fails :not_on_desk
}
