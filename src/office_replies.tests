test "a sender's form reply closes their copies, but not their plea or another campaign's letter" {
  var office = mill_office()
  for text in [slogan, slogan, "Save the old mill. Help me."] { office.post("ann", text) }
  office.post("ann", slogan, 1)
  expect office.apply(:replied(0)) fails :not_due

  for campaign in 0..2 { office.approve_all(campaign) }
  office.apply(:replied(0))
  expect office.stages() == [:form_replied, :form_replied, :needs_reader, :reply_due]
  expect office.apply(:replied(each(0..3))) fails :not_due
}

test "wording that's learned after an approval needs another" {
  var office = mill_office()
  office.post("ann", slogan)
  office.post("bo", "{slogan} My house flooded.")
  office.approve_all()
  office.apply(:learned(0, [line("My house flooded.")]))
  office.refile(1)
  expect office.stages() == [:reply_due, :needs_approval]
  office.approve_all()
  expect office.stages() == [:reply_due, :reply_due]
}

test "an approval needs a reply, and can't cover lines that aren't there yet" {
  var office = mill_office()
  expect office.apply(:approved(0, Approval { reply: "Thanks.", lines: 2 })) fails :no_such_line
  expect office.apply(:approved(0, Approval { reply: " \n", lines: 1 })) fails :blank_reply
}
