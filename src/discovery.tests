import ./samples { rivers_letter, trains_letter }

fn pile_of(count: Size, letter: fn(Int) -> Text) -> List<Unsorted> {
  List.filled_by(count, writer => Unsorted { sender: "{writer}@example.org", text: letter(writer) })
}

test "two campaigns that arrive mixed are told apart, despite a shared sentence" {
  thanks = "Thank you for your time."
  pile = pile_of(12, writer => {
    if writer % 2 == 0 { rivers_letter(writer, thanks) } else { trains_letter(writer, thanks) }
  })

  cores = discover(pile, 5).map(found => found.core)
  expect cores.size == 2
  expect recognize(cores, rivers_letter(20, "My well is dry.")) == 0
  expect recognize(cores, trains_letter(21)) == 1
  expect recognize(cores, "My passport is late. {thanks}") is none
  expect recognize(cores, "") is none
}

test "a campaign needs a quorum of different senders" {
  expect discover(pile_of(4, writer => rivers_letter(writer)), 5).is_empty()
  expect discover(pile_of(5, writer => rivers_letter(writer)), 5).size == 1
  expect discover(List.filled(50, Unsorted { sender: "ann", text: rivers_letter(0) }), 5).is_empty()
}

test "a campaign is found even if every sender adds a little" {
  troubles = ["Wells fail.", "I fish.", "It stinks here.", "Act now!", "My dog swims."]
  expect discover(pile_of(5, writer => rivers_letter(writer, troubles[writer])), 5).size == 1
}

test "personal letters with one footer aren't a campaign" {
  footer = "This message was sent through the contact form on the web site."
  pile = pile_of(30, writer => "My case has been {"very ".repeat(writer)}slow to move. {footer}")
  expect discover(pile, 5).is_empty()
}

test "a campaign that quotes a shorter one stays apart from it" {
  slogan = "Our rivers supply the water that we drink."
  pile = pile_of(10, writer => if writer < 5 { slogan } else { rivers_letter(writer) })
  cores = discover(pile, 5).map(found => found.core)
  expect recognize(cores, rivers_letter(0)) == 0 and recognize(cores, slogan) == 1
}
