const rivers: List<Line> = [
  Line { parts: [:fixed("I am a "), :blank(:phrase), :fixed(" in "), :blank(:name), :fixed(".")] },
  Line { parts: [:fixed("Protect our rivers.")] },
  Line { parts: [:blank(:name)], after: 1 },
]

fn pieces_of(letter: Str) -> List<Piece> { Separator(rivers).separate(letter) }

fn additions(letter: Str) -> List<Text> {
  pieces_of(letter).filter(piece => piece is :added(_)).map(piece => piece.text(rivers))
}

test "a letter is separated into lines, fills and additions" {
  expect pieces_of("I am a nurse in St. Paul. My well is dry. PROTECT our rivers!\n\nAnn Lee") == [
    :copied(0, ["nurse", "St. Paul"]),
    :spacing(" "),
    :added("My well is dry."),
    :spacing(" "),
    :respelled(1, "PROTECT our rivers!"),
    :spacing("\n\n"),
    :copied(2, ["Ann Lee"]),
  ]
}

test "a sentence with any word changed is the writer's own" {
  sentence = each(
    "Protect our rivers and my son.",
    "Don't protect our rivers.",
    "Protect rivers.",
    "I am a nurse who lost her home in Dayton.",
    "I am a nurse in Dayton without heat.",
  )
  expect additions(sentence) == [sentence]
}

test "a signature takes one line, in its place" {
  expect additions("Visa Expired\nProtect our rivers.\nAnn Lee\nSon In Jail")
    == ["Visa Expired", "Son In Jail"]
  expect additions("Protect our rivers.\nForeclosed.") == ["Foreclosed."]
}

test "a subject isn't taken for a name" {
  line = Line { parts: [:fixed(subject_label), :blank(:name)] }
  expect Pattern(line).fills(Sentence("Subject: Lost Passport")) is none
}

test "any letter is rebuilt exactly" (before: Text, fill: Text, after: Text) {
  letter = "{before} I am a {fill} in Dayton. Protect our rivers.\n{after}"
  expect rebuild(rivers, pieces_of(letter)) == letter
}

test "a line with blanks fits once, so nobody writes a message a blank at a time" {
  expect additions("I am a nurse in Dayton. I am a widow in Debt.") == ["I am a widow in Debt."]
  expect additions("Protect our rivers. Protect our rivers.") == []
}

test "a plea is an addition wherever in a letter it's put" {
  letter = "I am a nurse in Dayton. Protect our rivers.\nAnn Lee"
  plea = each("help", "Help Me", "🆘", "帮帮我", "help@x.org")
  (gap, at) = (each(" ", "\n", ". ", "-", "\u{a0}"), each(0..=letter.size))
  expect additions("{letter[..at]}{gap}{plea}{gap}{letter[at..]}").any(text => text.contains(plea))
}

test "a plea that looks like a name is an addition unless it stands where the name does" {
  before = each("I am a nurse in Dayton.\n", "ann lee\n", "My well is dry.\n")
  expect additions("Protect our rivers.\n{before}SON MISSING IN SYRIA").last()
    == "SON MISSING IN SYRIA"
}

test "a sentence overlaps with each other line that it fits, and a name only in its place" {
  separator = Separator(
    rivers + [
      Line { parts: [:fixed("I am a widow in Debt.")] },
      Line { parts: [:fixed("Protect our "), :blank(:phrase), :fixed(".")] },
      Line { parts: [:blank(:name)], is_opening: true },
      Line { parts: [:fixed("Ann Lee")] },
    ]
  )

  pieces = separator.separate("I am a widow in Debt. Protect our rivers.\nAnn Lee\nAnn Lee")
  expect pieces.filter_map(piece => piece.line()) == [0, 1, 2, 6]
  expect separator.overlaps(pieces, Set.of([0, 1, 2, 3, 4, 5, 6])).map(each => (each.at, each.line))
    == [(0, 3), (2, 4), (4, 6)]
  expect pieces[2].under(separator.template, 4) == :copied(4, ["rivers"])
}
