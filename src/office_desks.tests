const homes: List<Line> = [
  Line { parts: [:fixed("I live in "), :blank(:name), :fixed(".")] },
  Line { parts: [:fixed("I live in "), :blank(:phrase), :fixed(".")] },
  Line { parts: [:fixed("I "), :blank(:phrase), :fixed(" in Dayton.")] },
]

// Each row has the indexes of the lines that its sentence fits.
table Saying | text: Str           | fits: Str {
  akron      | "I live in Akron."  | "01"
  fear       | "I live in fear."   | "1"
  dayton     | "I live in Dayton." | "012"
  work       | "I work in Dayton." | "2"
  plea       | "My well is dry."   | ""
}

type Sayings = List<Saying> where it.size <= 5

fn without(sayings: [Saying], at: Int) -> List<Saying> { sayings[..at] + sayings[at + 1..] }

// Whether each of the lines can be given a sentence of its own.
fn can_fill(lines: [Size], sayings: [Saying]) -> Bool {
  line = lines.first() else return true
  any at, saying in sayings {
    saying.fits.contains("{line}") and can_fill(lines[1..], without(sayings, at))
  }
}

test "a reader is shown exactly the sentences that the letter's lines could do without" (
  sayings: Sayings,
) {
  text = sayings.map(saying => saying.text).join(" ")
  pieces = Separator(homes).separate(text)
  var office = Office()
  office.apply(:discovered(Core { sentences: Map() }, homes))
  office.apply(:received(Envelope { address: "ann", sender: "ann", fingerprint: "" }, text))
  office.apply(:filed(0, Filing { campaign: 0, known_lines: homes.size, pieces }))

  lines = pieces.filter_map(piece => piece.line())
  spare = List.filled_by(sayings.size, at => at).filter(at => can_fill(lines, without(sayings, at)))
  expect office.sentences_to_read(office.letters[0]).join("|")
    == spare.map(at => sayings[at].text).join("|")
}
