import ./regrouping

const slogan = "Save the old mill."

fn line(text: Str) -> Line { Line { parts: [:fixed(text)] } }

// An office with two campaigns that have the same wording.
fn mill_office() -> Office {
  var office = Office()
  for _ in 0..2 {
    office.apply(:discovered(Core { sentences: Map() }, [line(slogan)]))
  }

  office
}

fn Office.refile(edit self, index: Size, campaign: Size = 0) {
  template = @campaigns[campaign].template
  pieces = Separator(template).separate(@text(@letters[index]))
  @apply(:filed(index, Filing { campaign, known_lines: template.size, pieces }))
}

fn Office.post(edit self, sender: Str, text: Str, campaign: Size? = 0) {
  @apply(:received(Envelope { address: sender, sender, fingerprint: "{@letters.size}" }, text))
  if campaign is some(index) { @refile(@letters.size - 1, index) }
}

test "a letter stays the same as its template grows" {
  var office = mill_office()
  office.post("ann", "{slogan}  It's ours.")
  office.apply(:learned(0, [line("IT'S OURS!")]))
  expect office.text(office.letters[0]) == "{slogan}  It's ours."
  office.refile(0)
  expect office.text(office.letters[0]) == "{slogan}  It's ours."
}

test "differences that would change a letter are refused" {
  var office = mill_office()
  office.post("ann", "{slogan} Help me.")
  filing = Filing { campaign: 0, known_lines: 1, pieces: [:copied(0, [])] }
  expect office.apply(:filed(0, filing)) fails :inexact
  expect office.refile(0, campaign: 1) fails :other_campaign
}

test "a sender counts once in each campaign" {
  var office = mill_office()
  for sender in ["ann", "bo", "ann"] { office.post(sender, slogan) }
  office.post("ann", slogan, 1)
  expect office.senders(0).size == 2 and office.senders(1).size == 1
}

fn Office.approve_all(edit self, campaign: Size = 0) {
  @apply(:approved(campaign, Approval {
    reply: "Thanks.",
    lines: @campaigns[campaign].template.size,
  }))
}

fn Office.stages(self) -> List<Stage> { @letters.map(letter => @stage(letter)) }

test "differences that name a line or a campaign that isn't there are refused" {
  var office = mill_office()
  office.post("ann", slogan, none)
  pieces: List<Piece> = [each(Piece.copied(1, []), Piece.respelled(1, slogan))]
  expect office.apply(:filed(0, Filing { campaign: 0, known_lines: 1, pieces })) fails :no_such_line
  expect office.apply(:filed(0, Filing {
    campaign: 2,
    known_lines: 1,
    pieces,
  })) fails :no_such_campaign
}

test "a letter's differences stay as its reader saw them" {
  var office = mill_office()
  office.post("ann", "{slogan} My house flooded.")
  office.apply(:assigned(0, "kim"))
  office.apply(:closed(0, "kim", :form))
  office.apply(:learned(0, [line("My house flooded.")]))
  expect office.refile(0) fails :settled
  expect office.apply(:assigned(0, each(none, some("kim")))) fails :already_read
}

// Kim has closed Ann's letter, which has both of the template's lines and a plea.
fn closed_office() -> Office {
  var office = mill_office()
  office.apply(:learned(0, [line("Act now.")]))
  office.post("ann", "{slogan} Act now. My house flooded.")
  office.apply(:assigned(0, "kim"))
  office.apply(:closed(0, "kim", :personal))
  office
}

fn Office.split_off(edit self, letters: [Size], campaign: Size = 0) {
  @apply(:split(campaign, Phrase("any"), Set.of(letters)))
}

fn Office.merge_into(edit self, from: Size, to: Size) {
  for event in regrouping.merge(self, from, to).events { @apply(event) }
}

const kim_to_lou = Pass { reader: "kim", colleague: "lou" }

const homes: List<Line> = [
  Line { parts: [:fixed("I live in "), :blank(:name), :fixed(".")] },
  Line { parts: [:fixed("I live in "), :blank(:phrase), :fixed(".")] },
  Line { parts: [:fixed("I "), :blank(:phrase), :fixed(" in Dayton.")] },
]

// Each row has the indexes of the lines that its sentence fits.
table Saying | text: Str           | fits: Str {
  akron      | "I live in Akron."  | "01"
  fear       | "I live in fear."   | "1"
  dayton     | "I live in Dayton." | "012"
  work       | "I work in Dayton." | "2"
  plea       | "My well is dry."   | ""
}

type Sayings = List<Saying> where it.size <= 5

fn without(sayings: [Saying], at: Int) -> List<Saying> { sayings[..at] + sayings[at + 1..] }

// Whether each of the lines can be given a sentence of its own.
fn can_fill(lines: [Size], sayings: [Saying]) -> Bool {
  line = lines.first() else return true
  any at, saying in sayings {
    saying.fits.contains("{line}") and can_fill(lines[1..], without(sayings, at))
  }
}

test "a reader is shown exactly the sentences that the letter's lines could do without" (
  sayings: Sayings,
) {
  text = sayings.map(saying => saying.text).join(" ")
  pieces = Separator(homes).separate(text)
  var office = Office()
  office.apply(:discovered(Core { sentences: Map() }, homes))
  office.apply(:received(Envelope { address: "ann", sender: "ann", fingerprint: "" }, text))
  office.apply(:filed(0, Filing { campaign: 0, known_lines: homes.size, pieces }))

  lines = pieces.filter_map(piece => piece.line())
  spare = List.filled_by(sayings.size, at => at).filter(at => can_fill(lines, without(sayings, at)))
  expect office.sentences_to_read(office.letters[0]).join("|")
    == spare.map(at => sayings[at].text).join("|")
}
