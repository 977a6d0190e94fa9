import ./regrouping

const slogan = "Save the old mill."

fn line(text: Str) -> Line { Line { parts: [:fixed(text)] } }

// An office with two campaigns that have the same wording.
fn mill_office() -> Office {
  var office = Office()
  for _ in 0..2 {
    office.apply(:discovered(Core { sentences: Map() }, [line(slogan)]))
  }

  office
}

fn Office.refile(edit self, index: Size, campaign: Size = 0) {
  template = @campaigns[campaign].template
  pieces = Separator(template).separate(@text(@letters[index]))
  @apply(:filed(index, Filing { campaign, known_lines: template.size, pieces }))
}

fn Office.post(edit self, sender: Str, text: Str, campaign: Size? = 0) {
  @apply(:received(Envelope { address: sender, sender, fingerprint: "{@letters.size}" }, text))
  if campaign is some(index) { @refile(@letters.size - 1, index) }
}

test "a letter stays the same as its template grows" {
  var office = mill_office()
  office.post("ann", "{slogan}  It's ours.")
  office.apply(:learned(0, [line("IT'S OURS!")]))
  expect office.text(office.letters[0]) == "{slogan}  It's ours."
  office.refile(0)
  expect office.text(office.letters[0]) == "{slogan}  It's ours."
}

test "differences that would change a letter are refused" {
  var office = mill_office()
  office.post("ann", "{slogan} Help me.")
  filing = Filing { campaign: 0, known_lines: 1, pieces: [:copied(0, [])] }
  expect office.apply(:filed(0, filing)) fails :inexact
  expect office.refile(0, campaign: 1) fails :other_campaign
}

test "a sender counts once in each campaign" {
  var office = mill_office()
  for sender in ["ann", "bo", "ann"] { office.post(sender, slogan) }
  office.post("ann", slogan, 1)
  expect office.senders(0).size == 2 and office.senders(1).size == 1
}

fn Office.approve_all(edit self, campaign: Size = 0) {
  @apply(:approved(campaign, Approval {
    reply: "Thanks.",
    lines: @campaigns[campaign].template.size,
  }))
}

fn Office.stages(self) -> List<Stage> { @letters.map(letter => @stage(letter)) }

test "differences that name a line or a campaign that isn't there are refused" {
  var office = mill_office()
  office.post("ann", slogan, none)
  pieces: List<Piece> = [each(Piece.copied(1, []), Piece.respelled(1, slogan))]
  expect office.apply(:filed(0, Filing { campaign: 0, known_lines: 1, pieces })) fails :no_such_line
  expect office.apply(:filed(0, Filing {
    campaign: 2,
    known_lines: 1,
    pieces,
  })) fails :no_such_campaign
}

test "a letter's differences stay as its reader saw them" {
  var office = mill_office()
  office.post("ann", "{slogan} My house flooded.")
  office.apply(:assigned(0, "kim"))
  office.apply(:closed(0, "kim", :form))
  office.apply(:learned(0, [line("My house flooded.")]))
  expect office.refile(0) fails :settled
  expect office.apply(:assigned(0, each(none, some("kim")))) fails :already_read
}

// Kim has closed Ann's letter, which has both of the template's lines and a plea.
fn closed_office() -> Office {
  var office = mill_office()
  office.apply(:learned(0, [line("Act now.")]))
  office.post("ann", "{slogan} Act now. My house flooded.")
  office.apply(:assigned(0, "kim"))
  office.apply(:closed(0, "kim", :personal))
  office
}

fn Office.split_off(edit self, letters: [Size], campaign: Size = 0) {
  @apply(:split(campaign, Phrase("any"), Set.of(letters)))
}

fn Office.merge_into(edit self, from: Size, to: Size) {
  for event in regrouping.merge(self, from, to).events { @apply(event) }
}

const kim_to_lou = Pass { reader: "kim", colleague: "lou" }
