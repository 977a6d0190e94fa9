import ./templates { Separator }

const slogan = "Save the old mill."

fn line(text: Str) -> Line { Line { parts: [:fixed(text)] } }

// An office with two campaigns that have the same wording.
fn mill_office() -> Office {
  var office = Office()
  for _ in 0..2 {
    office.apply(:discovered(Core { sentences: Map() }, [line(slogan)]))
  }

  office
}

fn Office.refile(edit self, index: Size, campaign: Size = 0) {
  template = @campaigns[campaign].template
  pieces = Separator(template).separate(@text(@letters[index]))
  @apply(:filed(index, Filing { campaign, known_lines: template.size, pieces }))
}

fn Office.post(edit self, sender: Str, text: Str, campaign: Size? = 0) {
  @apply(:received(Envelope { address: sender, sender, fingerprint: "{@letters.size}" }, text))
  if campaign is some(index) { @refile(@letters.size - 1, index) }
}

test "a letter stays the same as its template grows" {
  var office = mill_office()
  office.post("ann", "{slogan}  It's ours.")
  office.apply(:learned(0, [line("IT'S OURS!")]))
  expect office.text(office.letters[0]) == "{slogan}  It's ours."
  office.refile(0)
  expect office.text(office.letters[0]) == "{slogan}  It's ours."
}

test "differences that would change a letter are refused" {
  var office = mill_office()
  office.post("ann", "{slogan} Help me.")
  filing = Filing { campaign: 0, known_lines: 1, pieces: [:copied(0, [])] }
  expect office.apply(:filed(0, filing)) fails :inexact
  expect office.refile(0, campaign: 1) fails :other_campaign
}

test "a sender counts once in each campaign" {
  var office = mill_office()
  for sender in ["ann", "bo", "ann"] { office.post(sender, slogan) }
  office.post("ann", slogan, 1)
  expect office.senders(0).size == 2 and office.senders(1).size == 1
}
