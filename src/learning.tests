import ./samples { rivers_letter }

fn learn(template: [Line], count: Size, letter: fn(Int) -> Text) -> List<Line> {
  new_lines(template, Sample(count, writer => List.filled(1, letter(writer))), 5)
}

fn learn_from(senders: [List<Text>]) -> List<Line> {
  new_lines([], Sample(senders.size, at => senders[at]), 5)
}

fn shown(lines: [Line]) -> List<Text> { lines.map(line => line.filled([])) }

test "a template has the shared sentences and their blanks, and nobody's own words" {
  lines = learn([], each(5, 60), writer => {
    rivers_letter(writer, if writer == 0 { "My well is dry." } else { "" })
  })

  expect shown(lines) == [
    "Dear Senator Park,",
    "I am a [words] who lives in [Name].",
    "Our rivers supply the water that we drink.",
    "Please vote for the Clean Rivers Act this spring.",
    "Sincerely,",
    "[Name]",
  ]
}

test "fewer senders than the quorum teach nothing" {
  expect learn([], each(0..5), writer => rivers_letter(writer)).is_empty()
}

test "a sentence joins a template once a tenth of the senders write it" {
  template = learn([], 5, writer => rivers_letter(writer))
  writers = each(9, 10)
  lines = learn(template, 100, writer => {
    rivers_letter(writer, if writer < writers { "Fish are dying." } else { "" })
  })

  expect shown(lines).join("") == if writers == 10 { "Fish are dying." } else { "" }
}

test "a blank is found later if the first senders all filled it alike" {
  template = learn([], 5, _ => "I live in Dayton.")
  lines = learn(
    template,
    100,
    writer => "I live in {if writer < 6 { "Town{writer}" } else { "Dayton" }}.",
  )
  expect shown(template + lines) == ["I live in Dayton.", "I live in [Name]."]
}

test "one sender's edit opens no blank" {
  lines = learn([], 20, writer => "Save the old {if writer == 0 { "farm" } else { "mill" }} today.")
  expect shown(lines) == ["Save the old mill today."]
}

test "short pleas that begin alike aren't a line with a blank" {
  troubles = ["scared", "broke", "hungry", "cold", "alone", "stranded"]
  expect learn([], 6, writer => "I am {troubles[writer]}.").is_empty()
}

test "whatever the letters say, nothing is left to learn from them" (texts: List<Text>) {
  template = learn([], 6, writer => rivers_letter(writer, texts.join(" ")))
  expect learn(template, 6, writer => rivers_letter(writer, texts.join(" "))).is_empty()
}

test "names at the head of the letters open no blank for one writer's plea at the foot" {
  plea = each("Son Missing In Syria", "Foreclosed.")
  lines = learn([], 6, writer => {
    if writer == 0 { "Save the old mill.\n{plea}" } else { "Name{writer}\nSave the old mill." }
  })

  expect shown(lines) == ["Save the old mill.", "[Name]"]
  expect templates.Separator(lines).separate("Save the old mill.\n{plea}").has(:added(plea))
}

test "a subject is never taken for an opening name" {
  subject = each("Subject: Lost Passport", "Subject: Lost Passport\n\nVisa Expired")
  lines = learn([], 12, writer => {
    "{if writer < 6 { "Name{writer}" } else { "Subject: Case{writer}" }}\n\nSave the old mill."
  })

  expect shown(lines) == ["[Name]", "Save the old mill."]
  pieces = templates.Separator(lines).separate("{subject}\n\nSave the old mill.")
  expect pieces.filter_map(piece => piece.line()) == [1]
}

// The kinds of sentence that learning has to tell apart. Each stands on a line of its own.
type Saying = slogan | farewell | name | name_with_stop | town | own

fn Saying.by(self, writer: Int) -> Text {
  match self {
    :slogan => "Save the old mill."
    :farewell => "Sincerely,"
    :name => "Name{writer}"
    :name_with_stop => "Name{writer}."
    :town => "I live in Town{writer}."
    :own => "My case is {"very ".repeat(writer)}late."
  }
}

type Layout = List<Saying> where it.size <= 5
type Few = Int where 0 <= it <= 5

test "every line that's learned is one that a quorum of the letters use" (
  usual: Layout,
  odd: Layout,
  odd_writers: Few,
) {
  letters = List.filled_by(10, writer => {
    layout = if writer < odd_writers { odd } else { usual }
    layout.map(saying => saying.by(writer)).join("\n")
  })

  template = learn([], 10, writer => letters[writer])
  separator = templates.Separator(template)
  for line in 0..template.size {
    expect letters.count(text => separator.separate(text).any(piece => piece.line() == line)) >= 5
  }

  expect learn(template, 10, writer => letters[writer]).is_empty()
}

test "a campaign of long letters is still learned, blanks and all" {
  body =
    List.filled_by(60, point => "Point {point} is {"so ".repeat(point % 7 + 20)}clear.").join(" ")
  lines = learn([], 20, writer => "{body} Save the mill in Town{writer} now.")
  expect shown(lines).last() == "Save the mill in [Name] now."
}

// Returns a letter of these sentences, with one more put in at the index `at`.
fn letter_with(sentences: [Text], at: Int, extra: Str) -> Text {
  var all = copy sentences
  all.insert(at, extra)
  all.join("\n")
}

test "wherever the senders put their names, a name is a fill there and an addition elsewhere" {
  form: List<Text> = ["Dear Senator,", "Save the old mill.", "Sincerely,"]
  (usual, odd, margin) = (each(0..=3), each(0..=3), each("", "\n\n", "* * *\n"))
  separator = templates.Separator(learn([], 6, writer => letter_with(form, usual, "Name{writer}")))

  pieces = separator.separate(margin + letter_with(form, odd, "Visa Expired"))
  expect pieces.has(:added("Visa Expired")) == (odd != usual)
  expect pieces.count(piece => piece is :added(_)) == if odd == usual { 0 } else { 1 }

  // An addition before it takes it out of its place.
  late = separator.separate(letter_with(form, usual, "My well is dry.\nVisa Expired"))
  expect late.has(:added("Visa Expired"))
}

test "wherever the senders put their names, it takes a quorum and a tenth of them to open a blank" {
  (at, (count, enough), short_by) = (each(0..=1), each((10, 5), (100, 10)), each(0, 1))
  lines = learn([], count, writer => {
    letter_with(
      ["Save the old mill."],
      at,
      if writer < enough - short_by { "Name{writer}" } else { "" },
    )
  })

  expect shown(lines).has("[Name]") == (short_by == 0)
}

test "a sender who writes many edits opens no blank, even ahead of everyone else" {
  edits: List<Text> =
    ["farm", "barn", "school", "church", "bridge", "road"].map(word => "Save the old {word} today.")
  plain: List<Text> = ["Save the old mill today."]
  expect shown(learn_from(List.filled(1, edits) + List.filled(6, plain))) == plain
}

test "a line with a blank is learned from any of its senders' letters" {
  (count, at) = (each(5, 30, 500), each(0..3))
  senders = List.filled_by(count, writer => {
    var letters: List<Text> = ["Save the old mill.", "Save the old mill. Act now."]
    letters.insert(at, "Save the old mill. I live in Town{writer}.")
    letters
  })

  expect shown(learn_from(senders)).sorted()
    == ["Act now.", "I live in [Name].", "Save the old mill."]
}

test "lines with blanks that come in turn are all learned" {
  (count, wordings) = (each(100, 200, 1000), each(2..=5))
  starts = ["I live in", "We both farm near", "My home is", "Greetings to you from", "I vote at"]
  lines = learn([], count, writer => "{starts[writer % wordings]} Town{writer}.")
  expect shown(lines).sorted() == starts[..wordings].map(start => "{start} [Name].").sorted()
}

test "one sender's flood of letters keeps no line from being learned" {
  flood = List.filled_by(
    500,
    number => "Save the old mill. Help me {"now ".repeat(number % 50)}with {number}.",
  )
  others = List.filled_by(5, writer => List.filled(1, "Save the old mill. I live in Town{writer}."))
  expect shown(learn_from(List.filled(1, flood) + others))
    == ["Save the old mill.", "I live in [Name]."]
}
