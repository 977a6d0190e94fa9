import ./blanks { Blank }
import ./templates { Separator }

fn fixed(text: Str) -> Line { Line { parts: [:fixed(text)] } }

fn town(start: Str = "I live in ", blank: Blank = :name) -> Line {
  Line { parts: [:fixed(start), :blank(blank), :fixed(".")] }
}

fn signature(after: Size) -> Line { Line { parts: [:blank(:name)], after } }

test "a template gains the lines that it lacks, in order, whatever their case and punctuation" {
  lines = [fixed("Three."), fixed("ONE!"), town("I LIVE, in "), fixed("Two.")]
  expect align(lines, [town(), fixed("One.")])
    == Alignment { targets: [2, 1, 0, 3], gained: [fixed("Three."), fixed("Two.")] }
}

test "another kind of blank, or its label spelled out, makes another line" {
  line = each(town(blank: :phrase), fixed("I live in [Name]."))
  expect align([line], [town()]).gained == [line]
}

test "a name is the same line only in the same place" {
  opening = Line { parts: [:blank(:name)], is_opening: true }
  lines = [opening, fixed("Love,"), signature(1), fixed("Yours,"), signature(3)]
  expect align(lines, [fixed("Yours,"), signature(0)])
    == Alignment { targets: [2, 3, 4, 0, 1], gained: [opening, fixed("Love,"), signature(3)] }
}

test "a line that a template has twice stays two lines" {
  expect align([town(), town()], [town(), town()]) == Alignment { targets: [0, 1] }
  expect align([town(), town()], [town()]) == Alignment { targets: [0, 1], gained: [town()] }
}

test "pieces that are carried over are those that the other template would find" {
  (from, to) = (
    [fixed("Act now."), town()],
    [town(each("I live in ", "I LIVE in ")), fixed(each("Act now.", "ACT NOW!"))],
  )
  letter = "{each("Act now.", "ACT NOW!", "act now")} I live in Akron. Help me."
  expect Separator(from).separate(letter).map(piece => carry_piece(piece, from, to, [1, 0]))
    == Separator(to).separate(letter)
}
