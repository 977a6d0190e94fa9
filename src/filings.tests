fn line(text: Str) -> Line { Line { parts: [:fixed(text)] } }

fn with_struck(lines: [Size]) -> Campaign {
  template = ["One.", "Two.", "Three.", "Four."].map(text => line(text))
  Campaign { core: Core { sentences: Map() }, template, struck: Set.of(lines) }
}

// The first sentence is filed under line 2 and fits line 3. The second is under 0, and fits 1.
fn two_sentences() -> Filing {
  Filing {
    campaign: 0,
    known_lines: 4,
    pieces: [:copied(2, []), :spacing(" "), :copied(0, [])],
    overlaps: [Overlap { at: 2, line: 1 }, Overlap { at: 0, line: 3 }],
  }
}

test "a sentence counts as a line that it overlaps with only while that line is struck" {
  (asked, struck) = (each(0..4), each(0..4))
  expect with_struck([struck]).has_line_where(two_sentences(), line => line == asked)
    == (asked == 0 or asked == 2 or asked == struck)
  expect not with_struck([]).has_anything_to_read(two_sentences())
}

test "struck lines come in the order of the letter's sentences" {
  expect with_struck([0, 1, 2, 3]).struck_lines(two_sentences()).keys() == [2, 3, 0, 1]
}

test "a sentence is listed under a struck line that it overlaps with, unless its own is struck" {
  expect with_struck([0, 1, 3]).relisted_sentences(two_sentences()) == Map.of_pairs([(0, 3)])
}

test "a letter that's filed again gains just the struck lines that are new to a sentence" {
  campaign = with_struck([0, 1, 3])
  var earlier = two_sentences()
  expect campaign.struck_lines_gained(earlier, two_sentences())?.keys() == []

  earlier.pieces[2] = :added("One.")
  expect campaign.struck_lines_gained(earlier, two_sentences()) == Set.of([0, 1])
  expect campaign.struck_lines_gained(two_sentences(), earlier) is none
}
