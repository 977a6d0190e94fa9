import ./discovery { Core }
import ./filings { Filing }
import ./mail { Envelope }
import ./templates { Line, Piece }

test "a line is unused if none of its own campaign's letters has it, however it's spelled" {
  lines = ["One.", "Two.", "Three."].map(text => Line { parts: [:fixed(text)] })
  var office = Office()
  for index, piece in [Piece.respelled(0, "ONE!"), :copied(1, [])] {
    office.apply(:discovered(Core { sentences: Map() }, lines))
    envelope = Envelope { address: "ann", sender: "ann", fingerprint: "{index}" }
    office.apply(:received(envelope, piece.text(lines)))
    office.apply(:filed(index, Filing { campaign: index, known_lines: 3, pieces: [piece] }))
  }

  office.apply(:struck(0, 2))
  expect template(office, 0) == """
    1. One.
    2. (unused) Two.
    3. (struck) (unused) Three.
    No reply is approved.

    """
}
