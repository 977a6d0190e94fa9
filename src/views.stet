// Words what staff see.
import printf
import unicode
import ./office { Letter, Office }

// Puts a stranger's text on one line, with nothing in it that a terminal would obey.
fn one_line(text: Str) -> Text { printf.replace_control_chars(unicode.words(text).join(" ")) }

pub fn report(office: Office) -> Text {
  var rows: List<List<Text>> = [["campaign", "senders", "letters", "wording"]]
  for index, campaign in office.campaigns {
    letters = office.letters.count(letter => letter.campaign() == index)
    wording = campaign.core.sentences.keys().max_by(key => key.size) else ""
    rows.push([
      "{index + 1}",
      "{office.senders(index).size}",
      "{letters}",
      unicode.truncate(one_line(wording), 40),
    ])
  }

  unicode.format_table(rows, [:left, :right, :right, :left])
}

pub fn template(office: Office, index: Size) -> Text {
  campaign = office.campaign(index)
  var text = ""
  for at, line in campaign.template { text.add("{at + 1}. {one_line(line.filled([]))}\n") }
  text
}

// Shows a letter's differences: the template lines that it uses, its fills and its own sentences.
pub fn differences(office: Office, index: Size) -> Text {
  letter = office.letter(index)
  var text = "{heading(office, index)}\n"
  :filed(filing) = letter.content else return text + "  + {one_line(office.text(letter))}\n"
  for piece in filing.pieces {
    match piece {
      :spacing(_) => {}
      :copied(line, fills) => {
        text.add("  line {line + 1}{fills.map(fill => " [{one_line(fill)}]").join("")}\n")
      }
      :respelled(line, spelling) => text.add("  line {line + 1} as: {one_line(spelling)}\n")
      :added(sentence) => text.add("  + {one_line(sentence)}\n")
    }
  }

  text
}

// Shows what a reader has to read. A letter that has turned out to be a plain copy is left out.
pub fn desk(office: Office, reader: Str) -> Text {
  var text = ""
  for index, letter in office.letters {
    if letter.reader() != reader or not office.needs_reader(letter) { continue }
    text.add("{heading(office, index)}\n")
    for addition in additions(letter) { text.add("  + {one_line(addition)}\n") }
  }

  text
}

fn additions(letter: Letter) -> List<Text> {
  match letter.content {
    :whole(text) => [text]
    :filed(filing) =>
      filing.pieces.filter_map(piece => if piece is :added(text) { text } else { none })
  }
}

fn heading(office: Office, index: Size) -> Text {
  letter = office.letters[index]
  campaign = letter.campaign().map(at => "campaign {at + 1}") else "no campaign"
  "letter {index + 1} from {one_line(letter.envelope.address)}, {campaign}"
}
