// Words what staff see.
import printf
import unicode
import ./filings { Campaign }
import ./office { Office, Stage }

// Puts a stranger's text on one line, with nothing in it that a terminal would obey.
fn one_line(text: Str) -> Text { printf.replace_control_chars(unicode.words(text).join(" ")) }

// A row for each campaign, and one for the letters that are in none.
pub fn report(office: Office) -> Text {
  var header: List<Text> = ["campaign", "senders", "letters"]
  for stage in Stage.all { header.push(stage.title) }
  var rows: List<List<Text>> = [header + ["wording"]]
  for index, campaign in office.campaigns {
    if campaign.merged_into is not none { continue }
    var row: List<Text> = ["{index + 1}", "{office.senders(index).size}"]
    row.append(letter_counts(office, index))
    row.push(unicode.truncate(one_line(wording(campaign)), 28))
    rows.push(row)
  }

  var unsorted: List<Text> = ["none", "-"]
  unsorted.append(letter_counts(office, none))
  rows.push(unsorted)
  unicode.format_table(rows, [:left] + List.filled(header.size - 1, unicode.Align.right) + [:left])
}

fn wording(campaign: Campaign) -> Text {
  if campaign.phrase is some(phrase) { return phrase.words.join(" ") }
  campaign.core.sentences.keys().max_by(key => key.size) else ""
}

// Returns the number of a campaign's letters, and then the number at each stage.
fn letter_counts(office: Office, campaign: Size?) -> List<Text> {
  var counts = List.filled(Stage.all.size, 0)
  for letter in office.letters {
    if letter.campaign() == campaign { counts[Int(office.stage(letter))] += 1 }
  }

  counts.insert(0, counts.sum())
  counts.map(count => "{count}")
}

pub fn template(office: Office, index: Size) -> Text {
  campaign = office.campaign(index)
  used = used_lines(office, index)
  var text = ""
  for at, line in campaign.template {
    struck = if campaign.struck.has(at) { "(struck) " } else { "" }
    unused = if used.has(at) { "" } else { "(unused) " }
    text.add("{at + 1}. {struck}{unused}{one_line(line.filled([]))}\n")
  }

  approval = campaign.approval else return text + "No reply is approved.\n"
  text + "Approved through line {approval.lines}: {one_line(approval.reply)}\n"
}

fn used_lines(office: Office, campaign: Size) -> Set<Size> {
  var lines = Set<Size>()
  for letter in office.letters {
    if letter.content is :filed(filing) and filing.campaign == campaign {
      relisted = office.campaigns[campaign].relisted_sentences(filing)
      for at, piece in filing.pieces {
        if (relisted.get(at) else piece.line()) is some(line) { lines.add(line) }
      }
    }
  }

  lines
}

// Shows a letter's differences: the template lines that it uses, its fills and its own sentences.
pub fn differences(office: Office, index: Size) -> Text {
  letter = office.letter(index)
  var text = "{heading(office, index)}\n"
  :filed(filing) = letter.content else return text + "  + {one_line(office.text(letter))}\n"
  campaign = office.campaigns[filing.campaign]
  relisted = campaign.relisted_sentences(filing)
  for at, piece in filing.pieces {
    match relisted.get(at).map(line => piece.under(campaign.template, line)) else piece {
      :spacing(_) => {}
      :copied(line, fills) => {
        text.add("  line {line + 1}{fills.map(fill => " [{one_line(fill)}]").join("")}\n")
      }
      :respelled(line, spelling) => text.add("  line {line + 1} as: {one_line(spelling)}\n")
      :added(sentence) => text.add("  + {one_line(sentence)}\n")
    }
  }

  text
}

// Shows what a reader has to read.
pub fn desk(office: Office, reader: Str) -> Text {
  var text = ""
  for index in office.desk(reader) {
    text.add("{heading(office, index)}\n")
    if office.letters[index].passed_by() is some(passer) {
      text.add("  Passed on by {one_line(passer)}\n")
    }

    for sentence in office.sentences_to_read(office.letters[index]) {
      text.add("  + {one_line(sentence)}\n")
    }

    options = office.struck_lines(office.letters[index]).map(line => "--struck {line + 1}")
    if not options.is_empty() { text.add("  Close it with {options.join(" ")}\n") }
  }

  text
}

fn heading(office: Office, index: Size) -> Text {
  letter = office.letters[index]
  campaign = letter.campaign().map(at => "campaign {at + 1}") else "no campaign"
  "letter {index + 1} from {one_line(letter.from())}, {campaign}"
}
