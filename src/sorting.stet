// Learns campaigns from the office's letters, and revisits earlier letters as templates emerge.
import cores
import ./books
import ./discovery { Core, Unsorted }
import ./folders { Folders }
import ./learning { Quorum }
import ./moves
import ./office { Event, Filing, Letter, Office, is_to_read }
import ./templates { Piece, Separator }

// The other tasks get a turn after this many letters.
const batch_size = 200

// Files letters under the campaigns that an office knew after so many moves.
pub type Sorter { cores: List<Core>, separators: List<Separator>, moves: Size }

pub fn Sorter.new(office: Office) -> Sorter {
  claim result.separators.size == office.campaigns.size
  claim every index, campaign in office.campaigns {
    result.separators[index].template == campaign.template
      and result.separators[index] == Separator(campaign.template)
  }

  Sorter {
    cores: office.campaigns.map(campaign => campaign.core),
    separators: office.campaigns.map(campaign => Separator(campaign.template)),
    moves: office.moves.size,
  }
}

// A letter that's already in a campaign stays there.
pub fn Sorter.filing(self, office: Office, text: Str, known_campaign: Size? = none) -> Filing? {
  claim if known_campaign is some(known) { result is some(filing) and filing.campaign == known }

  // The differences are just those that the campaign's separator finds, additions and all.
  claim if result is some(filing) {
    filing.pieces == @separators[filing.campaign].separate_favoring(
      text,
      office.campaigns[filing.campaign].may_be_covered(),
    )
  }

  campaign = try (known_campaign else @campaign_for(office, text))
  separator = @separators[campaign]
  pieces = separator.separate_favoring(text, office.campaigns[campaign].may_be_covered())
  Filing { campaign, known_lines: separator.template.size, pieces }
}

fn Sorter.campaign_for(self, office: Office, text: Str) -> Size? {
  moves.follow(office.moves, try discovery.recognize(@cores, text), text)
}

// How many of the office's letters and moves have been learned from.
pub data Progress { letters: Size = 0, moves: Size = 0 }

// Learns what it can from all that's new since `before`, and returns how far that is.
pub fn study(folders: Folders, quorum: Quorum, before: Progress) -> Progress {
  now = books.ask(folders, office => Progress {
    letters: office.letters.size,
    moves: office.moves.size,
  })

  if now == before { return now }

  // After a split or merge, old letters have something new to teach.
  studied = if now.moves == before.moves { before.letters } else { 0 }

  // An earlier run may have stopped before it filed a new campaign's letters. They would be
  // discovered a second time.
  if studied == 0 { revisit(folders) }
  if find_campaigns(folders, quorum) { revisit(folders) }

  var has_grown = false
  for campaign in books.ask(folders, office => campaigns_since(office, studied)) {
    if grow_template(folders, campaign, quorum) { has_grown = true }
  }

  if has_grown { revisit(folders) }
  now
}

fn campaigns_since(office: Office, first_letter: Size) -> Set<Size> {
  Set.of(office.letters[first_letter..].filter_map(letter => letter.campaign()))
}

fn find_campaigns(folders: Folders, quorum: Quorum) -> Bool {
  pile = books.ask(folders, office => office.letters.filter_map(letter => {
    :whole(text) = letter.content else return none
    Unsorted { sender: letter.envelope.sender, text }
  }))

  found = cores.compute(() => discovery.discover(pile, quorum)) else fail NoAnswer {}
  books.change(folders, _ => found.map(each => Event.discovered(each.core, each.template)))
  not found.is_empty()
}

fn grow_template(folders: Folders, campaign: Size, quorum: Quorum) -> Bool {
  (template, letters, move_count) = books.ask(folders, office => {
    (office.campaigns[campaign].template, examples(office, campaign), office.moves.size)
  })

  texts = letters.map(letter => letter[..])
  lines = cores.compute(() => learning.new_lines(template, texts, quorum)) else fail NoAnswer {}
  if lines.is_empty() { return false }

  // If staff have split or merged meanwhile, the next round learns from the right letters.
  books.change(folders, office => {
    if office.moves.size == move_count { [:learned(campaign, lines)] } else { [] }
  })

  true
}

// Returns a sample of the campaign's letters, each from a different sender.
fn examples(office: Office, campaign: Size) -> List<Text> {
  var senders = Set<Text>(), firsts = List<Size>()
  for index, letter in office.letters {
    if letter.campaign() == campaign and senders.add(letter.envelope.sender) { firsts.push(index) }
  }

  learning.sample(firsts.size).map(at => office.text(office.letters[firsts[at]]))
}

// Separates again every letter that a new or longer template may account for.
fn revisit(folders: Folders) {
  count = books.ask(folders, office => office.letters.size)
  var sorter = books.ask(folders, office => Sorter(office))
  for start in 0..count by batch_size {
    books.change(folders, office => {
      // A letter is filed again with just the differences that the separator finds in it.
      claim every event in result {
        event is :filed(index, filing)
          and index < office.letters.size
          and filing.pieces == sorter.separators[filing.campaign].separate_favoring(
            office.text(office.letters[index]),
            office.campaigns[filing.campaign].may_be_covered(),
          )
      }

      // No struck line is lost on the way.
      claim every event in result {
        if event is :filed(index, filing)
            and index < office.letters.size
            and office.letters[index].content is :filed(earlier) {
          every piece in earlier.pieces {
            if piece is not :added(_) and is_to_read(office.campaigns[earlier.campaign], piece) {
              filing.pieces.has(piece)
            }
          }
        }
      }

      if sorter.moves != office.moves.size { sorter = Sorter(office) }
      var events = List<Event>()
      for index in start..min(start + batch_size, count) {
        letter = office.letters[index]
        if not is_worth_revisiting(office, letter) { continue }
        filing = sorter.filing(office, office.text(letter), letter.campaign()) else continue
        if keeps_struck_lines(office, letter, filing.pieces) { events.push(:filed(index, filing)) }
      }

      events
    })
  }
}

// Once a reader has judged a letter's additions, they stay as the reader saw them.
fn is_worth_revisiting(office: Office, letter: Letter) -> Bool {
  :filed(filing) = letter.content else return true
  not letter.is_read()
    and filing.known_lines < office.campaigns[filing.campaign].template.size
    and filing.pieces.any(piece => piece is :added(_))
}

// After a merge, one of the kept campaign's own lines may fit a sentence that has to be read.
fn keeps_struck_lines(office: Office, letter: Letter, pieces: [Piece]) -> Bool {
  :filed(filing) = letter.content else return true
  struck = office.campaigns[filing.campaign].struck
  if struck.is_empty() { return true }
  found = Set.of(pieces)
  filing.pieces.all(
    piece => piece.line() is not some(line) or not struck.has(line) or found.has(piece)
  )
}
