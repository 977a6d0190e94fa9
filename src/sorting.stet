// Learns campaigns from the office's letters, and revisits earlier letters as templates emerge.
import cores
import ./books
import ./discovery { Core, Unsorted }
import ./filings { Campaign, Filing, counts_as }
import ./folders { Folders }
import ./learning { Quorum, Sample }
import ./moves
import ./office { Event, Letter, Office, recognize_by_older_cores }
import ./templates { Separator }

// The other tasks get a turn after this many letters.
const batch_size = 200

// Files letters under the campaigns that an office knew after so many moves.
pub type Sorter { cores: List<Core>, separators: List<Separator>, moves: Size }

pub fn Sorter.new(office: Office) -> Sorter {
  claim result.separators.size == office.campaigns.size
  claim every index, campaign in office.campaigns {
    result.separators[index].template == campaign.template
      and result.separators[index] == Separator(campaign.template)
  }

  Sorter {
    cores: office.campaigns.map(campaign => campaign.core),
    separators: office.campaigns.map(campaign => Separator(campaign.template)),
    moves: office.moves.size,
  }
}

// A letter that's already in a campaign stays there.
pub fn Sorter.filing(self, office: Office, text: Str, known_campaign: Size? = none) -> Filing? {
  claim if known_campaign is some(known) { result is some(filing) and filing.campaign == known }

  // The differences are just those that the campaign's separator finds, additions and all.
  claim if result is some(filing) {
    filing.pieces == @separators[filing.campaign].separate(text)
      and filing.overlaps == @separators[filing.campaign].overlaps(
        filing.pieces,
        office.campaigns[filing.campaign].struck,
      )
  }

  campaign = try (known_campaign else @campaign_for(office, text))
  separator = @separators[campaign]
  pieces = separator.separate(text)
  overlaps = separator.overlaps(pieces, office.campaigns[campaign].struck)
  Filing { campaign, known_lines: separator.template.size, pieces, overlaps }
}

fn Sorter.campaign_for(self, office: Office, text: Str) -> Size? {
  first = try (discovery.recognize(@cores, text) else recognize_by_older_cores(@cores, text))
  moves.follow(office.moves, first, text)
}

// How many of the office's letters and moves have been learned from.
pub data Progress { letters: Size = 0, moves: Size = 0 }

// Learns what it can from all that's new since `before`, and returns how far that is.
pub fn study(folders: Folders, quorum: Quorum, before: Progress) -> Progress {
  now = books.ask(folders, office => Progress {
    letters: office.letters.size,
    moves: office.moves.size,
  })

  if now == before { return now }

  // After a split or merge, old letters have something new to teach.
  studied = if now.moves == before.moves { before.letters } else { 0 }

  // An earlier run may have stopped before it filed a new campaign's letters. They would be
  // discovered a second time.
  if studied == 0 { revisit(folders) }
  if find_campaigns(folders, quorum) { revisit(folders) }

  var has_grown = false
  for campaign in books.ask(folders, office => campaigns_since(office, studied)) {
    if grow_template(folders, campaign, quorum) { has_grown = true }
  }

  if has_grown { revisit(folders) }
  now
}

fn campaigns_since(office: Office, first_letter: Size) -> Set<Size> {
  Set.of(office.letters[first_letter..].filter_map(letter => letter.campaign()))
}

fn find_campaigns(folders: Folders, quorum: Quorum) -> Bool {
  pile = books.ask(folders, office => office.letters.filter_map(letter => {
    :whole(text) = letter.content else return none
    Unsorted { sender: letter.envelope.sender, text }
  }))

  found = cores.compute(() => discovery.discover(pile, quorum)) else fail NoAnswer {}
  books.change(folders, _ => found.map(each => Event.discovered(each.core, each.template)))
  not found.is_empty()
}

fn grow_template(folders: Folders, campaign: Size, quorum: Quorum) -> Bool {
  (template, sample, move_count) = books.ask(folders, office => {
    (office.campaigns[campaign].template, sample_of(office, campaign), office.moves.size)
  })

  lines = cores.compute(() => learning.new_lines(template, sample, quorum)) else fail NoAnswer {}
  if lines.is_empty() { return false }

  // If staff have split or merged meanwhile, the next round learns from the right letters.
  books.change(folders, office => {
    if office.moves.size == move_count { [:learned(campaign, lines)] } else { [] }
  })

  true
}

fn sample_of(office: Office, campaign: Size) -> Sample {
  senders = office
    .letters_where(letter => letter.campaign() == campaign)
    .group_by(index => office.letters[index].envelope.sender)
    .values()
  Sample(senders.size, at => senders[at].map(index => office.text(office.letters[index])))
}

// Separates again every letter that a new or longer template may account for.
fn revisit(folders: Folders) {
  count = books.ask(folders, office => office.letters.size)
  var sorter = books.ask(folders, office => Sorter(office))
  for start in 0..count by batch_size {
    books.change(folders, office => {
      // A letter is filed again with just the differences that the separator finds in it.
      claim every event in result {
        event is :filed(index, filing)
          and index < office.letters.size
          and filing.pieces
            == sorter.separators[filing.campaign].separate(office.text(office.letters[index]))
          and filing.overlaps == sorter.separators[filing.campaign].overlaps(
            filing.pieces,
            office.campaigns[filing.campaign].struck,
          )
      }

      // No struck line is lost on the way.
      claim every event in result {
        if event is :filed(index, filing)
            and index < office.letters.size
            and office.letters[index].content is :filed(earlier) {
          campaign = office.campaigns[earlier.campaign]
          struck_texts(campaign, filing).has_all(struck_texts(campaign, earlier))
        }
      }

      if sorter.moves != office.moves.size { sorter = Sorter(office) }
      var events = List<Event>()
      for index in start..min(start + batch_size, count) {
        letter = office.letters[index]
        if not is_worth_revisiting(office, letter) { continue }
        filing = sorter.filing(office, office.text(letter), letter.campaign()) else continue
        if keeps_struck_lines(office, letter, filing) { events.push(:filed(index, filing)) }
      }

      events
    })
  }
}

// Once a reader has judged a letter's additions, they stay as the reader saw them.
fn is_worth_revisiting(office: Office, letter: Letter) -> Bool {
  :filed(filing) = letter.content else return true
  not letter.is_read()
    and filing.known_lines < office.campaigns[filing.campaign].template.size
    and filing.has_additions()
}

// A sentence may no longer fit its struck line, as when a signature loses its place in a merge.
fn keeps_struck_lines(office: Office, letter: Letter, filing: Filing) -> Bool {
  :filed(earlier) = letter.content else return true
  campaign = office.campaigns[earlier.campaign]
  struck_texts(campaign, filing).has_all(struck_texts(campaign, earlier))
}

// Returns each struck line that a letter has, with the sentence that counts as that line.
fn struck_texts(campaign: Campaign, filing: Filing) -> Set<(Size, Text)> {
  claim every piece in filing.pieces {
    if piece.line() is some(line) and campaign.struck.has(line) {
      result.has((line, piece.text(campaign.template)))
    }
  }

  claim every overlap in filing.overlaps {
    if campaign.struck.has(overlap.line) {
      result.has((overlap.line, filing.pieces[overlap.at].text(campaign.template)))
    }
  }

  claim every (line, text) in result {
    any at, piece in filing.pieces {
      counts_as(filing, at, line) and piece.text(campaign.template) == text
    }
  }

  var found = Set<(Size, Text)>()
  for sentence in campaign.struck_sentences(filing) {
    found.add((sentence.line, filing.pieces[sentence.at].text(campaign.template)))
  }

  found
}
