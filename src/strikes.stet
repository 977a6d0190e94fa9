// Finds the sentences that fit a struck line, though they're filed under another.
//
// What's found is saved as events, so reading the journal never has to compare sentences, and the
// changes that an earlier build made without this search still read back as they happened.
import ./office { Event, Office, Refusal, after_slip, differs_only_in_overlaps, is_live }
import ./templates { Overlap, Separator }

// Returns the events that strike a line. The search comes first, so that the strike does the same
// to every letter with a sentence that fits.
pub fn strike(office: Office, campaign: Size, line: Size) -> List<Event> {
  claim if succeeds and not office.campaigns[campaign].struck.has(line) {
    result[..result.size - 2] == search(office, campaign, Set.of([line]))
  }

  claim if succeeds {
    result.last_items(2) == [Event.struck(campaign, line), :searched(campaign)]
  }

  if line >= office.campaign(campaign).template.size { fail Refusal.no_such_line }
  is_new = not office.campaigns[campaign].struck.has(line)
  found = if is_new { search(office, campaign, Set.of([line])) } else { [] }
  found + [:struck(campaign, line), :searched(campaign)]
}

// Makes the searches that a merge or an earlier build has left undone, and returns their events.
pub fn catch_up(edit office: Office) -> List<Event> {
  var events = List<Event>()
  for campaign in office.unsearched {
    struck = office.campaigns[campaign].struck
    if struck.is_empty() { continue }
    events.append(search(office, campaign, struck))
    events.push(:searched(campaign))
  }

  for event in events { office.apply(event) }

  events
}

// Returns an event for each overlap with one of these lines that the office doesn't know of.
fn search(office: Office, campaign: Size, lines: Set<Size>) -> List<Event> {
  // No sentence that fits one of the lines is overlooked, in any of the campaign's letters.
  claim every index, letter in office.letters {
    if letter.content is :filed(filing) and filing.campaign == campaign {
      every overlap in Separator(office.campaigns[campaign].template)
          .overlaps(filing.pieces, lines) {
        filing.overlaps.has(overlap) or result.has(:overlapped(index, overlap))
      }
    }
  }

  claim every event in result {
    event is :overlapped(index, overlap)
      and index < office.letters.size
      and office.letters[index].content is :filed(filing)
      and filing.campaign == campaign
      and overlap.at < filing.pieces.size
      and overlap.line < office.campaigns[campaign].template.size
      and lines.has(overlap.line)
  }

  separator = Separator(office.campaigns[campaign].template)
  var events = List<Event>()
  for index, letter in office.letters {
    :filed(filing) = letter.content else continue
    if filing.campaign != campaign { continue }
    known = Set.of(filing.overlaps)
    for overlap in separator.overlaps(filing.pieces, lines) {
      if not known.has(overlap) { events.push(:overlapped(index, overlap)) }
    }
  }

  events
}

// The same as `after_slip`, with the search that comes before the strike.
pub fn after_search_and_slip(office: Office, campaign: Size, line: Size) -> Office {
  claim succeeds
    == (is_live(office.campaigns, campaign) and line < office.campaigns[campaign].template.size)

  // Every closed letter is as it was, but for overlaps with that line, which no longer count.
  claim if succeeds {
    every index, was in office.letters {
      if was.is_read() { differs_only_in_overlaps(was, result.letters[index]) }
    }
  }

  events = strike(office, campaign, line)
  var after = copy office
  for event in events[..events.size - 2] {
    invariant identical(after.campaigns, office.campaigns)
      and after.letters.size == office.letters.size
    invariant every index, was in office.letters {
      differs_only_in_overlaps(was, after.letters[index])
    }

    after.apply(event)
  }

  after_slip(after, campaign, line)
}
