// Finds the sentences that fit a struck line, though they're filed under another.
//
// What's found is saved as events, so reading the journal never has to compare sentences.
part proofs/strikes

import ./office { Event, Office, Refusal, differs_only_in_overlaps, has_such_line }
import ./templates { Overlap, Separator }

// Returns the events that strike a line. The search comes first, so that the strike does the same
// to every letter with a sentence that fits.
pub fn strike(office: Office, campaign: Size, line: Size) -> List<Event> {
  claim succeeds == has_such_line(office, campaign, line)
  claim if succeeds {
    result
      == search_before_strike(office, campaign, line)
        + [Event.struck(campaign, line), :searched(campaign)]
  }

  if line >= office.campaign(campaign).template.size { fail Refusal.no_such_line }
  search_before_strike(office, campaign, line) + [:struck(campaign, line), :searched(campaign)]
}

fn search_before_strike(office: Office, campaign: Size, line: Size) -> List<Event> {
  // A line that isn't struck already is always searched for.
  claim if not office.campaigns[campaign].struck.has(line) {
    result == search(office, campaign, Set.of([line]))
  }

  if office.campaigns[campaign].struck.has(line) { return [] }
  search(office, campaign, Set.of([line]))
}

// Makes the searches that a merge or an earlier build (office_older.stet) has left undone, and
// returns their events.
pub fn catch_up(edit office: Office) -> List<Event> {
  var events = List<Event>()
  for campaign in office.unsearched {
    struck = office.campaigns[campaign].struck
    if struck.is_empty() { continue }
    events.append(search(office, campaign, struck))
    events.push(:searched(campaign))
  }

  for event in events { office.apply(event) }

  events
}

// Returns an event for each overlap with one of these lines that the office doesn't know of.
fn search(office: Office, campaign: Size, lines: Set<Size>) -> List<Event> {
  // No sentence that fits one of the lines is overlooked, in any of the campaign's letters.
  claim every index, letter in office.letters {
    if letter.content is :filed(filing) and filing.campaign == campaign {
      every overlap in Separator(office.campaigns[campaign].template)
          .overlaps(filing.pieces, lines) {
        filing.overlaps.has(overlap) or result.has(:overlapped(index, overlap))
      }
    }
  }

  claim every event in result {
    event is :overlapped(index, overlap)
      and index < office.letters.size
      and office.letters[index].content is :filed(filing)
      and filing.campaign == campaign
      and overlap.at < filing.pieces.size
      and overlap.line < office.campaigns[campaign].template.size
      and lines.has(overlap.line)
  }

  separator = Separator(office.campaigns[campaign].template)
  var events = List<Event>()
  for index, letter in office.letters {
    :filed(filing) = letter.content else continue
    if filing.campaign != campaign { continue }
    known = Set.of(filing.overlaps)
    for overlap in separator.overlaps(filing.pieces, lines) {
      if not known.has(overlap) { events.push(:overlapped(index, overlap)) }
    }
  }

  events
}
