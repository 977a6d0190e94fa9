// Nothing here runs. It plays out a slip, in which staff strike a line and undo that at once, on a
// copy of the office, so that claims can be made about what it leaves.
part of strikes

// The claim on `strike` says that its events are the search, and then the two that come next here.
pub fn after_slip(office: Office, campaign: Size, line: Size) -> Office {
  claim succeeds == has_such_line(office, campaign, line)

  // Every closed letter is as it was, but for overlaps with that line, which no longer count.
  claim if succeeds {
    every index, was in office.letters {
      if was.is_read() { differs_only_in_overlaps(was, result.letters[index]) }
    }
  }

  if line >= office.campaign(campaign).template.size { fail Refusal.no_such_line }
  var searched = copy office
  for event in search_before_strike(office, campaign, line) {
    invariant identical(searched.campaigns, office.campaigns)
      and searched.letters.size == office.letters.size
    invariant every index, was in office.letters {
      differs_only_in_overlaps(was, searched.letters[index])
    }

    searched.apply(event)
  }

  after_strike_and_undo(searched, campaign, line)
}

fn after_strike_and_undo(office: Office, campaign: Size, line: Size) -> Office {
  claim succeeds == has_such_line(office, campaign, line)

  // Once the search is over, every closed letter ends exactly as it was.
  claim if succeeds {
    every index, was in office.letters {
      if was.is_read() { result.letters[index] == was }
    }
  }

  var after = copy office
  after.apply(:struck(campaign, line))
  after.apply(:searched(campaign))
  after.apply(:unstruck(campaign, line))
  after
}
