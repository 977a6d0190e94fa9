// Nothing here runs. It plays out splits and merges on a copy of the office, so that claims can be
// made about what they leave.
part of regrouping

// A command saves its plan, and so gets this office.
pub fn after_plan(office: Office, plan: Plan) -> Office {
  proved require every event in plan.events { is_regrouping(event) }
  claim if succeeds { hides_nothing(office, result) }

  var after = copy office
  for event in plan.events { after.apply(event) }

  after
}

pub fn after_split(office: Office, campaign: Size, phrase: Phrase) -> Office {
  claim if succeeds { hides_nothing(office, result) }

  after_plan(office, split(office, campaign, phrase))
}

pub fn after_merge(office: Office, from: Size, to: Size) -> Office {
  claim if succeeds { hides_nothing(office, result) }

  after_plan(office, merge(office, from, to))
}

// Returns the office after staff split a campaign and merge it back at once. The claims on `split`
// and `merge` say that each is then one event.
pub fn after_round_trip(office: Office, campaign: Size, phrase: Phrase) -> Office {
  // The report has the same rows.
  claim if succeeds {
    result.campaigns.size == office.campaigns.size + 1
      and not is_live(result.campaigns, office.campaigns.size)
      and every index, was in office.campaigns { identical(result.campaigns[index], was) }
  }

  // Every letter is as it was, and so is whether its sender has had the reply.
  claim if succeeds {
    result.letters.size == office.letters.size and every index, was in office.letters {
      is_back(office, was, result, result.letters[index])
        and result.stage(result.letters[index]) == office.stage(was)
    }
  }

  var after = copy office
  after.apply(split(office, campaign, phrase).events[0])
  spec parted = after
  plan = merge(after, office.campaigns.size, campaign)
  after.apply(plan.events[0])
  prove every index, was in office.letters {
    is_back(office, was, after, after.letters[index])
      and after.stage(after.letters[index]) == office.stage(was)
  } by {
    if plan.events[0] is :merged(_, _, targets) {
      comes_back(office, parted, after, campaign, targets, index)
    }

    same_stage(office, was, after, after.letters[index])
  }

  after
}

// The letter has the same place, desk, pass and closing, the same lines and additions, and the same
// reply.
spec fn is_back(before: Office, was: Letter, after: Office, now: Letter) -> Bool {
  now.envelope == was.envelope
    and now.reading == was.reading
    and now.pass == was.pass
    and now.campaign() == was.campaign()
    and overlaps_of(now) == overlaps_of(was)
    and pieces_of(now).size == pieces_of(was).size
    and (every at, piece in pieces_of(was) {
      pieces_of(now)[at].line() == piece.line()
        and (pieces_of(now)[at] is :added(_)) == (piece is :added(_))
    })
    and (was.campaign() is not some(home)
      or (home < before.campaigns.size
        and home < after.campaigns.size
        and after.campaigns[home].struck == before.campaigns[home].struck
        and after.campaigns[home].approval == before.campaigns[home].approval
        and after.replies.has((home, was.envelope.sender))
          == before.replies.has((home, was.envelope.sender))))
}

proof fn comes_back(
  before: Office,
  parted: Office,
  after: Office,
  from: Size,
  targets: [Size],
  index: Int,
) {
  require is_split(before, parted, from),
    is_merge(parted, after, before.campaigns.size, from, targets)
  require every line, target in targets { target == line }
  require 0 <= index < before.letters.size
  claim is_back(before, before.letters[index], after, after.letters[index])
}

proof fn same_stage(before: Office, was: Letter, after: Office, now: Letter) {
  require is_sound(before.campaigns, was),
    is_sound(after.campaigns, now),
    is_back(before, was, after, now)
  claim after.stage(now) == before.stage(was)
}
