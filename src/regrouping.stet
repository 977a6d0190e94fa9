// Works out the events that split or merge campaigns. The journal saves them as one change.
import ./alignment
import ./moves { Phrase, has_phrase }
import ./office {
  Event, Letter, Office, Refusal, is_merge, is_split, pieces_of, hides_nothing, is_live,
  is_regrouping, is_sound, overlaps_of,
}
import ./prose { Sentence }

// `count` letters move to the campaign at the index `to`.
pub data Plan { events: List<Event>, to: Size, count: Size }

pub fn split(office: Office, campaign: Size, phrase: Phrase) -> Plan {
  // It's refused unless there's a letter on each side.
  claim succeeds
    == (is_live(office.campaigns, campaign)
      and not phrase.words.is_empty()
      and office.letters.any(letter => is_on_side(office, letter, campaign, phrase, true))
      and office.letters.any(letter => is_on_side(office, letter, campaign, phrase, false)))

  // Just the letters that have the phrase move.
  claim if succeeds {
    result.events is [:split(from, _, moving)]
      and from == campaign
      and every index, letter in office.letters {
        moving.has(index) == is_on_side(office, letter, campaign, phrase, true)
      }
  }

  _ = office.campaign(campaign)
  if phrase.words.is_empty() { fail Refusal.no_words }
  var moving = Set<Size>(), staying = 0
  for index, letter in office.letters {
    invariant every earlier: Size {
      moving.has(earlier)
        == (earlier < index and is_on_side(office, office.letters[earlier], campaign, phrase, true))
    }

    invariant (staying > 0) == any earlier in 0..index {
      is_on_side(office, office.letters[earlier], campaign, phrase, false)
    }

    if letter.campaign() != campaign { continue }
    if phrase.is_in(Sentence(office.text(letter))) { moving.add(index) } else { staying += 1 }
  }

  if moving.is_empty() { fail Refusal.in_no_letter }
  if staying == 0 { fail Refusal.in_every_letter }
  Plan { events: [:split(campaign, phrase, moving)], to: office.campaigns.size, count: moving.size }
}

spec fn is_on_side(
  office: Office,
  letter: Letter,
  campaign: Size,
  phrase: Phrase,
  has_it: Bool,
) -> Bool {
  letter.campaign() == campaign
    and is_sound(office.campaigns, letter)
    and has_phrase(Sentence(office.text(letter)), phrase) == has_it
}

// The new lines and strikes are ordinary events, so they act just as they always do.
pub fn merge(office: Office, from: Size, to: Size) -> Plan {
  claim if succeeds {
    every event in result.events { is_regrouping(event) }
  }

  // The kept template gains the lines that it lacks, and the letters' lines go to their twins.
  claim if succeeds {
    lines = alignment.align(office.campaigns[from].template, office.campaigns[to].template)
    (lines.gained.is_empty() or result.events.first() == :learned(to, lines.gained))
      and result.events.last() == :merged(from, to, lines.targets)
  }

  // Where the two have the same lines and strikes, the letters just move.
  claim if succeeds
      and office.campaigns[from].template == office.campaigns[to].template
      and office.campaigns[from].struck == office.campaigns[to].struck {
    result.events is [:merged(source, target, targets)]
      and (source, target) == (from, to)
      and every line, other in targets { other == line }
  }

  (merged, kept) = (office.campaign(from), office.campaign(to))
  lines = alignment.align(merged.template, kept.template)
  var events = List<Event>()
  if not lines.gained.is_empty() { events.push(:learned(to, lines.gained)) }
  for line, target in lines.targets {
    if merged.struck.has(line) == kept.struck.has(target) { continue }
    events.push(if merged.struck.has(line) { :struck(to, target) } else { :struck(from, line) })
  }

  events.push(:merged(from, to, lines.targets))
  Plan { events, to, count: office.letters.count(letter => letter.campaign() == from) }
}

// A command saves its plan, and so gets this office.
pub fn after_plan(office: Office, plan: Plan) -> Office {
  proved require every event in plan.events { is_regrouping(event) }
  claim if succeeds { hides_nothing(office, result) }

  var after = copy office
  for event in plan.events { after.apply(event) }

  after
}

pub fn after_split(office: Office, campaign: Size, phrase: Phrase) -> Office {
  claim if succeeds { hides_nothing(office, result) }

  after_plan(office, split(office, campaign, phrase))
}

pub fn after_merge(office: Office, from: Size, to: Size) -> Office {
  claim if succeeds { hides_nothing(office, result) }

  after_plan(office, merge(office, from, to))
}

// Returns the office after staff split a campaign and merge it back at once. The claims on `split`
// and `merge` say that each is then one event.
pub fn after_round_trip(office: Office, campaign: Size, phrase: Phrase) -> Office {
  // The report has the same rows.
  claim if succeeds {
    result.campaigns.size == office.campaigns.size + 1
      and not is_live(result.campaigns, office.campaigns.size)
      and every index, was in office.campaigns { identical(result.campaigns[index], was) }
  }

  // Every letter is as it was, and so is whether its sender has had the reply.
  claim if succeeds {
    result.letters.size == office.letters.size and every index, was in office.letters {
      is_back(office, was, result, result.letters[index])
        and result.stage(result.letters[index]) == office.stage(was)
    }
  }

  var after = copy office
  after.apply(split(office, campaign, phrase).events[0])
  spec parted = after
  plan = merge(after, office.campaigns.size, campaign)
  after.apply(plan.events[0])
  prove every index, was in office.letters {
    is_back(office, was, after, after.letters[index])
      and after.stage(after.letters[index]) == office.stage(was)
  } by {
    if plan.events[0] is :merged(_, _, targets) {
      comes_back(office, parted, after, campaign, targets, index)
    }

    same_stage(office, was, after, after.letters[index])
  }

  after
}

// The letter has the same place, desk, pass and closing, the same lines and additions, and the same
// reply.
spec fn is_back(before: Office, was: Letter, after: Office, now: Letter) -> Bool {
  now.envelope == was.envelope
    and now.reading == was.reading
    and now.pass == was.pass
    and now.campaign() == was.campaign()
    and overlaps_of(now) == overlaps_of(was)
    and pieces_of(now).size == pieces_of(was).size
    and (every at, piece in pieces_of(was) {
      pieces_of(now)[at].line() == piece.line()
        and (pieces_of(now)[at] is :added(_)) == (piece is :added(_))
    })
    and (was.campaign() is not some(home)
      or (home < before.campaigns.size
        and home < after.campaigns.size
        and after.campaigns[home].struck == before.campaigns[home].struck
        and after.campaigns[home].approval == before.campaigns[home].approval
        and after.replies.has((home, was.envelope.sender))
          == before.replies.has((home, was.envelope.sender))))
}

proof fn comes_back(
  before: Office,
  parted: Office,
  after: Office,
  from: Size,
  targets: [Size],
  index: Int,
) {
  require is_split(before, parted, from),
    is_merge(parted, after, before.campaigns.size, from, targets)
  require every line, target in targets { target == line }
  require 0 <= index < before.letters.size
  claim is_back(before, before.letters[index], after, after.letters[index])
}

proof fn same_stage(before: Office, was: Letter, after: Office, now: Letter) {
  require is_sound(before.campaigns, was),
    is_sound(after.campaigns, now),
    is_back(before, was, after, now)
  claim after.stage(now) == before.stage(was)
}
