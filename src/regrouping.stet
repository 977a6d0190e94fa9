// Works out the events that split or merge campaigns. The journal saves them as one change.
import ./alignment
import ./moves { Phrase, has_phrase }
import ./office { Event, Letter, Office, Refusal, hides_nothing, is_live, is_regrouping, is_sound }
import ./prose { Sentence }

// `count` letters move to the campaign at the index `to`.
pub data Plan { events: List<Event>, to: Size, count: Size }

pub fn split(office: Office, campaign: Size, phrase: Phrase) -> Plan {
  // It's refused unless there's a letter on each side.
  claim succeeds
    == (is_live(office.campaigns, campaign)
      and not phrase.words.is_empty()
      and office.letters.any(letter => is_on_side(office, letter, campaign, phrase, true))
      and office.letters.any(letter => is_on_side(office, letter, campaign, phrase, false)))

  // Just the letters that have the phrase move.
  claim if succeeds {
    result.events is [:split(from, _, moving)]
      and from == campaign
      and every index, letter in office.letters {
        moving.has(index) == is_on_side(office, letter, campaign, phrase, true)
      }
  }

  _ = office.campaign(campaign)
  if phrase.words.is_empty() { fail Refusal.no_words }
  var moving = Set<Size>(), staying = 0
  for index, letter in office.letters {
    invariant every earlier: Size {
      moving.has(earlier)
        == (earlier < index and is_on_side(office, office.letters[earlier], campaign, phrase, true))
    }

    invariant (staying > 0) == any earlier in 0..index {
      is_on_side(office, office.letters[earlier], campaign, phrase, false)
    }

    invariant staying >= 0

    if letter.campaign() != campaign { continue }
    if phrase.is_in(Sentence(office.text(letter))) { moving.add(index) } else { staying += 1 }
  }

  if moving.is_empty() { fail Refusal.in_no_letter }
  if staying == 0 { fail Refusal.in_every_letter }
  Plan { events: [:split(campaign, phrase, moving)], to: office.campaigns.size, count: moving.size }
}

spec fn is_on_side(
  office: Office,
  letter: Letter,
  campaign: Size,
  phrase: Phrase,
  has_it: Bool,
) -> Bool {
  letter.campaign() == campaign
    and is_sound(office.campaigns, letter)
    and has_phrase(Sentence(office.text(letter)), phrase) == has_it
}

// The new lines and strikes are ordinary events, so they act just as they always do.
pub fn merge(office: Office, from: Size, to: Size) -> Plan {
  claim if succeeds {
    every event in result.events { is_regrouping(event) }
  }

  (merged, kept) = (office.campaign(from), office.campaign(to))
  lines = alignment.align(merged.template, kept.template)
  var events: List<Event> = [:learned(to, lines.gained)]
  for line, target in lines.targets {
    if merged.struck.has(line) { events.push(:struck(to, target)) }
    if kept.struck.has(target) { events.push(:struck(from, line)) }
  }

  events.push(:merged(from, to, lines.targets))
  Plan { events, to, count: office.letters.count(letter => letter.campaign() == from) }
}

// A command saves its plan, and so gets this office.
pub fn after_plan(office: Office, plan: Plan) -> Office {
  proved require every event in plan.events { is_regrouping(event) }
  claim if succeeds { hides_nothing(office, result) }

  var after = copy office
  for event in plan.events {
    invariant hides_nothing(office, after)

    after.apply(event)
  }

  after
}

pub fn after_split(office: Office, campaign: Size, phrase: Phrase) -> Office {
  claim if succeeds { hides_nothing(office, result) }

  after_plan(office, split(office, campaign, phrase))
}

pub fn after_merge(office: Office, from: Size, to: Size) -> Office {
  claim if succeeds { hides_nothing(office, result) }

  after_plan(office, merge(office, from, to))
}
