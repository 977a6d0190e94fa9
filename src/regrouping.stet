// Works out the events that split or merge campaigns. The journal saves them as one change.
part proofs/regrouping

import ./alignment
import ./moves { Phrase, has_phrase }
import ./office {
  Event, Letter, Office, Refusal, is_merge, is_split, pieces_of, hides_nothing, is_live,
  is_regrouping, is_sound, overlaps_of,
}
import ./prose { Sentence }

// `count` letters move to the campaign at the index `to`.
pub data Plan { events: List<Event>, to: Size, count: Size }

pub fn split(office: Office, campaign: Size, phrase: Phrase) -> Plan {
  // It's refused unless there's a letter on each side.
  claim succeeds
    == (is_live(office.campaigns, campaign)
      and not phrase.words.is_empty()
      and office.letters.any(letter => is_on_side(office, letter, campaign, phrase, true))
      and office.letters.any(letter => is_on_side(office, letter, campaign, phrase, false)))

  // Just the letters that have the phrase move.
  claim if succeeds {
    result.events is [:split(from, _, moving)]
      and from == campaign
      and every index, letter in office.letters {
        moving.has(index) == is_on_side(office, letter, campaign, phrase, true)
      }
  }

  _ = office.campaign(campaign)
  if phrase.words.is_empty() { fail Refusal.no_words }
  var moving = Set<Size>(), staying = 0
  for index, letter in office.letters {
    invariant every earlier: Size {
      moving.has(earlier)
        == (earlier < index and is_on_side(office, office.letters[earlier], campaign, phrase, true))
    }

    invariant (staying > 0) == any earlier in 0..index {
      is_on_side(office, office.letters[earlier], campaign, phrase, false)
    }

    if letter.campaign() != campaign { continue }
    if phrase.is_in(Sentence(office.text(letter))) { moving.add(index) } else { staying += 1 }
  }

  if moving.is_empty() { fail Refusal.in_no_letter }
  if staying == 0 { fail Refusal.in_every_letter }
  Plan { events: [:split(campaign, phrase, moving)], to: office.campaigns.size, count: moving.size }
}

spec fn is_on_side(
  office: Office,
  letter: Letter,
  campaign: Size,
  phrase: Phrase,
  has_it: Bool,
) -> Bool {
  letter.campaign() == campaign
    and is_sound(office.campaigns, letter)
    and has_phrase(Sentence(office.text(letter)), phrase) == has_it
}

// The new lines and strikes are ordinary events, so they act just as they always do.
pub fn merge(office: Office, from: Size, to: Size) -> Plan {
  claim if succeeds {
    every event in result.events { is_regrouping(event) }
  }

  // The kept template gains the lines that it lacks, and the letters' lines go to their twins.
  claim if succeeds {
    lines = alignment.align(office.campaigns[from].template, office.campaigns[to].template)
    (lines.gained.is_empty() or result.events.first() == :learned(to, lines.gained))
      and result.events.last() == :merged(from, to, lines.targets)
  }

  // Where the two have the same lines and strikes, the letters just move.
  claim if succeeds
      and office.campaigns[from].template == office.campaigns[to].template
      and office.campaigns[from].struck == office.campaigns[to].struck {
    result.events is [:merged(source, target, targets)]
      and (source, target) == (from, to)
      and every line, other in targets { other == line }
  }

  (merged, kept) = (office.campaign(from), office.campaign(to))
  lines = alignment.align(merged.template, kept.template)
  var events = List<Event>()
  if not lines.gained.is_empty() { events.push(:learned(to, lines.gained)) }
  for line, target in lines.targets {
    if merged.struck.has(line) == kept.struck.has(target) { continue }
    events.push(if merged.struck.has(line) { :struck(to, target) } else { :struck(from, line) })
  }

  events.push(:merged(from, to, lines.targets))
  Plan { events, to, count: office.letters.count(letter => letter.campaign() == from) }
}
