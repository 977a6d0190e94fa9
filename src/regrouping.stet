// Works out the events that split or merge campaigns. The journal saves them as one change.
import ./alignment
import ./moves { Phrase }
import ./office { Event, Office, Refusal }
import ./prose { Sentence }

// `count` letters move to the campaign at the index `to`.
pub data Plan { events: List<Event>, to: Size, count: Size }

pub fn split(office: Office, campaign: Size, phrase: Phrase) -> Plan {
  _ = office.campaign(campaign)
  if phrase.words.is_empty() { fail Refusal.no_words }
  members = office.letters_where(letter => letter.campaign() == campaign)
  moving = members.filter(index => phrase.is_in(Sentence(office.text(office.letters[index]))))
  if moving.is_empty() { fail Refusal.in_no_letter }
  if moving.size == members.size { fail Refusal.in_every_letter }
  Plan {
    events: [:split(campaign, phrase, Set.of(moving))],
    to: office.campaigns.size,
    count: moving.size,
  }
}

// The new lines and strikes are ordinary events, so they act just as they always do.
pub fn merge(office: Office, from: Size, to: Size) -> Plan {
  (merged, kept) = (office.campaign(from), office.campaign(to))
  lines = alignment.align(merged.template, kept.template)
  var events: List<Event> = [:learned(to, lines.gained)]
  for line, target in lines.targets {
    if merged.struck.has(line) { events.push(:struck(to, target)) }
    if kept.struck.has(target) { events.push(:struck(from, line)) }
  }

  events.push(:merged(from, to, lines.targets))
  Plan { events, to, count: office.letters.count(letter => letter.campaign() == from) }
}
