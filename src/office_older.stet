// All that's needed only because an office that an earlier build wrote has to open as it did. A
// journal is never rewritten, so none of this can go while such an office is in use.
//
// Three things need code, which is below: an envelope without `from`, the event `restored`, and a
// core that has parts of a sentence. Two more need none of their own:
// - A field that was added to a saved type has a default, as `Filing.overlaps` and
//   `Line.is_opening` do. saved/ records those types, and `stet check` compares them.
// - Earlier builds didn't look for overlaps, so no `searched` follows their `struck`. The campaign
//   then stays in `Office.unsearched`, as after a merge, until `strikes.catch_up` searches it.
part of office

import ./prose

// Returns `from` as it was sent. Earlier builds kept only the address.
pub fn Letter.from(self) -> Text { @envelope.from else @envelope.address }

// Earlier builds saved an undo as `restored`, which closed no letter. Their later events may hand
// out or close the letters that it left open, so it can't be read as `unstruck`.
fn Office.unstrike_without_closing(edit self, index: Size, line: Size) {
  claim succeeds == has_such_line(old self, index, line)
  claim if succeeds {
    sets_strike(old self, self, index, line, false)
  } else {
    identical(self, old self)
  }

  claim fills_no_desk(old self, self)
  claim every at, was in old @letters {
    signs_off_no_more(old @campaigns, was, @campaigns, @letters[at])
  }

  claim @letters.size == old @letters.size and every at, was in old @letters {
    if succeeds and was.campaign() == index and was.reopened is not none {
      stays_open_without(line, was, @letters[at])
    } else {
      identical(@letters[at], was)
    }
  }

  if line >= @campaign(index).template.size { fail Refusal.no_such_line }
  @campaigns[index].struck.swap_remove(line)
  for edit letter in @letters {
    if letter.campaign() != index { continue }
    edit reopened = letter.reopened else continue
    reopened.strikes.swap_remove(line)
  }
}

// Earlier builds ended a sentence at every short line, even one that was wrapped before a link, so
// their cores can hold parts of a sentence. This tries a letter again, cut up as they cut it.
pub fn recognize_by_older_cores(cores: [Core], letter: Str) -> Size? {
  if cores.is_empty() or not letter.has('\n') or not prose.may_have_link(letter) { return none }
  discovery.recognize(cores, with_short_lines_ended(letter))
}

// Returns the text with a blank line after each short one.
fn with_short_lines_ended(text: Str) -> Text {
  text.split('\n')
    .map(line => if line.trim_end().size < prose.short_line { "{line}\n" } else { copy line })
    .join("\n")
}
