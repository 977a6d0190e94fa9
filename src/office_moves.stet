// How the office moves letters in a split or a merge, and the terms for the claims about that.
part of office

// Moves those of the campaign's letters that are in `moving` to a new campaign.
fn Office.split(edit self, from: Size, take phrase: Phrase, moving: Set<Size>) {
  claim if fails { identical(self, old self) }
  claim every at, was in old @letters {
    if succeeds and was.campaign() == from {
      @letters[at].campaign() == if moving.has(at) { old @campaigns.size } else { from }
    }
  }

  claim fills_no_desk(old self, self)
  claim if succeeds { is_split(old self, self, from) }
  claim every at, was in old @letters {
    has_moved(was, @letters[at]) or signs_off_no_more(old @campaigns, was, @campaigns, @letters[at])
  }

  parent = @campaign(from)
  to = @campaigns.size
  @campaigns.push(Campaign { ..parent, core: Core { sentences: Map() }, approval: none, phrase })
  @moves.push(:split(from, to, phrase))
  if @unsearched.has(from) { @unsearched.add(to) }
  for index, edit letter in @letters {
    if edit letter.content is :filed(filing) and filing.campaign == from and moving.has(index) {
      filing.campaign = to
      if @answered.has(index) {
        _ = @replies.get_or_insert((to, letter.envelope.sender), index)
      }
    }
  }
}

// The kept campaign has to have every line already, and the two have to agree on which are struck.
// So a letter has just as much to read afterward.
fn Office.merge(edit self, from: Size, to: Size, targets: [Size]) {
  claim if fails { identical(self, old self) }
  claim every key, _ in old @replies {
    if succeeds and key.0 == from { @replies.has((to, key.1)) }
  }

  claim fills_no_desk(old self, self)
  claim if succeeds { is_merge(old self, self, from, to, targets) }
  claim every at, was in old @letters {
    has_moved(was, @letters[at]) or signs_off_no_more(old @campaigns, was, @campaigns, @letters[at])
  }

  (merged, kept) = (@campaign(from), @campaign(to))
  if from == to { fail Refusal.same_campaign }
  require_lined_up(merged, kept, targets)

  // A letter has been compared with the kept template only as far as the two begin alike.
  var alike: Size = 0
  while targets.get(alike) == alike { alike += 1 }

  carry_letters(edit @letters, @campaigns, from, to, targets, alike)
  inherit_replies(edit @replies, from, to)
  retire(edit @campaigns, from, to)
  @unsearched.add(to)
  @moves.push(:merge(from, to))
}

fn require_lined_up(merged: Campaign, kept: Campaign, targets: [Size]) {
  claim succeeds == lines_up(merged, kept, targets)

  if targets.size != merged.template.size { fail Refusal.no_such_line }
  for line, target in targets {
    if target >= kept.template.size { fail Refusal.no_such_line }
    if merged.struck.has(line) != kept.struck.has(target) { fail Refusal.other_strikes }
  }
}

fn carry_letters(
  edit letters: List<Letter>,
  campaigns: [Campaign],
  from: Size,
  to: Size,
  targets: [Size],
  alike: Size,
) {
  proved require from < campaigns.size
    and to < campaigns.size
    and lines_up(campaigns[from], campaigns[to], targets)
  proved require every letter in letters { is_sound(campaigns, letter) }
  claim letters.size == old letters.size and every index, was in old letters {
    if was.campaign() == from {
      is_sound(campaigns, letters[index])
        and letters[index].campaign() == to
        and letters[index].envelope == was.envelope
        and is_carried_over(campaigns, was, campaigns, letters[index])
        and is_renumbered(was, letters[index], targets)
        and text_of(campaigns, letters[index]) == text_of(campaigns, was)
    } else {
      identical(letters[index], was)
    }
  }

  for edit letter in letters {
    if letter.campaign() == from { letter.carry_over(campaigns, to, targets, alike) }
  }
}

fn inherit_replies(edit replies: Map<(Size, Text), Size>, from: Size, to: Size) {
  claim every key, index in old replies {
    replies.get(key) == index and (key.0 != from or replies.has((to, key.1)))
  }

  claim every key, index in replies {
    (old replies).get(key) == index or (key.0 == to and (old replies).get((from, key.1)) == index)
  }

  earlier = copy replies
  for (campaign, sender), index in earlier {
    invariant every key, letter in old replies {
      replies.get(key) == letter and (key.0 != from or _rest.has(key) or replies.has((to, key.1)))
    }

    if campaign == from { _ = replies.get_or_insert((to, sender), index) }
  }
}

fn retire(edit campaigns: List<Campaign>, from: Size, to: Size) {
  claim campaigns.size == old campaigns.size and every index, was in old campaigns {
    identical(
      campaigns[index],
      if index == from or was.merged_into == from {
        Campaign { ..was, merged_into: to }
      } else {
        was
      },
    )
  }

  for index, edit campaign in campaigns {
    if index == from or campaign.merged_into == from { campaign.merged_into = to }
  }
}

fn Letter.carry_over(edit self, campaigns: [Campaign], to: Size, targets: [Size], alike: Size) {
  proved require is_sound(campaigns, self)
    and @campaign() is some(from)
    and to < campaigns.size
    and lines_up(campaigns[from], campaigns[to], targets)
  claim is_sound(campaigns, self) and @campaign() == to and @envelope == old @envelope
  claim is_carried_over(campaigns, old self, campaigns, self)
    and is_renumbered(old self, self, targets)
  claim text_of(campaigns, self) == text_of(campaigns, old self)

  :filed(filing) = edit @content else panic("a letter in a campaign has been filed")
  (source, template) = (campaigns[filing.campaign].template, campaigns[to].template)
  filing = Filing {
    campaign: to,
    known_lines: min(filing.known_lines, alike),
    pieces: filing.pieces.map(piece => alignment.carry_piece(piece, source, template, targets)),
    overlaps: filing.overlaps.map(overlap => Overlap { ..overlap, line: targets[overlap.line] }),
  }

  if edit @reopened is some(reopened) {
    reopened.strikes = Set.of(reopened.strikes.map(line => targets[line]))
  }
}

// Each of the merged campaign's lines has a target in the kept one, which is struck just if it is.
spec fn lines_up(merged: Campaign, kept: Campaign, targets: [Size]) -> Bool {
  targets.size == merged.template.size and every line, target in targets {
    target < kept.template.size and merged.struck.has(line) == kept.struck.has(target)
  }
}

spec fn has_moved(was: Letter, now: Letter) -> Bool {
  was.campaign() is not none and now.campaign() != was.campaign()
}

// The letter has the same desk, pass and closing, and sentence for sentence the same to read. A
// closing that's set aside still waits on each sentence that it did.
spec fn is_carried_over(before: [Campaign], was: Letter, after: [Campaign], now: Letter) -> Bool {
  :filed(earlier) = was.content else return false
  :filed(later) = now.content else return false
  from = before.get(earlier.campaign) else return false
  to = after.get(later.campaign) else return false
  now.reading == was.reading
    and now.pass == was.pass
    and now.reopened?.reader == was.reopened?.reader
    and now.reopened?.verdict == was.reopened?.verdict
    and later.overlaps.size == earlier.overlaps.size
    and (every at, overlap in earlier.overlaps {
      later.overlaps[at].at == overlap.at
        and to.struck.has(later.overlaps[at].line) == from.struck.has(overlap.line)
        and (waits_on(now, later.overlaps[at].line) or not waits_on(was, overlap.line))
    })
    and later.pieces.size == earlier.pieces.size
    and every at, piece in earlier.pieces {
      (piece.line() is not none or later.pieces[at] == piece)
        and templates.text_of_piece(to.template, later.pieces[at])
          == templates.text_of_piece(from.template, piece)
        and is_to_read(to, later.pieces[at]) == is_to_read(from, piece)
        and (waits_on(now, later.pieces[at].line()) or not waits_on(was, piece.line()))
    }
}

spec fn waits_on(letter: Letter, line: Size?) -> Bool {
  letter.reopened is some(reopened) and line is some(struck) and reopened.strikes.has(struck)
}

// The one new campaign has the same lines and strikes, no approval, and only replies that came
// along.
pub spec fn is_split(before: Office, after: Office, from: Size) -> Bool {
  to = before.campaigns.size
  from < to
    and after.campaigns.size == to + 1
    and (every index, was in before.campaigns { identical(after.campaigns[index], was) })
    and after.campaigns[to].template == before.campaigns[from].template
    and after.campaigns[to].struck == before.campaigns[from].struck
    and after.campaigns[to].approval is none
    and moves_only(before, after, from, to)
    and every index, was in before.letters {
      identical(pieces_of(after.letters[index]), pieces_of(was))
        and overlaps_of(after.letters[index]) == overlaps_of(was)
    }
}

// Every campaign keeps its wording, lines, strikes and approval, and the letters' lines are
// renumbered.
pub spec fn is_merge(before: Office, after: Office, from: Size, to: Size, targets: [Size]) -> Bool {
  after.campaigns.size == before.campaigns.size
    and (every index, was in before.campaigns {
      identical(after.campaigns[index], Campaign {
        ..was,
        merged_into: if index == from or was.merged_into == from { to } else { was.merged_into },
      })
    })
    and moves_only(before, after, from, to)
    and every index, was in before.letters {
      was.campaign() != from
        or (after.letters[index].campaign() == to
          and is_renumbered(was, after.letters[index], targets))
    }
}

// Letters and replies go only from the one campaign to the other, and no other letter changes.
spec fn moves_only(before: Office, after: Office, from: Size, to: Int) -> Bool {
  after.letters.size == before.letters.size
    and (every index, was in before.letters {
      identical(after.letters[index], was)
        or (was.campaign() == from
          and after.letters[index].campaign() == to
          and after.letters[index].envelope == was.envelope
          and after.letters[index].reading == was.reading
          and after.letters[index].pass == was.pass)
    })
    and (every key, _ in before.replies { after.replies.has(key) })
    and every key, _ in after.replies {
      before.replies.has(key) or (key.0 == to and before.replies.has((from, key.1)))
    }
}

pub spec fn pieces_of(letter: Letter) -> [Piece] {
  if letter.content is :filed(filing) { filing.pieces } else { [] }
}

pub spec fn overlaps_of(letter: Letter) -> [Overlap] {
  if letter.content is :filed(filing) { filing.overlaps } else { [] }
}

spec fn is_renumbered(was: Letter, now: Letter, targets: [Size]) -> Bool {
  overlaps_of(now).size == overlaps_of(was).size
    and (every at, overlap in overlaps_of(was) {
      overlap.line < targets.size
        and overlaps_of(now)[at] == Overlap { ..overlap, line: targets[overlap.line] }
    })
    and pieces_of(now).size == pieces_of(was).size
    and every at, piece in pieces_of(was) {
      match piece.line() {
        some(line) => line < targets.size and pieces_of(now)[at].line() == targets[line]
        none => pieces_of(now)[at] == piece
      }
    }
}

// A split or merge is made of these events, with the search that follows it.
pub spec fn is_regrouping(event: Event) -> Bool {
  event is :split(_, _, _) | :merged(_, _, _) | :learned(_, _) | :struck(_, _)
    or event is :overlapped(_, _) | :searched(_)
}

// No letter has been closed, and each still has every sentence to read that it had.
pub spec fn hides_nothing(before: Office, after: Office) -> Bool {
  after.letters.size == before.letters.size and every index, was in before.letters {
    (was.is_read() or not after.letters[index].is_read())
      and shows_as_much(before.campaigns, was, after.campaigns, after.letters[index])
  }
}

spec fn shows_as_much(before: [Campaign], was: Letter, after: [Campaign], now: Letter) -> Bool {
  :filed(earlier) = was.content else return now.content == was.content
  :filed(later) = now.content else return false
  from = before.get(earlier.campaign) else return false
  to = after.get(later.campaign) else return false
  later.pieces.size == earlier.pieces.size and every at, piece in earlier.pieces {
    if is_to_read_at(from, earlier, at) {
      is_to_read_at(to, later, at)
        and templates.text_of_piece(to.template, later.pieces[at])
          == templates.text_of_piece(from.template, piece)
    }
  }
}

// What `Office.apply` claims about splits and merges, of the office before and after any event.

// A split moves just the letters that it names, a merge moves them all, and nothing else moves
// any.
spec fn moves_just_its_letters(
  before: Office,
  event: Event,
  after: Office,
  is_accepted: Bool,
) -> Bool {
  every index, was in before.letters {
    if was.campaign() is some(from) {
      after.letters[index].campaign() == match event {
        :split(campaign, _, moving) if is_accepted and campaign == from and moving.has(index) =>
          before.campaigns.size
        :merged(campaign, kept, _) if is_accepted and campaign == from => kept
        else => from
      }
    }
  }
}
