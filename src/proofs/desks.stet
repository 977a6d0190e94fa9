// Nothing here runs. It plays out a whole round on a copy of the office, so that claims can be made
// about the desks that readers then see.
part of desks

// The worker saves a round, and so gets this office. These are the desks that readers see.
pub fn after_dealing(office: Office, readers: Readers, desk_size: DeskSize) -> Office {
  // No reader has more letters than a desk holds.
  claim succeeds and every reader in readers { desk_of(result, reader).size <= desk_size }

  // Nobody outside the pool has any.
  claim succeeds and every index, letter in result.letters {
    if letter.reading is :assigned(reader) and is_on_desk(result, index, reader) {
      readers.has(reader)
    }
  }

  // Every letter that's to be read is on the desk of a reader in the pool, unless all are full.
  claim succeeds and every index, letter in office.letters {
    if awaits_reader(office.campaigns, letter) {
      match result.letters[index].reader() {
        some(reader) => readers.has(reader) and is_on_desk(result, index, reader)
        none => every reader in readers { desk_of(result, reader).size == desk_size }
      }
    }
  }

  // A passed letter is on the colleague's desk and says who passed it, unless that desk is full of
  // letters that were passed to them.
  claim succeeds and every index, letter in office.letters {
    if can_arrive(office, readers, letter) and letter.pass is some(pass) {
      if is_on_desk(result, index, pass.colleague) {
        result.letters[index].passed_by() == pass.reader
      } else {
        desk_of(result, pass.colleague).size == desk_size and every other, rival in office.letters {
          if is_on_desk(result, other, pass.colleague) { rival.pass?.colleague == pass.colleague }
        }
      }
    }
  }

  // A pass that has yet to be carried out is kept if it still can be, and otherwise dropped.
  claim succeeds and every index, letter in office.letters {
    if not has_arrived(letter) {
      result.letters[index].pass
        == if can_arrive(office, readers, letter) { letter.pass } else { none }
    }
  }

  spec events = assignments(office, readers, desk_size)
  spec lapsed = lapsed_passes(office, readers)
  var dealt = copy office
  for at, event in round(office, readers, desk_size) {
    invariant identical(dealt.campaigns, office.campaigns)
      and dealt.letters.size == office.letters.size
    invariant every index, letter in office.letters {
      dealt.letters[index].content == letter.content
        and dealt.letters[index].is_read() == letter.is_read()
        and dealt.letters[index].reader()
          == holder_after(office, events[..min(at, events.size)], index)
    }

    invariant every index, letter in office.letters {
      if lapsed[..max(at - events.size, 0)].has(index) {
        dealt.letters[index].pass is none
      } else {
        keeps_pass(letter, dealt.letters[index], holder_after(office, events, index))
      }
    }

    dealt.apply(event)
  }

  prove every reader in readers {
    desk_of(dealt, reader).size == load_after(office, events, reader)
  } by {
    count_among(
      range_list(0, office.letters.size),
      index => is_on_desk(dealt, index, reader),
      index => 0 <= index < office.letters.size
        and awaits_reader(office.campaigns, office.letters[index]),
      index => holder_after(office, events, index) == reader,
    )
  }

  dealt
}

// Partway through a round that gives a letter to `holder`, it has its pass unless it's leaving the
// colleague.
spec fn keeps_pass(was: Letter, now: Letter, holder: Text?) -> Bool {
  (now.reader() == was.reader() or now.reader() == holder)
    and (now.pass == was.pass or (now.pass is none and has_arrived(was) and holder != was.reader()))
}

proof fn count_among(
  indexes: [Int],
  both: fn(Int) -> Bool,
  first: fn(Int) -> Bool,
  second: fn(Int) -> Bool,
) {
  require every index in indexes { both(index) == (first(index) and second(index)) }
  claim indexes.filter(both).size == indexes.filter(first).count(second)
}
