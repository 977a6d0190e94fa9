// Hands the letters that need reading to a limited pool of readers.
import ./office { Event, Office, awaits_reader, desk_of, is_on_desk }

pub type DeskSize = Int where it >= 1
pub type Readers = List<Text> where is_pool(it), "needs at least one name, and none twice"

fn is_pool(names: [Text]) -> Bool {
  not names.is_empty() and every later in 0..names.size {
    every earlier in 0..later { names[earlier] != names[later] }
  }
}

// Returns the assignments that bring every desk up to date.
pub fn assignments(office: Office, readers: Readers, desk_size: DeskSize) -> List<Event> {
  claim every event in result {
    event is :assigned(index, _)
      and index < office.letters.size
      and not office.letters[index].is_read()
  }

  claim every reader in readers { load_after(office, result, reader) <= desk_size }
  claim every index, letter in office.letters {
    if awaits_reader(office.campaigns, letter) {
      match holder_after(office, result, index) {
        some(reader) => readers.has(reader)
        none => every reader in readers { load_after(office, result, reader) == desk_size }
      }
    }
  }

  unread = office.unread()
  held = unread.map(index => readers.find(try office.letters[index].reader()))
  plan = deal(held, readers.size, desk_size)
  prove every later in 0..unread.size {
    every earlier in 0..later { unread[earlier] < unread[later] }
  }

  var events = List<Event>()
  for at, desk in plan {
    invariant every event in events {
      event is :assigned(index, _)
        and index < office.letters.size
        and not office.letters[index].is_read()
    }

    invariant every other, index in unread {
      holder_after(office, events, index)
        == if other < at { name_of(readers, plan[other]) } else { office.letters[index].reader() }
    }

    reader = desk.map(index => readers[index])
    if reader != office.letters[unread[at]].reader() { events.push(:assigned(unread[at], reader)) }
  }

  prove every desk, reader in readers {
    load_after(office, events, reader) == plan.count(place => place == desk)
  } by {
    prove every at, index in unread {
      (holder_after(office, events, index) == reader) == (plan[at] == desk)
    }

    prove unread.count(index => holder_after(office, events, index) == reader)
      == plan.count(place => place == desk)
  }

  events
}

spec fn name_of(readers: [Text], place: Int?) -> Text? { readers.get(try place) }

// Who holds a letter once these assignments have been made.
spec fn holder_after(office: Office, events: [Event], index: Int) -> Text? {
  last = events.last() else return (try office.letters.get(index)).reader()
  if last is :assigned(letter, reader) and letter == index { return reader }
  holder_after(office, events[..events.size - 1], index)
}

spec fn load_after(office: Office, events: [Event], reader: Text) -> Int {
  range_list(0, office.letters.size)
    .filter(index => awaits_reader(office.campaigns, office.letters[index]))
    .count(index => holder_after(office, events, index) == reader)
}

// The worker saves the assignments, and so gets this office. These are the desks that readers see.
pub fn after_dealing(office: Office, readers: Readers, desk_size: DeskSize) -> Office {
  // No reader has more letters than a desk holds.
  claim succeeds and every reader in readers { desk_of(result, reader).size <= desk_size }

  // Nobody outside the pool has any.
  claim succeeds and every index, letter in result.letters {
    if letter.reading is :assigned(reader) and is_on_desk(result, index, reader) {
      readers.has(reader)
    }
  }

  // Every letter that's to be read is on the desk of a reader in the pool, unless all are full.
  claim succeeds and every index, letter in office.letters {
    if awaits_reader(office.campaigns, letter) {
      match result.letters[index].reader() {
        some(reader) => readers.has(reader) and is_on_desk(result, index, reader)
        none => every reader in readers { desk_of(result, reader).size == desk_size }
      }
    }
  }

  events = assignments(office, readers, desk_size)
  var dealt = copy office
  for at, event in events {
    invariant identical(dealt.campaigns, office.campaigns)
      and dealt.letters.size == office.letters.size
    invariant every index, letter in office.letters {
      dealt.letters[index].content == letter.content
        and dealt.letters[index].is_read() == letter.is_read()
        and dealt.letters[index].reader() == holder_after(office, events[..at], index)
    }

    dealt.apply(event)
  }

  prove every reader in readers {
    desk_of(dealt, reader).size == load_after(office, events, reader)
  } by {
    count_among(
      range_list(0, office.letters.size),
      index => is_on_desk(dealt, index, reader),
      index => 0 <= index < office.letters.size
        and awaits_reader(office.campaigns, office.letters[index]),
      index => holder_after(office, events, index) == reader,
    )
  }

  dealt
}

proof fn count_among(
  indexes: [Int],
  both: fn(Int) -> Bool,
  first: fn(Int) -> Bool,
  second: fn(Int) -> Bool,
) {
  require every index in indexes { both(index) == (first(index) and second(index)) }
  claim indexes.filter(both).size == indexes.filter(first).count(second)
}

// Given the desk that each letter is on now, oldest letter first, returns where each should be. A
// letter stays where it is if it can, and otherwise goes to the emptiest desk.
fn deal(held: [Int?], desks: Size, desk_size: DeskSize) -> List<Int?> {
  claim result.size == held.size
  claim every place in result {
    if place is some(desk) { 0 <= desk < desks }
  }

  // No reader is handed more letters than a desk holds.
  claim every desk in 0..desks { result.count(place => place == desk) <= desk_size }

  // No letter waits while a desk has room.
  claim every at in 0..result.size {
    if result[at] is none {
      every desk in 0..desks { result.count(place => place == desk) == desk_size }
    }
  }

  // No letter is handed out ahead of an older one that waits.
  claim every later in 0..result.size {
    every earlier in 0..later {
      result[earlier] is not none or result[later] is none or result[later] == held[later]
    }
  }

  var dealt = List<Int?>(), loads = List.filled(desks, 0)
  for place in held {
    if place is some(desk) and loads[desk] < desk_size {
      loads[desk] += 1
      dealt.push(desk)
    } else {
      dealt.push(none)
    }
  }

  for at in 0..dealt.size {
    invariant every desk in 0..desks {
      loads[desk] == dealt.count(each => each == desk) and loads[desk] <= desk_size
    }

    // Once a letter has been passed over, every desk is full, and stays so.
    invariant every earlier in 0..at {
      if dealt[earlier] is none {
        every desk in 0..desks { loads[desk] == desk_size }
      }
    }

    if dealt[at] is none
        and loads.find_min_by(load => load) is some(desk)
        and loads[desk] < desk_size {
      loads[desk] += 1
      dealt[at] = desk
    }
  }

  dealt
}

test "the oldest letters are spread over the desks" {
  expect deal([none, none, none, none, none], 2, 2) == [0, 1, 0, 1, none]
}

test "a letter stays on its desk, unless the desk has shrunk" {
  expect deal([none, 1, 0], 2, 1) == [none, 1, 0]
  expect deal([0, 0, 0], 2, 1) == [0, 1, none]
}
