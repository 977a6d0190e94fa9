// Hands the letters that need reading to a limited pool of readers.
part proofs/desks

import ./office { Event, Letter, Office, awaits_reader, desk_of, has_arrived, is_on_desk }

pub type DeskSize = Int where it >= 1
pub type Readers = List<Text> where is_pool(it), "needs at least one name, and none twice"

fn is_pool(names: [Text]) -> Bool {
  not names.is_empty() and every later in 0..names.size {
    every earlier in 0..later { names[earlier] != names[later] }
  }
}

// Returns what the worker saves in one round.
pub fn round(office: Office, readers: Readers, desk_size: DeskSize) -> List<Event> {
  lapses = lapsed_passes(office, readers).map(index => Event.lapsed(index))
  assignments(office, readers, desk_size) + lapses
}

// Returns the letters that were passed to nobody in the pool, or have nothing left to read.
fn lapsed_passes(office: Office, readers: Readers) -> List<Size> {
  claim every index in result { index < office.letters.size }
  claim every index, letter in office.letters {
    result.has(index) == (letter.pass is not none and not can_arrive(office, readers, letter))
  }

  office.letters_where(letter => {
    pass = letter.pass else return false
    not readers.has(pass.colleague) or not office.needs_reader(letter)
  })
}

spec fn can_arrive(office: Office, readers: [Text], letter: Letter) -> Bool {
  letter.pass is some(pass)
    and readers.has(pass.colleague)
    and awaits_reader(office.campaigns, letter)
}

// Returns the assignments that bring every desk up to date.
fn assignments(office: Office, readers: Readers, desk_size: DeskSize) -> List<Event> {
  claim every event in result {
    event is :assigned(index, reader)
      and index < office.letters.size
      and not office.letters[index].is_read()
      and holder_after(office, result, index) == reader
  }

  claim every reader in readers { load_after(office, result, reader) <= desk_size }
  claim every index, letter in office.letters {
    if awaits_reader(office.campaigns, letter) {
      match holder_after(office, result, index) {
        some(reader) => readers.has(reader)
        none => every reader in readers { load_after(office, result, reader) == desk_size }
      }
    }
  }

  claim every index, letter in office.letters {
    if can_arrive(office, readers, letter)
        and letter.pass is some(pass)
        and holder_after(office, result, index) != pass.colleague {
      load_after(office, result, pass.colleague) == desk_size
        and every other, rival in office.letters {
          if awaits_reader(office.campaigns, rival)
              and holder_after(office, result, other) == pass.colleague {
            rival.pass?.colleague == pass.colleague
          }
        }
    }
  }

  unread = office.unread()
  held = unread.map(index => readers.find(try office.letters[index].reader()))
  passed_to = unread.map(index => readers.find(try office.letters[index].pass?.colleague))
  plan = deal(held, passed_to, readers.size, desk_size)
  prove every later in 0..unread.size {
    every earlier in 0..later { unread[earlier] < unread[later] }
  }

  var events = List<Event>()
  for at, desk in plan {
    invariant every event in events {
      event is :assigned(index, reader)
        and index < office.letters.size
        and not office.letters[index].is_read()
        and holder_after(office, events, index) == reader
        and (at == unread.size or index < unread[at])
    }

    invariant every other, index in unread {
      holder_after(office, events, index)
        == if other < at { name_of(readers, plan[other]) } else { office.letters[index].reader() }
    }

    reader = desk.map(index => readers[index])
    if reader != office.letters[unread[at]].reader() { events.push(:assigned(unread[at], reader)) }
  }

  prove every desk, reader in readers {
    load_after(office, events, reader) == plan.count(place => place == desk)
  } by {
    prove every at, index in unread {
      (holder_after(office, events, index) == reader) == (plan[at] == desk)
    }

    prove unread.count(index => holder_after(office, events, index) == reader)
      == plan.count(place => place == desk)
  }

  prove every at, index in unread {
    holder_after(office, events, index) == name_of(readers, plan[at])
      and (passed_to[at] is not none) == can_arrive(office, readers, office.letters[index])
      and (passed_to[at] is none
        or name_of(readers, passed_to[at]) == office.letters[index].pass?.colleague)
  }

  prove every at, _ in unread {
    if passed_to[at] is some(desk) and plan[at] != desk {
      every rival in unread {
        if holder_after(office, events, rival) == readers[desk] {
          office.letters[rival].pass?.colleague == readers[desk]
        }
      }
    }
  }

  events
}

spec fn name_of(readers: [Text], place: Int?) -> Text? { readers.get(try place) }

// Who holds a letter once these assignments have been made.
spec fn holder_after(office: Office, events: [Event], index: Int) -> Text? {
  last = events.last() else return (try office.letters.get(index)).reader()
  if last is :assigned(letter, reader) and letter == index { return reader }
  holder_after(office, events[..events.size - 1], index)
}

spec fn load_after(office: Office, events: [Event], reader: Text) -> Int {
  range_list(0, office.letters.size)
    .filter(index => awaits_reader(office.campaigns, office.letters[index]))
    .count(index => holder_after(office, events, index) == reader)
}

// Given the desk that each letter is on now and the one that it was passed to, oldest letter first,
// returns where each should be. Passed letters have the first call on a desk. Any other stays where
// it is if it can, and otherwise goes to the emptiest desk.
fn deal(held: [Int?], passed_to: [Int?], desks: Size, desk_size: DeskSize) -> List<Int?> {
  require passed_to.size == held.size
  claim result.size == held.size
  claim every place in result {
    if place is some(desk) { 0 <= desk < desks }
  }

  // No reader is handed more letters than a desk holds.
  claim every desk in 0..desks { result.count(place => place == desk) <= desk_size }

  // No letter waits while a desk has room.
  claim every at in 0..result.size {
    if result[at] is none {
      every desk in 0..desks { result.count(place => place == desk) == desk_size }
    }
  }

  // No letter is handed out ahead of an older one that waits, unless it goes where it was passed,
  // or the older one waits for a colleague.
  claim every later in 0..result.size {
    every earlier in 0..later {
      result[earlier] is not none
        or result[later] is none
        or result[later] == held[later]
        or result[later] == passed_to[later]
        or (passed_to[earlier] is not none and passed_to[later] is none)
    }
  }

  // A passed letter gets its desk, unless that's full of letters that were passed there.
  claim every at, wish in passed_to {
    if wish is some(desk) and result[at] != desk {
      result.count(place => place == desk) == desk_size
        and every other, place in result { place != desk or passed_to[other] == desk }
    }
  }

  arrived = List.filled_by(held.size, at => if held[at] == passed_to[at] { held[at] } else { none })
  var plan = Plan { places: List.filled(held.size, none), loads: List.filled(desks, 0), desk_size }
  plan.grant(arrived)
  plan.grant(passed_to)
  plan.grant(held)

  // A passed letter that didn't fit waits for its colleague, unless that would leave a desk with
  // room.
  plan.fill(at => passed_to[at] is none)
  plan.fill(_ => true)
  plan.places
}

// The desk that each letter has been given so far, and how many letters each desk has.
type Plan { places: List<Int?>, loads: List<Int>, desk_size: DeskSize }
  claim every desk, load in @loads {
    load == @places.count(place => place == desk) and load <= @desk_size
  }
  claim every place in @places {
    if place is some(desk) { 0 <= desk < @loads.size }
  }

// Gives each letter that has no desk yet the one that it wishes for, while that has room.
fn Plan.grant(edit self, wishes: [Int?]) {
  require wishes.size == @places.size
  claim adds_to(old self, self)
  claim every at, wish in wishes {
    (@places[at] == (old @places)[at] or @places[at] == wish)
      and (@places[at] is not none
        or wish is not some(desk)
        or (0 <= desk < @loads.size and @loads[desk] == @desk_size))
  }

  for at, wish in wishes {
    if @places[at] is none and wish is some(desk) { @offer(at, desk) }
  }
}

// Gives each letter that has no desk yet, and may go to any, the emptiest.
fn Plan.fill(edit self, may_go: fn(Int) -> Bool) {
  claim adds_to(old self, self)
  claim every at, place in @places { may_go(at) or place == (old @places)[at] }

  // Once a letter has been passed over, every desk is full, and stays so.
  claim every at, place in @places {
    if place is none and may_go(at) {
      (every load in @loads { load == @desk_size })
        and every later in at..@places.size { @places[later] == (old @places)[later] }
    }
  }

  for at in 0..@places.size {
    if @places[at] is none and may_go(at) and @loads.find_min_by(load => load) is some(desk) {
      @offer(at, desk)
    }
  }
}

// No letter has lost its desk, and no desk that was full has been given one.
spec fn adds_to(before: Plan, after: Plan) -> Bool {
  after.desk_size == before.desk_size
    and after.loads.size == before.loads.size
    and after.places.size == before.places.size
    and (every desk, load in before.loads { load <= after.loads[desk] })
    and every at, place in before.places {
      after.places[at] == place
        or (place is none
          and after.places[at] is some(desk)
          and 0 <= desk < before.loads.size
          and before.loads[desk] < before.desk_size)
    }
}

fn Plan.offer(edit self, at: Size, desk: Int) {
  require @places[at] is none

  if @loads[desk] < @desk_size {
    @loads[desk] += 1
    @places[at] = desk
  }
}

test "the oldest letters are spread over the desks" {
  expect deal([none; 5], [none; 5], 2, 2) == [0, 1, 0, 1, none]
}

test "a letter stays on its desk, unless the desk has shrunk" {
  expect deal([none, 1, 0], [none; 3], 2, 1) == [none, 1, 0]
  expect deal([0, 0, 0], [none; 3], 2, 1) == [0, 1, none]
}

test "a passed letter goes to its colleague, ahead of older ones and past an emptier desk" {
  expect deal([none, none, none], [none, none, 0], 2, 1) == [1, none, 0]
  expect deal([1, none], [none, 1], 2, 2) == [1, 1]
}

test "on a full desk, a passed letter takes the place of the newest that wasn't passed" {
  expect deal([1, 1, 1, none], [none, none, 1, 1], 2, 3) == [1, 0, 1, 1]
}

test "a letter waits for a desk that's full of passed letters, unless another would have room" {
  expect deal([none, 1, none], [1, 1, none], 2, 1) == [none, 1, 0]
  expect deal([none, 1], [1, 1], 2, 1) == [0, 1]
  expect deal([0, none], [1, none], 2, 1) == [1, 0]
}
