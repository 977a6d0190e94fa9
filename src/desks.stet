// Hands the letters that need reading to a limited pool of readers.
import ./office { Event, Office }

pub type DeskSize = Int where it >= 1

// Returns the assignments that bring every desk up to date. No two readers have the same name.
pub fn assignments(office: Office, readers: [Text], desk_size: DeskSize) -> List<Event> {
  unread = office.letters_where(letter => office.needs_reader(letter))
  held = unread.map(index => readers.find(try office.letters[index].reader()))
  var events = List<Event>()
  for at, desk in deal(held, readers.size, desk_size) {
    reader = desk.map(index => readers[index])
    if reader != office.letters[unread[at]].reader() { events.push(:assigned(unread[at], reader)) }
  }

  events
}

// Given the desk that each letter is on now, oldest letter first, returns where each should be. A
// letter stays where it is if it can, and otherwise goes to the emptiest desk.
fn deal(held: [Int?], desks: Size, desk_size: DeskSize) -> List<Int?> {
  claim result.size == held.size
  claim every place in result {
    if place is some(desk) { 0 <= desk < desks }
  }

  // No reader is handed more letters than a desk holds.
  claim every desk in 0..desks { result.count(place => place == desk) <= desk_size }

  // No letter waits while a desk has room.
  claim every at in 0..result.size {
    if result[at] is none {
      every desk in 0..desks { result.count(place => place == desk) == desk_size }
    }
  }

  var dealt = List<Int?>(), loads = List.filled(desks, 0)
  for place in held {
    if place is some(desk) and loads[desk] < desk_size {
      loads[desk] += 1
      dealt.push(desk)
    } else {
      dealt.push(none)
    }
  }

  for at in 0..dealt.size {
    invariant every desk in 0..desks {
      loads[desk] == dealt.count(each => each == desk) and loads[desk] <= desk_size
    }

    invariant every earlier in 0..at {
      if dealt[earlier] is none {
        every desk in 0..desks { loads[desk] == desk_size }
      }
    }

    if dealt[at] is none
        and loads.find_min_by(load => load) is some(desk)
        and loads[desk] < desk_size {
      loads[desk] += 1
      dealt[at] = desk
    }
  }

  dealt
}

test "the oldest letters are spread over the desks" {
  expect deal([none, none, none, none, none], 2, 2) == [0, 1, 0, 1, none]
}

test "a letter stays on its desk, unless the desk has shrunk" {
  expect deal([none, 1, 0], 2, 1) == [none, 1, 0]
  expect deal([0, 0, 0], 2, 1) == [0, 1, none]
}
