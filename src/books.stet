// Lets the worker's tasks take turns with one journal.
import tasks
import ./folders { Folders }
import ./journal { Journal }
import ./office { Event, Office }

const returned = tasks.Notify.new()

// A change waits for the disk, which a shared method can't do. So a task takes the journal away.
pub shared port Books = Shelf { borrow, put_back }

pub unique type Shelf { journal: Journal? }

pub fn Shelf.new() -> Shelf { Shelf { journal: Journal() } }

fn Shelf.borrow(edit self) -> Journal? { @journal.take() }

fn Shelf.put_back(edit self, take borrowed: Journal) {
  @journal = borrowed
  returned.wake_all()
}

// Saves the events that `decide` returns for the office as it is now.
pub fn change<E>(folders: Folders, decide: fn(Office) -> List<Event> fails E) {
  claim if succeeds { Journal.change returned _ }

  :ok(taken) = returned.wait_for_item(() => Books.borrow()) else fail NoAnswer {}
  var borrowed = taken
  borrowed.change(folders, decide) catch e {
    Books.put_back(borrowed)
    fail e
  }

  Books.put_back(borrowed)
  _ = tasks.yield_now()  // Otherwise a busy task would take the journal straight back.
}

// Answers a question about the office as it is now.
pub fn ask<R: Owned>(folders: Folders, question: fn(Office) -> R) -> R {
  var answer: R? = none
  change(folders, office => {
    answer = some(question(office))
    []
  })

  take answer else panic("a change that succeeds has asked")
}
