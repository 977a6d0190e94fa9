// Keeps the office on disk, as a file that the worker and staff commands take turns to add to.
//
// Each line is one change, which happens in full or not at all: a checksum, a space, and a JSON
// list of events.
import crc
import io
import json
import ./folders { Folders }
import ./office { Event, Office }
import ./strikes

const checksum_size = 8

pub data Damaged { at: Size }

pub Damaged is Shown {
  fn text(self) -> LogLine { "the journal is damaged at byte {@at}" }
}

// `end` is where the last whole change ends. Without a bookmark, the next turn starts afresh.
pub unique type Journal {
  pub readonly office: Office = Office(),
  end: Size = 0,
  checksums: Text = "",  // those of the changes before `end`, in order
  bookmark: io.Bookmark? = none,
}

pub fn Journal.new() -> Journal { Journal {} }

// Returns the office as it's saved, and writes nothing.
pub fn load(path: Path) -> Office {
  file = io.open(path)
  file.lock(shared: true)
  var journal = Journal()
  journal.read_on(file)
  _ = strikes.catch_up(edit journal.office)
  take journal.office
}

// Catches up with what others have saved, and then saves the events that `decide` returns. Nobody
// else can change the office in between.
pub fn Journal.change<E>(edit self, folders: Folders, decide: fn(Office) -> List<Event> fails E) {
  // Nothing that the office refused is saved, and what's saved is on the disk before this returns.
  claim before io.Appender.add(_, _) { Office.apply never failed }
  claim after io.Appender.add(_, _) returned _ { io.Appender.sync called }
  claim if succeeds {
    io.Appender.add never failed and io.Appender.sync never failed
  }

  // Events that were encoded to be saved are saved.
  claim if succeeds { json.encode never called or io.Appender.add returned _ }

  // Nothing is cut from the journal until it has been saved elsewhere.
  claim before io.Appender.cut_to(appender, size) {
    size == appender.size or keep_torn_end returned _
  }

  turn = take_turn(folders)
  var log = io.open_appender(folders.journal(), @bookmark.take())
  if log.change is not :same {
    if log.change is :other { @read_afresh(log.file) } else { @read_on(log.file) }
    if log.size != @end { keep_torn_end(folders, log.file, @end, log.size) }
    log.cut_to(@end)
    log.sync()
  }

  // Nothing is decided about an office that may have overlooked a struck sentence.
  var events = strikes.catch_up(edit @office)
  applied = events.size
  events.append(decide(@office))
  if not events.is_empty() {
    record = json.encode(events)
    for event in take events.split_off(applied) { @office.apply(event) }
    turn.resize(1)
    sum = checksum(record)
    log.add("{sum} {record}\n")
    log.sync()
    turn.resize(0)
    @end = log.size
    @checksums.add(sum)
  }

  @bookmark = log.into_bookmark()
}

// Waits for other writers, and returns the lock file, which is empty unless a change is on its way
// to the disk. That mark needs no sync, since after a power cut whatever reads back is on the disk.
fn take_turn(folders: Folders) -> io.File {
  turn = io.open_to_write(folders.journal_lock(), durable: false)
  turn.lock()

  // The last writer's sync may have failed. Its bytes then read back, but only a copy saves them.
  if turn.size() > 0 {
    if io.exists(folders.journal()) { io.save(folders.journal(), io.read(folders.journal())) }
    turn.resize(0)
  }

  turn
}

// A last change that was damaged looks just like one that a crash tore, and may hold the only copy
// of its letters.
fn keep_torn_end(folders: Folders, file: io.File, start: Size, end: Size) {
  claim if succeeds { io.save returned _ }

  torn = file.read_exact(start, end - start) else fail Damaged { at: start }
  kept = "torn-{start}-{checksum(torn)}"
  io.make_folders(folders.rejected())
  io.save("{folders.rejected()}/{kept}", torn)
  Log.line("the journal's last change isn't whole, and is now in rejected/{kept}")
}

fn checksum(record: [u8]) -> Text { crc.crc32c(0, record).hex(checksum_size) }

// Changes that were whole before and aren't now were damaged, and not torn by a crash.
fn Journal.read_afresh(edit self, file: io.File) {
  var fresh = Journal()
  fresh.read_on(file)
  if not fresh.checksums.starts_with(@checksums) { fail Damaged { at: min(fresh.end, @end) } }
  self = fresh
}

// A crash can tear only the last change. So a bad line with anything after it is damage.
fn Journal.read_on(edit self, file: io.File) {
  // A saved event that the office refuses is never skipped.
  claim if succeeds { Office.apply never failed }

  size = file.size()
  var reader = file.reader(@end), at = @end
  while reader.read_until('\n') is some(line) {
    if at != @end { fail Damaged { at: @end } }
    at += line.size + 1
    (sum, some(record)) = line.cut(' ') else continue
    if at > size or sum != checksum(record).bytes {
      if holds_another_change(record) { fail Damaged { at: @end } }
      continue
    }

    events = json.decode_saved<List<Event>>(record) catch _ { fail Damaged { at: @end } }
    for event in take events {
      @office.apply(event) catch _ { fail Damaged { at: @end } }
    }

    @end = at
    @checksums.add(sum.utf8_lossy())
  }
}

// Damage to a line's end joins two changes. A letter can't imitate the start of one, since its
// quotes are escaped, and no letter of the alphabet follows the quote that closes it.
fn holds_another_change(record: [u8]) -> Bool {
  var rest = record
  while rest.cut_bytes(` [{"`) is (_, some(after)) {
    if after.first() is some(byte) and byte.is_letter() { return true }
    rest = after
  }

  false
}
