// separator --office FOLDER COMMAND
//
// The command line. `work` runs the worker, and staff use the other commands, while it runs or not.
import cli
import error
import io
import sockets
import tasks
import ./desks { DeskSize, Readers }
import ./filings { Approval }
import ./folders { Folders }
import ./journal { Journal }
import ./learning { Quorum }
import ./moves { Phrase }
import ./office { Event, Number, Office, Verdict }
import ./regrouping { Plan }
import ./strikes
import ./views
import ./worker

// Finds the form letters in constituent mail, and the personal sentences hidden in them.
data Options {
  office: cli.File,  // the folder that holds the inbox, the outbox and the journal
  command: Command,
}

type Command =
  | work(Work)  // run the worker
  | report  // count each campaign's senders and letters
  | template(campaign: Number)  // print a campaign's template
  | approve(campaign: Number, Approve)  // approve a campaign's form reply, read from standard input
  | strike(campaign: Number, line: Number, Strike)  // have a template's line read as an addition
  | split(campaign: Number, Split)  // move the letters that have a phrase to a new campaign
  | merge(campaign: Number, Merge)  // move all of a campaign's letters to another
  | desk(reader: Text)  // print the sentences that a reader should read
  | close(letter: Number, Close)  // record that a letter has been read
  | pass(letter: Number, Pass)  // pass a letter on your desk to a colleague
  | show(letter: Number)  // print how a letter differs from its template
  | rebuild(letter: Number)  // print a letter exactly as it was sent

data Work {
  readers: Readers,         // a staff reader; repeat this for each one
  desk_size: DeskSize = 5,  // how many letters a reader holds at once
  pace: Interval = 1s,      // the time between two form replies
  once: Bool,               // do the work that's waiting, and exit
  quorum: Quorum = 5,       // how many senders it takes to make wording shared
}

data Approve {
  through: Number,  // the last line of the template that you have read
}

data Strike {
  undo: Bool,  // make it shared wording again
}

data Split {
  phrase: Text,  // words that stand in a row in each letter that should move
}

data Merge {
  kept: Number,  // the campaign that takes them
}

data Close {
  reader: Text,          // who read it
  verdict: Verdict,      // form if the form reply will do, or personal if staff have dealt with it
  struck: List<Number>,  // a struck line that you read in it, as your desk says
}

data Pass {
  reader: Text,     // who has it now
  colleague: Text,  // who should read it
}

type Interval = Duration where it > 0s

Options is cli.Cli { office as "-o --office FOLDER", command as "COMMAND" }
Work is cli.Cli { readers as "--reader NAME" }
Approve is cli.Cli { through as "--through LINE" }
Split is cli.Cli { phrase as "--on PHRASE" }
Merge is cli.Cli { kept as "--into KEPT" }
Pass is cli.Cli { reader as "--reader NAME", colleague as "--to COLLEAGUE" }

Close is cli.Cli {
  reader as "--reader NAME", verdict as "--as", struck as "--struck LINE"
}

fn run(folders: Folders, command: Command) {
  match command {
    :work(options) => work(folders, options)
    :report => io.write_stdout(views.report(load(folders)))
    :template(campaign) => io.write_stdout(views.template(load(folders), campaign - 1))
    :approve(campaign, options) => {
      reply = io.read_stdin().into_text() else fail error.other("the reply isn't UTF-8")
      record(folders, :approved(campaign - 1, Approval { reply, lines: options.through }))
    }
    :strike(campaign, line, options) if options.undo =>
      record(folders, :unstruck(campaign - 1, line - 1))
    :strike(campaign, line, _) =>
      record_with(folders, office => strikes.strike(office, campaign - 1, line - 1))
    :split(campaign, options) =>
      regroup(folders, office => regrouping.split(office, campaign - 1, Phrase(options.phrase)))
    :merge(campaign, options) =>
      regroup(folders, office => regrouping.merge(office, campaign - 1, options.kept - 1))
    :desk(reader) => io.write_stdout(views.desk(load(folders), reader))
    :close(letter, options) => close(folders, letter - 1, options)
    :pass(letter, options) => record(folders, :passed(letter - 1, office.Pass {
      reader: options.reader,
      colleague: options.colleague,
    }))
    :show(letter) => io.write_stdout(views.differences(load(folders), letter - 1))
    :rebuild(letter) => {
      office = load(folders)
      io.write_stdout(office.text(office.letter(letter - 1)))
    }
  }
}

fn load(folders: Folders) -> Office { journal.load(folders.journal()) }

fn close(folders: Folders, index: Size, options: Close) {
  record_with(folders, office => {
    office.require_seen(index, options.struck.map(line => line - 1))
    [:closed(index, options.reader, options.verdict)]
  })
}

fn regroup<E>(folders: Folders, decide: fn(Office) -> Plan fails E) {
  var outcome = ""
  record_with(folders, office => {
    plan = decide(office)
    outcome = "letters moved to campaign {plan.to + 1}: {plan.count}\n"
    plan.events
  })

  io.write_stdout(outcome)
}

fn record(folders: Folders, event: Event) { record_with(folders, _ => [event]) }

fn record_with<E>(folders: Folders, decide: fn(Office) -> List<Event> fails E) {
  // Only the worker starts a journal, so that a mistyped folder doesn't become an office.
  if not io.exists(folders.journal()) { fail io.error(folders.journal(), :missing) }
  var saved = Journal()
  saved.change(folders, decide)
}

fn work(folders: Folders, options: Work) {
  settings = worker.Settings {
    once: options.once,
    quorum: options.quorum,
    readers: options.readers,
    desk_size: options.desk_size,
    pace: options.pace,
  }

  _ = sockets.until_signal([:int, :term, :hup], 10s, () => {
    // A signal makes the worker's file calls fail. The next run picks up from any such point.
    worker.run(folders, settings) catch e {
      if not tasks.is_canceled() { fail e }
    }
  })
}

fn main() -> u8 {
  options = cli.read<Options>("separator") catch e { return cli.report(e) }
  run(Folders { top: options.office.path() }, options.command) catch e {
    return io.report(1, "separator: {e}")
  }

  0
}
