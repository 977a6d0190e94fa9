// Runs the worker's jobs side by side.
import error
import io
import tasks
import ./books { Books, Shelf }
import ./desks
import ./folders { Folders }
import ./intake
import ./learning { Quorum }
import ./replies
import ./sorting

const poll_interval = 1s

pub data Settings {
  once: Bool,
  quorum: Quorum,
  readers: desks.Readers,
  desk_size: desks.DeskSize,
  pace: Duration,
}

type Job = intake | sorting | dealing | replying

// Works until it's canceled. With `once`, it does each job once, in order.
pub fn run(folders: Folders, settings: Settings) {
  folders.create()
  _lock = io.lock(folders.worker_lock(), 0s) catch io.Error { reason: :busy, .. } {
    fail error.other("another worker is running in this office")
  }

  with Books = Shelf() {
    books.change(folders, _ => [])  // This creates the journal, or finds that it's damaged.
    if settings.once {
      for job in Job.all { run_job(job, folders, settings) }
    } else {
      tasks.each_index(Job.all.size, index => run_job(Job.all[index], folders, settings))
    }
  }
}

fn run_job(job: Job, folders: Folders, settings: Settings) {
  match job {
    :intake => repeat(settings, () => intake.empty_inbox(folders))
    :sorting => {
      var studied = sorting.Progress {}
      repeat(settings, () => { studied = sorting.study(folders, settings.quorum, studied) })
    }
    :replying => repeat(settings, () => replies.send_due(folders, settings.pace))
    :dealing => repeat(settings, () => {
      books.change(folders, office => desks.round(office, settings.readers, settings.desk_size))
    })
  }
}

fn repeat<E>(settings: Settings, round: fn() fails E) {
  round()
  while not settings.once and tasks.sleep(poll_interval) is :woke { round() }
}
