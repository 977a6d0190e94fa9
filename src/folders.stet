// Names the files in an office's folder.
import io

pub data Folders { top: Path }

pub fn Folders.journal(self) -> Path { "{@top}/journal" }
pub fn Folders.journal_lock(self) -> Path { "{@top}/journal.lock" }
pub fn Folders.worker_lock(self) -> Path { "{@top}/worker.lock" }
pub fn Folders.inbox(self) -> Path { "{@top}/inbox" }
pub fn Folders.outbox(self) -> Path { "{@top}/outbox" }
pub fn Folders.rejected(self) -> Path { "{@top}/rejected" }

// The inbox file that's being taken in.
pub fn Folders.opened(self) -> Path { "{@top}/opened.jsonl" }

// The reply that's about to go. It's in the outbox because a power cut can leave a file that was
// moved between two folders in both.
pub fn Folders.draft(self) -> Path { "{@outbox()}/.draft" }

pub fn Folders.create(self) {
  for folder in [@inbox(), @outbox(), @rejected()] { io.make_folders(folder) }
}
