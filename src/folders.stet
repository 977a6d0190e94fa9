// Names the files in an office's folder.
import io

pub data Folders { top: Path }

pub fn Folders.journal(self) -> Path { "{@top}/journal" }
pub fn Folders.worker_lock(self) -> Path { "{@top}/worker.lock" }
pub fn Folders.inbox(self) -> Path { "{@top}/inbox" }
pub fn Folders.drafts(self) -> Path { "{@top}/drafts" }
pub fn Folders.outbox(self) -> Path { "{@top}/outbox" }
pub fn Folders.rejected(self) -> Path { "{@top}/rejected" }

// The inbox file that's being taken in.
pub fn Folders.opened(self) -> Path { "{@top}/opened.jsonl" }

pub fn Folders.create(self) {
  for folder in [@inbox(), @drafts(), @outbox(), @rejected()] { io.make_folders(folder) }
}
