import file_details
import system { FakeDisk }
import ./books { Books, Shelf }
import ./journal

with Fs, Disk, FileInfo, FileControl = FakeDisk.new()

test "a file that can't be read is kept aside, and holds up no other" {
  folders = Folders { top: "office" }
  folders.create()
  io.save("office/inbox/a.jsonl", "private")
  io.save("office/inbox/b.jsonl", `{"from":"ann@x.org","body":"Hi."}`)
  file_details.chmod("office/inbox/a.jsonl", 0)
  with Books = Shelf() { empty_inbox(folders) }

  expect journal.load(folders.journal()).letters.size == 1
  expect Fs.files.any(
    (path, bytes) => path.contains("rejected/unreadable-") and bytes == "private".bytes
  )
}

test "a file that has no letter in it is kept byte for byte" (start: List<u8>, end: List<u8>) {
  folders = Folders { top: "office" }
  folders.create()
  contents = concat([start, "x", each("", "\r\n", "\n \n"), end])
  io.save("office/inbox/a.jsonl", contents)
  with Books = Shelf() { empty_inbox(folders) }

  [kept] = io.list_names(folders.rejected()) else panic("one file should have been kept")
  expect io.read("{folders.rejected()}/{kept}") == contents
}
