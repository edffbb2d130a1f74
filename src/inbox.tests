import file_details
import io
import system { FakeDisk, FileTime }
import tasks
import ./competition { Mistake }

fn disk() -> FakeDisk {
  var disk = FakeDisk.new()
  disk.write_file(
    "c/competition.json",
    `{"closing_day":"2027-03-01","minimum_batch":3,"judges":[]}`,
  )
  disk.write_file("c/entrants.csv", "folder,names,contacts\ngwen,Gwen,\n")
  disk.write_file("c/entries/gwen/a.txt", "un")
  disk
}

with Fs, Disk, FileInfo, FileControl = disk()

fn top() -> io.Folder { io.Folder.open_to_read("c") }

fn Inbox.look_after(edit self, time: Duration) -> Bool {
  _ = tasks.sleep(time)
  @look(top())
}

fn settled() -> Inbox {
  var inbox = Inbox(30s, :watching(5m))
  expect not inbox.look_after(0s)
  expect inbox.look_after(30s)
  inbox
}

fn Inbox.gwen(self) -> Contents { @read_folder(top(), "gwen", 10) }

fn upload(file: Str, text: Str) -> Upload { Upload { file, text: copy text.bytes } }

test "a folder is read only after it has been still for the settling time" {
  var inbox = settled()
  expect inbox.gwen() == :settled([upload("a.txt", "un")], [])
  io.save("c/entries/gwen/a.txt", "dau")
  expect inbox.gwen() == :changing
  expect not inbox.look_after(1s) and not inbox.look_after(29s) and inbox.gwen() == :changing
  expect inbox.look_after(1s) and inbox.gwen() == :settled([upload("a.txt", "dau")], [])
  expect not inbox.look_after(1m)
}

test "files come oldest first, and scratch files are left out" {
  io.save("c/entries/gwen/b.txt", "dau")
  file_details.set_times("c/entries/gwen/b.txt", FileTime.from_seconds(9), FileTime.from_seconds(9))
  for name in [".a.txt.swp", "a.txt~", "c.txt.part"] { io.save("c/entries/gwen/{name}", "x") }
  expect settled().gwen() == :settled([upload("b.txt", "dau"), upload("a.txt", "un")], [])
}

test "a backup or a file that Windows makes is left out, in any case" (capitals: [Bool; 24]) {
  var name = ""
  spelling = each("desktop.ini", "thumbs.db", "a.txt:zone.identifier", "a.bak", "a.txt.backup")
  for at, c in spelling.char_list() {
    name.add(if capitals[at] { "{c}".upper_ascii() } else { "{c}" })
  }

  io.save("c/entries/gwen/{name}", "x")
  io.save("c/entries/gwen/{name}.txt", "dau")
  expect settled().gwen() is :settled(uploads, [])
    and Set.of(uploads) == Set.of([upload("a.txt", "un"), upload("{name}.txt", "dau")])
}

test "a link, a large file and an open file aren't read" {
  file_details.make_symlink("../../entrants.csv", "c/entries/gwen/link")
  io.save("c/entries/gwen/long", "un dau tri pedwar")
  _file = io.open_to_write("c/entries/gwen/a.txt")
  expect settled().gwen() is :settled([], unread)
    and unread.sorted_by(each => each.file).map(each => each.obstacle)
      == [:being_written, :not_a_file, :too_large]
}

test "a file that's denied doesn't hide the rest of its folder" {
  io.save("c/entries/gwen/b.txt", "dau")
  file_details.chmod("c/entries/gwen/a.txt", 0)
  expect settled().gwen()
    == :settled([upload("b.txt", "dau")], [Unread { file: "a.txt", obstacle: :failed(:denied) }])
}

test "a removed folder is empty once it has settled, but one that can't be read isn't" {
  var inbox = settled()
  io.remove_tree("c/entries/gwen")
  expect not inbox.look_after(1s) and inbox.gwen() == :changing
  expect inbox.look_after(30s) and inbox.gwen() == :settled([], [])
  file_details.make_symlink("..", "c/entries/gwen")
  expect settled().gwen() is :unreadable(_)
}

test "losing the whole of entries/ is a failure" {
  var inbox = settled()
  io.remove_tree("c/entries")
  expect inbox.look_after(1s) fails io.Error { reason: :missing, .. }
}

test "the settings are read only once they have settled" {
  var inbox = settled()
  expect inbox.read_settings(top())?.entrants.size == 1
  io.save("c/entrants.csv", "folder,names,contacts\n")
  expect inbox.read_settings(top()) is none
  expect not inbox.look_after(1s) and inbox.read_settings(top()) is none
  expect inbox.look_after(30s) and inbox.read_settings(top())?.entrants.size == 0

  _file = io.open_to_write("c/entrants.csv")
  expect settled().read_settings(top()) fails Mistake { .. }
}
