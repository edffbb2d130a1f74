import file_details
import io
import system { FakeDisk, FileTime }
import unix { Metadata }
import ./booklet { Archive }
import ./booklet_file { Booklets }
import ./ledger { EntryId }
import ./office { Office }
import ./register { Released }
import ./removal

with Fs, Disk, FileInfo, FileControl = FakeDisk.new()

fn top() -> io.Folder { io.Folder.open_or_create("c") }

fn poem(number: Int, text: [u8], judges: [Text] = ["menna"]) -> Released {
  Released { id: EntryId { poet: "gwen", position: 0 }, number, text, judges }
}

fn names(judge: Str) -> List<Text> { top().list_names("judges/{judge}") }

fn clear_all_but(poems: [Released]) -> List<Trouble> {
  var troubles = List<Trouble>()
  archive = Archive()
  office = Office.open("c")
  removal.take_back(top(), poems, Booklets { archive, issued: Set(), office }, edit troubles)
  troubles
}

test "a copy has its poem's bytes, a neutral time and no write permission" (text: List<u8>) {
  deliver(top(), "menna", [poem(1, text), poem(2, "dau", ["alun"])])
  expect names("menna") == ["poem-1.txt"] and top().read("judges/menna/poem-1.txt") == text
  expect file_details.metadata_in(top(), "judges/menna/poem-1.txt") is some(details)
    and "{details.modified.moment()}".starts_with("2000-01-01")
    and details.mode == 0o444
}

test "a copy that was changed is put right, and a link isn't followed" {
  deliver(top(), "menna", [poem(1, "un")])
  top().save("other", "xx")
  top().remove("judges/menna/poem-1.txt")
  match each(0..3) {
    0 => {}
    1 => {
      top().save("judges/menna/poem-1.txt", "UN")
      set_neutral_times(top(), "judges/menna/poem-1.txt")
    }
    else => file_details.make_symlink("../../other", "c/judges/menna/poem-1.txt")
  }

  deliver(top(), "menna", [poem(1, "un")])
  expect top().read("judges/menna/poem-1.txt") == "un" and top().read("other") == "xx"
}

test "a delivery with nothing new changes nothing" {
  deliver(top(), "menna", [poem(1, "un")])
  before = file_details.metadata_in(top(), "judges/menna/poem-1.txt")
  Fs.time += 1_000_000_000
  deliver(top(), "menna", [poem(1, "un")])
  after = file_details.metadata_in(top(), "judges/menna/poem-1.txt")
  expect after?.inode == before?.inode and after?.changed == before?.changed
}

fn details_of(path: Str) -> Metadata {
  file_details.metadata_in(top(), "judges/{path}") else panic("there's no {path}")
}

test "no time tells a new or revised copy from the others, even after a failed delivery" {
  deliver(top(), "menna", [poem(1, "un"), poem(2, "dau")])
  Fs.time += 60_000_000_000
  poems = [poem(1, "un"), poem(2, each("dau", "DAU")), poem(3, "tri")]
  Fs.failing_changes = [each(0..50)]
  deliver(top(), "menna", poems) catch _ {}
  Fs.failing_changes = []

  Fs.time += 60_000_000_000
  _ = clear_all_but(poems)
  deliver(top(), "menna", poems)
  for name in names("menna") {
    details = details_of("menna/{name}")
    expect details.modified == neutral_time
    expect details.changed == details_of("menna/poem-1.txt").changed
  }
}

test "a copy that's been given another date gets the neutral one back" {
  deliver(top(), "menna", [poem(1, "un")])
  file_details.set_metadata(top(), "judges/menna/poem-1.txt", modified: FileTime.from_seconds(9))
  deliver(top(), "menna", [poem(1, "un")])
  expect details_of("menna/poem-1.txt").modified == neutral_time
}

test "a batch is made in the order of its numbers, and not by poet or arrival" {
  ids: [(Str, Size)] = [("mair", 1), ("tegid", 0), ("gwen", 2), ("mair", 0)]
  poems = List.filled_by(4, at => {
    Released { ..poem(at, "cerdd"), id: EntryId { poet: ids[at].0, position: ids[at].1 } }
  })

  deliver(top(), "menna", poems)
  expect names("menna").map(name => details_of("menna/{name}").inode).is_sorted()
}

test "a judge's folder is closed to others, and copies that are being made to the judge too" {
  deliver(top(), "menna", [])
  Fs.free_bytes = 3
  expect deliver(top(), "menna", [poem(1, "un"), poem(2, "dau")]) fails io.Error { .. }
  expect details_of("menna").mode == 0o750 and details_of("menna/{staging_folder}").mode == 0o700
}

// The program's own user can still work in it.
type FolderMode = Int where 0o700 <= it <= 0o777

test "whatever its mode, a folder is closed to others before it gets a copy" (mode: FolderMode) {
  deliver(top(), "menna", [poem(1, "un")])
  set_group = each(0, 0o2000)
  file_details.chmod("c/judges/menna", set_group | mode)
  poems: List<Released> = each([poem(1, "un")], [poem(1, "un"), poem(2, "dau")])
  Fs.failing_changes = [each(0..30)]
  deliver(top(), "menna", poems) catch _ {}
  Fs.failing_changes = []
  expect details_of("menna").mode % 8 == 0 or not names("menna").has("poem-2.txt")

  _ = clear_all_but(poems)
  deliver(top(), "menna", poems)
  expect details_of("menna").mode == set_group | (mode & 0o770)
}

test "a full disk delivers none of a batch" {
  deliver(top(), "menna", [])
  Fs.free_bytes = 3
  expect deliver(top(), "menna", [poem(1, "un"), poem(2, "dau")]) fails io.Error { .. }
  expect not any_exist(top())

  troubles = clear_all_but([])
  expect names("menna").is_empty() and troubles.is_empty()
}

test "whichever change to the disk fails, a batch is delivered whole or not at all" {
  deliver(top(), "menna", [poem(2, "dau")])
  Fs.failing_changes = [each(0..50)]
  poems = [poem(1, "un"), poem(2, "DAU"), poem(3, "tri"), poem(4, "pedwar")]
  earlier_changes = Fs.changes_tried
  deliver(top(), "menna", poems) catch _ {}
  expect Fs.changes_tried - earlier_changes < 50  // So every change has had its turn to fail.
  Fs.failing_changes = []
  copies = names("menna").filter(name => is_copy_name(name))
  expect copies == ["poem-2.txt"] or copies.size == 4
}

test "a judge who puts a folder in place of a copy doesn't get a glimpse of part of a batch" {
  top().make_folders("judges/menna/poem-2.txt/nodiadau")
  batch = [poem(1, "un"), poem(2, "dau"), poem(3, "tri")]
  expect deliver(top(), "menna", batch) fails io.Error { .. }
  expect names("menna") == [staging_folder, "poem-2.txt"]
  expect top().list_names("judges/menna/{staging_folder}").size == 3
}

test "copies are taken back from every folder, even if one fails, and notes are left" {
  for judge in ["alun", "menna"] {
    deliver(top(), judge, [poem(1, "un", ["alun", "menna"]), poem(2, "dau", ["alun", "menna"])])
  }

  top().save("judges/menna/poem-1 notes.txt", "da iawn")
  file_details.chmod("c/judges/alun", 0o500)
  troubles = clear_all_but([poem(2, "dau", ["alun", "menna"])])
  expect names("menna") == ["poem-1 notes.txt", "poem-2.txt"]
  expect troubles.map(trouble => (trouble.judge, trouble.error.reason)) == [("alun", :denied)]
}
