// Reads the poets' folders and the secretary's settings, once they've stopped changing.
//
// A poet's folder settles as a whole, so that a rename, or a removal and then an upload, is seen as
// one change. Poets control their folders, so everything is reached through an `io.Folder`, which
// follows no link.
import file_details
import io
import system { FileKind, FileTime, FsError }
import ./competition { Competition, Mistake }
import ./entry { Upload }
import ./renames { Stamps }

pub const entries_folder = "entries"

// Enough of a file's details to tell that it has changed. Unlike `modified`, `changed` can't be set
// back by the program that uploads it.
data Mark {
  name: Text,
  kind: FileKind,
  size: Int,
  inode: Int,
  modified: FileTime,
  changed: FileTime,
  is_open_for_writing: Bool,
}

type Listing = files(List<Mark>) | unreadable(FsError)

data Sighting {
  listing: Listing,
  since: MonotonicTime,
  due: MonotonicTime,  // when it's overdue, unless it has settled by then
  is_settled: Bool = false,
  is_overdue: Bool = false,
}

// `patience` is how long something can go without settling, before the watcher reports that.
pub type Mode = one_round | watching(patience: Duration)

pub type Inbox {
  settle_time: Duration,
  mode: Mode,
  settings: Sighting? = none,
  folders: Map<Text, Sighting> = Map(),
}

pub fn Inbox.new(settle_time: Duration, mode: Mode) -> Inbox { Inbox { settle_time, mode } }

// Notes what has changed, and returns whether anything has just settled or become overdue.
pub fn Inbox.look(edit self, top: io.Folder) -> Bool {
  var has_news = false
  settings = @sight(@settings, list_settings(top), edit has_news)
  @settings = settings

  // This fails if the whole folder is missing, which mustn't count as everyone's withdrawal.
  entries = top.subfolder(entries_folder)
  var poets = Set.of(entries.list_names().filter(name => not name.starts_with(".")))
  poets.extend(@folders.keys())
  for poet in poets {
    sighting = @sight(@folders.get(poet), list_folder(entries, poet), edit has_news)
    @folders[poet] = sighting
  }

  has_news
}

fn Inbox.sight(self, last: read Sighting?, take listing: Listing, edit has_news: Bool) -> Sighting {
  now = Clock.monotonic()
  next_due = if @mode is :watching(patience) { now + patience } else { now }
  was = last else return Sighting { listing, since: now, due: next_due }
  since = if was.listing == listing { was.since } else { now }
  due = if was.is_settled { next_due } else { was.due }
  is_settled = now - since >= @settle_time
  is_overdue = not is_settled and now >= due
  if (is_settled and not was.is_settled) or (is_overdue and not was.is_overdue) { has_news = true }
  Sighting { listing, since, due, is_settled, is_overdue }
}

// Returns when the next look could find that something has settled or become overdue.
pub fn Inbox.next_news(self) -> MonotonicTime? {
  var times = @folders.filter_map((_, seen) => seen.next_news(@settle_time))
  if @settings?.next_news(@settle_time) is some(time) { times.push(time) }
  times.min()
}

fn Sighting.next_news(self, settle_time: Duration) -> MonotonicTime? {
  if @is_settled { return none }
  if @is_overdue { @since + settle_time } else { min(@since + settle_time, @due) }
}

// Returns whether a folder that was found to be changing should be reported. A single round has no
// later chance, so it reports even one that only changed after the last look.
pub fn Inbox.is_overdue(self, poet: Str) -> Bool {
  @mode is :one_round or @folders.get(poet)?.is_overdue == true
}

pub fn Inbox.are_settings_overdue(self) -> Bool { @settings?.is_overdue == true }

// Returns the names of the folders that have something in them, or can't be read.
pub fn Inbox.poets(self) -> List<Text> {
  @folders.keys().filter(poet => @folders[poet].listing is not :files([]))
}

// Returns none unless both files have settled. Half of a list of names would let a name through.
pub fn Inbox.read_settings(self, top: io.Folder) -> Competition? {
  sighting = try @settings
  if not sighting.is_settled { return none }
  if sighting.listing is :files(marks)
      and marks.first_where(mark => mark.is_open_for_writing) is some(mark) {
    fail Mistake { file: mark.name, problem: "it's open for writing, so save it and close it" }
  }

  rules = top.read(competition.rules_file)
  entrants = top.read_text(competition.entrants_file)
  if list_settings(top) != sighting.listing { return none }
  competition.parse(rules, entrants)
}

pub type Obstacle = being_written | too_large | not_a_file | failed(FsError)
pub data Unread { file: Text, obstacle: Obstacle }

pub type Contents =
  | changing
  | unreadable(FsError)
  | settled(uploads: List<Upload>, unread: List<Unread>)  // The uploads are oldest first.

pub fn Inbox.read_folder(self, top: io.Folder, poet: Str, largest_poem_bytes: Int) -> Contents {
  // Each text is exactly what was read from that file of that poet's.
  claim if succeeds and result is :settled(found, _) {
    every upload in found { was_read(poet, upload) }
  }

  // A folder that was never seen has been missing for as long as the settings have been watched.
  var listing = Listing.files([])
  if @folders.get(poet) is some(sighting) {
    if not sighting.is_settled { return :changing }
    listing = sighting.listing
  }

  marks = match listing {
    :files(found) => found
    :unreadable(reason) => return :unreadable(reason)
  }

  entries = top.subfolder(entries_folder)
  var uploads = List<Upload>(), unread = List<Unread>()
  for mark in marks.sorted_by(mark => mark.modified) {
    text = read_poem(entries, poet, mark, largest_poem_bytes) catch obstacle {
      unread.push(Unread { file: mark.name, obstacle })
      continue
    }

    uploads.push(Upload { file: mark.name, text })
  }

  if list_folder(entries, poet) == listing { :settled(uploads, unread) } else { :changing }
}

// An inode alone won't do, since a new file can get a removed one's.
pub fn Inbox.stamps(self, poet: Str) -> Stamps {
  some(:files(marks)) = @folders.get(poet)?.listing else return Map()
  Map.of(marks, mark => (copy mark.name, "{mark.inode} {mark.size} {mark.modified}"))
}

// Returns what's in the poet's files just now, settled or not, so it's only fit for comparing.
// It leaves out those that can't be read, unless that's the machine's fault and not the poet's.
pub fn peek(top: io.Folder, poet: Str, largest_poem_bytes: Int) -> List<Upload> {
  var uploads = List<Upload>()
  entries = top.subfolder(entries_folder)
  match list_folder(entries, poet) {
    :unreadable(reason) => if is_machine_fault(reason) { fail entries.error(poet, reason) }
    :files(marks) => for mark in marks {
      text = entries.read(path_of(poet, mark.name), largest_poem_bytes) catch e {
        if is_machine_fault(e.reason) { fail e }
        continue
      }

      uploads.push(Upload { file: mark.name, text })
    }
  }

  uploads
}

fn is_machine_fault(reason: FsError) -> Bool {
  reason is :other | :canceled or reason.is_transient()
}

spec fn was_read(poet: Str, upload: Upload) -> Bool {
  any io.Folder.read(_, path, _) returned text {
    path == path_of(poet, upload.file) and text == upload.text
  }
}

fn path_of(poet: Str, file: Str) -> Text { "{poet}/{file}" }

fn read_poem(entries: io.Folder, poet: Str, mark: Mark, largest_poem_bytes: Int) -> List<u8> {
  if mark.kind is not :file { fail Obstacle.not_a_file }
  if mark.is_open_for_writing { fail Obstacle.being_written }
  entries.read(path_of(poet, mark.name), largest_poem_bytes) catch e {
    fail if e.reason is :too_large { Obstacle.too_large } else { Obstacle.failed(e.reason) }
  }
}

fn list_settings(top: io.Folder) -> Listing {
  list_files(top, [competition.rules_file, competition.entrants_file])
}

fn list_folder(entries: io.Folder, poet: Str) -> Listing {
  {
    folder = entries.subfolder(poet)
    list_files(folder, folder.list_names().filter(name => not is_scratch(name)))
  } catch e {
    if e.reason is :missing { :files([]) } else { :unreadable(e.reason) }
  }
}

fn list_files(folder: io.Folder, names: [Text]) -> Listing {
  :files(names.filter_map(name => mark_of(folder, name))) catch e { :unreadable(e.reason) }
}

fn mark_of(folder: io.Folder, name: Str) -> Mark? {
  details = try file_details.metadata_in(folder, name)
  Mark {
    name,
    kind: details.kind,
    size: details.size,
    inode: details.inode,
    modified: details.modified,
    changed: details.changed,
    // Linux can't tell for another user's file, and then only the settling time protects it.
    is_open_for_writing: details.kind is :file and folder.is_open_for_writing(name) == true,
  }
}

const scratch_endings: List<Text> = ["~", ".tmp", ".part", ".filepart", ".crdownload"]
const backup_endings: List<Text> = [".bak", ".backup", ".old", ".orig", ".save"]

// Editors, upload programs and Windows make these files.
fn is_scratch(name: Str) -> Bool {
  lowered = name.lower_ascii()
  name.starts_with(".")
    or name.starts_with("~$")
    or scratch_endings.any(ending => name.ends_with(ending))
    or backup_endings.any(ending => lowered.ends_with(ending))
    or lowered is "desktop.ini" | "thumbs.db"
    or lowered.ends_with(":zone.identifier")
}
