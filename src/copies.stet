// Makes each judge's folder match what has been released to that judge. Only files that are named
// like copies are touched, so judges can keep their notes there.
import file_details
import io
import system { FileTime }
import ./register { Released }

const judges_folder = "judges"

// New copies are made in this private subfolder, so that a judge never sees part of one, and a full
// disk doesn't deliver part of a batch.
const staging_folder = ".incoming"

// Noon on 1 January 2000, which is that date in nearly every time zone.
const neutral_time = FileTime.from_seconds(946_728_000)

pub fn copy_name(number: Int) -> Text { "poem-{number}.txt" }

fn is_copy_name(name: Str) -> Bool {
  name.strip_prefix("poem-")?.strip_suffix(".txt") is some(digits)
    and not digits.is_empty()
    and digits.bytes.all(byte => byte.is_digit())
}

// This includes the folders of those who are no longer listed as judges.
fn judges_on_disk(top: io.Folder) -> List<Text> {
  found = top.list(judges_folder) catch io.Error { reason: :missing, .. } { [] }
  found.filter(entry => entry.stat.kind is :folder).map(entry => entry.name)
}

pub fn any_exist(top: io.Folder) -> Bool {
  judges_on_disk(top).any(judge => {
    top.list_names("{judges_folder}/{judge}").any(name => is_copy_name(name))
  })
}

// Returns those of `numbers` that have a copy in the judge's folder.
pub fn find(top: io.Folder, judge: Str, numbers: Set<Int>) -> Set<Int> {
  numbers.filter(number => top.stat("{judges_folder}/{judge}/{copy_name(number)}")?.kind == :file)
}

// Removes every copy that its judge shouldn't have. A failure doesn't stop the other removals, and
// is added to `troubles`.
pub fn take_back(top: io.Folder, released: [Released], edit troubles: List<io.Error>) {
  for judge in judges_on_disk(top) {
    theirs = released.filter(poem => poem.judges.has(judge))
    keep = Set.of(theirs.map(poem => copy_name(poem.number)))
    remove_others(top.subfolder("{judges_folder}/{judge}"), keep, edit troubles) catch e {
      troubles.push(e)
    }
  }
}

fn remove_others(folder: io.Folder, keep: Set<Text>, edit troubles: List<io.Error>) {
  names = folder.list_names()
  unwanted = names.filter(name => is_copy_name(name) and not keep.has(name))
  for name in unwanted {
    folder.remove(name, durable: false) catch e { troubles.push(e) }
  }

  // An interrupted delivery may have left a poem here that has since been withdrawn.
  if names.has(staging_folder) { folder.remove_tree(staging_folder) }

  // This is needed even if nothing was removed, since an earlier run may have failed to sync.
  folder.sync()
}

// Writes the judge's copies that are missing or out of date, in the order of `released`.
pub fn deliver(top: io.Folder, judge: Str, released: [Released]) {
  path = "{judges_folder}/{judge}"
  top.make_folders(judges_folder)
  top.make_folders(path, mode: 0o750)
  folder = top.subfolder(path)

  theirs = released.filter(poem => poem.judges.has(judge))
  due = theirs.filter(poem => not has_true_copy(folder, poem))
  if not due.is_empty() { write_copies(folder, due) }
  if not due.is_empty() or folder.stat()?.modified != neutral_time {
    even_out_times(folder, theirs)
  }
}

fn has_true_copy(folder: io.Folder, poem: Released) -> Bool {
  name = copy_name(poem.number)
  stat = folder.stat(name) else return false
  if stat.kind is not :file or stat.size != poem.text.size or stat.modified != neutral_time {
    return false
  }

  folder.read(name, poem.text.size) == poem.text
}

fn write_copies(folder: io.Folder, poems: [Released]) {
  folder.make_folders(staging_folder, mode: 0o700, durable: false)
  staging = folder.subfolder(staging_folder)
  for poem in poems {
    file = staging.create_new(copy_name(poem.number), none)
    file.add(poem.text)
    file_details.set_metadata(file, mode: 0o444, modified: neutral_time, accessed: neutral_time)
  }

  names = poems.map(poem => copy_name(poem.number))
  staging.sync_all(names)

  // A judge can block a name that's in use, by making it a folder. Those go first, so that it
  // can't stop a batch partway.
  in_use = Set.of(folder.list_names())
  for name in names.filter(name => in_use.has(name)) { move_in(staging, folder, name) }
  move_in_all_or_none(staging, folder, names.filter(name => not in_use.has(name)))
  folder.remove(staging_folder)  // This also syncs the new names.
}

fn move_in(staging: io.Folder, folder: io.Folder, name: Str) {
  staging.rename(name, name, durable: false, into: folder)
}

// Even a rename can fail on a full disk, if the folder has to grow.
fn move_in_all_or_none(staging: io.Folder, folder: io.Folder, names: [Text]) {
  for at, name in names {
    move_in(staging, folder, name) catch e {
      // If these fail too, the next round finds what's left, as it does after a crash.
      for moved in names[..at] {
        folder.remove(moved, durable: false) catch _ {}
      }

      fail e
    }
  }
}

// A file's change time can't be set, but setting its other times renews it. Doing that to every
// copy keeps it from telling which were the last to arrive or to be revised.
fn even_out_times(folder: io.Folder, poems: [Released]) {
  for poem in poems { set_neutral_times(folder, copy_name(poem.number)) }

  // Only its owner can date the folder, and that may be the judge. It tells nothing of one poem.
  set_neutral_times(folder, "") catch io.Error { reason: :denied, .. } {}
}

fn set_neutral_times(folder: io.Folder, path: Str) {
  file_details.set_metadata(folder, path, modified: neutral_time, accessed: neutral_time)
}
