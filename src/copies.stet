// Makes each judge's folder match what has been released to that judge. Only files that are named
// like copies or the booklet are touched, so judges can keep their notes there.
import file_details
import io
import system { FileTime }
import ./booklet { Archive, Page }
import ./naming { copy_name, is_copy_name }
import ./office { Office }
import ./register { Released }

const judges_folder = "judges"

// New copies are made in this private subfolder, so that a judge never sees part of one, and a full
// disk doesn't deliver part of a batch.
const staging_folder = ".incoming"

// Noon on 1 January 2000, which is that date in nearly every time zone.
const neutral_time = FileTime.from_seconds(946_728_000)

// Something that couldn't be done in a judge's folder.
pub data Trouble { judge: Text, error: io.Error }

fn folder_of(judge: Str) -> Text { "{judges_folder}/{judge}" }

// This includes the folders of those who are no longer listed as judges.
fn judges_on_disk(top: io.Folder) -> List<Text> {
  found = top.list(judges_folder) catch io.Error { reason: :missing, .. } { [] }
  found.filter(entry => entry.stat.kind is :folder).map(entry => entry.name)
}

pub fn any_exist(top: io.Folder) -> Bool {
  judges_on_disk(top).any(judge => {
    top.list_names(folder_of(judge)).any(name => is_copy_name(name))
  })
}

// Returns those of `numbers` that have a copy in the judge's folder.
pub fn find(top: io.Folder, judge: Str, numbers: Set<Int>) -> Set<Int> {
  numbers.filter(number => top.stat("{folder_of(judge)}/{copy_name(number)}")?.kind == :file)
}

// Returns the names of the judge's copies that aren't among `known`, and the booklet's if it has a
// page for such a copy.
pub fn list_unknown(top: io.Folder, judge: Str, known: Set<Text>, archive: Archive) -> List<Text> {
  names = top.list_names(folder_of(judge)) catch e {
    // Nothing can have been delivered to what isn't a folder.
    if e.reason is :missing | :not_folder | :link | :invalid { return [] }
    fail e
  }

  names.filter(name => if name == booklet.file_name {
    not unknown_pages(top, judge, known, archive).is_empty()
  } else {
    is_copy_name(name) and not known.has(name)
  })
}

// As with a copy, a booklet that can't be read is the judge's own.
fn unknown_pages(top: io.Folder, judge: Str, known: Set<Text>, archive: Archive) -> List<Page> {
  contents = read_booklet(top, "{folder_of(judge)}/{booklet.file_name}", archive) else return []
  archive.pages_of(contents).filter(page => not known.has(copy_name(page.number)))
}

// Returns the paths of those of the judge's files that have exactly one of `texts`, under a number
// that isn't `known`.
pub fn find_texts(
  top: io.Folder,
  judge: Str,
  names: [Text],
  texts: Set<List<u8>>,
  known: Set<Text>,
  archive: Archive,
) -> List<Text> {
  sizes = Set.of(texts.map(text => text.size))
  names.map(name => "{folder_of(judge)}/{name}").filter(path => {
    if path.ends_with(booklet.file_name) {
      return unknown_pages(top, judge, known, archive).any(page => texts.has(page.text))
    }

    stat = top.stat(path) else return false
    if stat.kind is not :file or not sizes.has(stat.size) { return false }

    // Anyone may read a copy that was delivered, so one that's private is the judge's own.
    text = top.read(path, stat.size) catch io.Error { reason: :denied, .. } { return false }
    texts.has(text)
  })
}

// Returns no bytes if there's no booklet, and none if there's no telling what's in it.
fn read_booklet(folder: io.Folder, path: Str, archive: Archive) -> List<u8>? {
  if folder.stat(path)?.kind != :file { return [] }
  folder.read(path, archive.largest_booklet()) catch e {
    if e.reason is :denied | :too_large { return none }
    fail e
  }
}

// Removes every copy that its judge shouldn't have, and any booklet that has such a poem. A failure
// doesn't stop the other removals, and is added to `troubles`. The `unchecked` judges are left for
// a later round, since one of their copies may be all that shows that the register is out of date.
// `issued` has every entry's number.
pub fn take_back(
  top: io.Folder,
  released: [Released],
  archive: Archive,
  issued: Set<Int>,
  office: Office,
  edit troubles: List<Trouble>,
  unchecked: Set<Text> = Set(),
) {
  claim every trouble in old troubles { troubles.has(trouble) }
  claim before take_back_from(_, _, poems, texts, numbers, _, _) {
    poems == released and identical(texts, archive) and identical(numbers, issued)
  }

  claim if succeeds {
    any judges_on_disk(_) returned judges {
      every name in judges { unchecked.has(name) or take_back_from(judge: name) called }
    }
  }

  on_disk = judges_on_disk(top)
  for at, judge in on_disk {
    invariant every done in on_disk[..at] {
      unchecked.has(done) or take_back_from(judge: done) called
    }

    if unchecked.has(judge) { continue }
    take_back_from(top, judge, released, archive, issued, office, edit troubles) catch e {
      troubles.push(Trouble { judge, error: e })
    }
  }
}

spec fn is_due_to(judge: Str, name: Str, released: [Released]) -> Bool {
  any poem in released { poem.judges.has(judge) and copy_name(poem.number) == name }
}

fn take_back_from(
  top: io.Folder,
  judge: Str,
  released: [Released],
  archive: Archive,
  issued: Set<Int>,
  office: Office,
  edit troubles: List<Trouble>,
) {
  claim every trouble in old troubles { troubles.has(trouble) }
  claim before io.Folder.subfolder(_, path) { path == folder_of(judge) }
  claim before io.Folder.remove(_, name, _) {
    name == booklet.file_name or (is_copy_name(name) and not is_due_to(judge, name, released))
  }

  // Unless it reports trouble, every other copy that it found has been removed.
  claim if succeeds and troubles.size == (old troubles).size {
    any io.Folder.list_names(_, _) returned found {
      every name in found {
        not is_copy_name(name)
          or is_due_to(judge, name, released)
          or io.Folder.remove(path: name) returned _
      }
    }
  }

  // The same goes for a booklet, by the poems that the judge should have.
  claim before take_back_booklet(_, reader, kept, _, _, _) {
    reader == judge and every name: Text { kept.has(name) == is_due_to(judge, name, released) }
  }

  claim if succeeds and troubles.size == (old troubles).size {
    any io.Folder.list_names(_, _) returned found {
      not found.has(booklet.file_name) or take_back_booklet returned _
    }
  }

  folder = top.subfolder(folder_of(judge))
  theirs = released.filter(poem => poem.judges.has(judge))
  keep = Set.of(theirs.map(poem => copy_name(poem.number)))
  names = folder.list_names()
  unwanted = names.filter(name => is_copy_name(name) and not keep.has(name))
  prove every name in names {
    not is_copy_name(name) or is_due_to(judge, name, released) or unwanted.has(name)
  }

  for at, name in unwanted {
    invariant if troubles.size == (old troubles).size {
      every done in unwanted[..at] { io.Folder.remove(path: done) returned _ }
    }

    folder.remove(name, durable: false) catch e { troubles.push(Trouble { judge, error: e }) }
  }

  if names.has(booklet.file_name) {
    take_back_booklet(folder, judge, keep, archive, issued, office) catch e {
      troubles.push(Trouble { judge, error: e })
    }
  }

  // An interrupted delivery may have left a poem here that has since been withdrawn.
  if names.has(staging_folder) { folder.remove_tree(staging_folder) }

  // This is needed even if nothing was removed, since an earlier run may have failed to sync.
  folder.sync()
}

// `keep` has the names of the copies that the judge should have.
fn take_back_booklet(
  folder: io.Folder,
  judge: Str,
  keep: Set<Text>,
  archive: Archive,
  issued: Set<Int>,
  office: Office,
) {
  claim before io.Folder.remove(_, name, _) {
    name == booklet.file_name and Office.add_reminder(judge: judge) called
  }

  claim if succeeds {
    (io.Folder.remove returned _)
      != (last read_booklet returned some(contents)
        and every poem in archive.poems_in(contents, issued) {
          keep.has(copy_name(poem.number)) and not poem.is_recalled
        })
  }

  may_stay = read_booklet(folder, booklet.file_name, archive) is some(contents)
    and archive.poems_in(contents, issued)
      .all(poem => keep.has(copy_name(poem.number)) and not poem.is_recalled)
  if may_stay { return }

  // The reminder comes first, so that a crash can't lose it.
  is_new = office.add_reminder(judge) catch _ {
    // The booklet has to go anyway, and that may make room.
    folder.remove(booklet.file_name, durable: false)
    _ = office.add_reminder(judge)
    return
  }

  folder.remove(booklet.file_name, durable: false) catch e {
    if is_new and folder.exists(booklet.file_name) { office.drop_reminder(judge) }
    fail e
  }
}

// Writes the judge's copies that are missing or out of date, in the order of `released`.
pub fn deliver(top: io.Folder, judge: Str, released: [Released]) {
  claim before stage(_, poem) { released.has(poem) and poem.judges.has(judge) }
  claim before write_copies(folder, _) {
    any io.Folder.subfolder(_, path) returned opened {
      path == folder_of(judge) and opened.name == folder.name
    }
  }

  claim if succeeds {
    every each in released {
      not each.judges.has(judge)
        or has_true_copy(poem: each) returned true
        or move_in(name: copy_name(each.number)) returned _
    }
  }

  path = folder_of(judge)
  top.make_folders(judges_folder)
  top.make_folders(path, mode: 0o750)
  folder = top.subfolder(path)
  close_to_others(folder)

  theirs = released.filter(poem => poem.judges.has(judge))
  var due = List<Released>()
  for at, poem in theirs {
    invariant every each in due { theirs.has(each) }
    invariant every each in theirs[..at] {
      due.has(each) or has_true_copy(poem: each) returned true
    }

    if not has_true_copy(folder, poem) { due.push(poem) }
  }

  if not due.is_empty() { write_copies(folder, due) }
  if not due.is_empty() or folder.stat()?.modified != neutral_time {
    even_out_times(folder, theirs)
  }
}

// The secretary may have made the folder, and the other judges mustn't be able to read it.
fn close_to_others(folder: io.Folder) {
  mode = file_details.metadata_of(folder).mode
  if mode & 0o007 != 0 { file_details.set_metadata(folder, mode: mode & 0o7770) }
}

fn has_true_copy(folder: io.Folder, poem: Released) -> Bool {
  claim if succeeds and result {
    any io.Folder.read(_, path, _) returned text {
      path == copy_name(poem.number) and text == poem.text
    }
  }

  name = copy_name(poem.number)
  stat = folder.stat(name) else return false
  if stat.kind is not :file or stat.size != poem.text.size or stat.modified != neutral_time {
    return false
  }

  folder.read(name, poem.text.size) == poem.text
}

fn write_copies(folder: io.Folder, poems: [Released]) {
  claim if succeeds {
    every poem in poems { move_in(name: copy_name(poem.number)) returned _ }
  }

  staging = open_staging(folder)
  for poem in poems { stage(staging, poem) }

  names = poems.map(poem => copy_name(poem.number))
  staging.sync_all(names)

  // A judge can block a name that's in use, by making it a folder. Those go first, so that it
  // can't stop a batch partway.
  in_use = Set.of(folder.list_names())
  for at, name in names {
    invariant every done in names[..at] { not in_use.has(done) or move_in(name: done) returned _ }

    if in_use.has(name) { move_in(staging, folder, name) }
  }

  move_in_all_or_none(staging, folder, names.filter(name => not in_use.has(name)))
  folder.remove(staging_folder)  // This also syncs the new names.
}

// Replaces the judge's booklet with one of `poems`, whose copies have just been delivered.
pub fn write_booklet(top: io.Folder, judge: Str, poems: [Released]) {
  claim before io.Folder.create_new(place, name, _, _, _) {
    name == booklet.file_name and any open_staging returned opened { opened.name == place.name }
  }

  claim before io.File.add(_, bytes) {
    (last booklet.compose(poems: poems) returned contents and contents == bytes)
      and not io.File.add called
  }

  // It only reaches this judge's folder, and only once it's whole and synced.
  claim before move_in(_, destination, name) {
    name == booklet.file_name
      and io.File.add returned _
      and (after io.File.add returned _ { io.Folder.sync(path: name) returned _ })
      and any io.Folder.subfolder(_, path) returned opened {
        path == folder_of(judge) and opened.name == destination.name
      }
  }

  claim if succeeds { move_in returned _ }

  folder = top.subfolder(folder_of(judge))
  staging = open_staging(folder)
  create_neutral_file(staging, booklet.file_name, booklet.compose(poems))
  staging.sync(booklet.file_name)
  move_in(staging, folder, booklet.file_name)
  folder.remove(staging_folder)  // This also syncs the new name.
  date_folder(folder)
}

fn open_staging(folder: io.Folder) -> io.Folder {
  folder.make_folders(staging_folder, mode: 0o700, durable: false)
  folder.subfolder(staging_folder)
}

fn stage(staging: io.Folder, poem: Released) {
  // A copy is a new file that's named by its number, and its poem is all that's written to it.
  claim before io.Folder.create_new(_, name, _, _, _) { name == copy_name(poem.number) }
  claim before io.File.add(_, bytes) { bytes == poem.text and not io.File.add called }
  claim if succeeds { io.File.add returned _ }

  create_neutral_file(staging, copy_name(poem.number), poem.text)
}

fn create_neutral_file(staging: io.Folder, name: Str, contents: [u8]) {
  file = staging.create_new(name, none)
  file.add(contents)
  file_details.set_metadata(file, mode: 0o444, modified: neutral_time, accessed: neutral_time)
}

fn move_in(staging: io.Folder, folder: io.Folder, name: Str) {
  claim if succeeds { io.Folder.rename(from: name, to: name) returned _ }

  staging.rename(name, name, durable: false, into: folder)
}

// Even a rename can fail on a full disk, if the folder has to grow.
fn move_in_all_or_none(staging: io.Folder, folder: io.Folder, names: [Text]) {
  claim if succeeds {
    every each in names { move_in(name: each) returned _ }
  }

  claim if succeeds { io.Folder.remove never called }

  for at, name in names {
    move_in(staging, folder, name) catch e {
      // If these fail too, the next round finds what's left, as it does after a crash.
      for moved in names[..at] {
        folder.remove(moved, durable: false) catch _ {}
      }

      fail e
    }
  }
}

// A file's change time can't be set, but setting its other times renews it. Doing that to every
// copy keeps it from telling which were the last to arrive or to be revised.
fn even_out_times(folder: io.Folder, poems: [Released]) {
  for poem in poems { set_neutral_times(folder, copy_name(poem.number)) }
  date_folder(folder)
}

// Only its owner can date the folder, and that may be the judge. It tells nothing of one poem.
fn date_folder(folder: io.Folder) {
  set_neutral_times(folder, "") catch io.Error { reason: :denied, .. } {}
}

fn set_neutral_times(folder: io.Folder, path: Str) {
  file_details.set_metadata(folder, path, modified: neutral_time, accessed: neutral_time)
}
