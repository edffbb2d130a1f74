// Makes the copies in a judge's folder match what has been released to that judge. Only files that
// are named like copies are touched, so judges can keep their notes there.
import file_details
import io
import ./judge_folder {
  Trouble, create_neutral_file, date_folder, folder_of, judges_folder, judges_on_disk, move_in,
  neutral_time, open_staging, set_neutral_times, staging_folder,
}
import ./naming { copy_name, is_copy_name }
import ./register { Released }

pub fn any_exist(top: io.Folder) -> Bool {
  judges_on_disk(top).any(judge => {
    top.list_names(folder_of(judge)).any(name => is_copy_name(name))
  })
}

// Returns those of `numbers` that have a copy in the judge's folder.
pub fn find(top: io.Folder, judge: Str, numbers: Set<Int>) -> Set<Int> {
  numbers.filter(number => top.stat("{folder_of(judge)}/{copy_name(number)}")?.kind == :file)
}

// Returns the paths of those of the judge's copies that have exactly one of `texts`.
pub fn find_texts(top: io.Folder, judge: Str, names: [Text], texts: Set<List<u8>>) -> List<Text> {
  sizes = Set.of(texts.map(text => text.size))
  names.map(name => "{folder_of(judge)}/{name}").filter(path => {
    stat = top.stat(path) else return false
    if stat.kind is not :file or not sizes.has(stat.size) { return false }

    // Anyone may read a copy that was delivered, so one that's private is the judge's own.
    text = top.read(path, stat.size) catch io.Error { reason: :denied, .. } { return false }
    texts.has(text)
  })
}

// Removes each copy among the folder's `names` that isn't one to `keep`. A failure doesn't stop the
// other removals, and is added to `troubles`.
pub fn take_back(
  folder: io.Folder,
  judge: Str,
  names: [Text],
  keep: Set<Text>,
  edit troubles: List<Trouble>,
) {
  claim every trouble in old troubles { troubles.has(trouble) }
  claim before io.Folder.remove(_, name, _) { is_copy_name(name) and not keep.has(name) }
  claim if troubles.size == (old troubles).size {
    every name in names {
      not is_copy_name(name) or keep.has(name) or io.Folder.remove(path: name) returned _
    }
  }

  unwanted = names.filter(name => is_copy_name(name) and not keep.has(name))

  for at, name in unwanted {
    invariant if troubles.size == (old troubles).size {
      every done in unwanted[..at] { io.Folder.remove(path: done) returned _ }
    }

    folder.remove(name, durable: false) catch e { troubles.push(Trouble { judge, error: e }) }
  }
}

// Writes the judge's copies that are missing or out of date, in the order of `released`.
pub fn deliver(top: io.Folder, judge: Str, released: [Released]) {
  claim before stage(_, poem) { released.has(poem) and poem.judges.has(judge) }
  claim before write_copies(folder, _) {
    any io.Folder.subfolder(_, path) returned opened {
      path == folder_of(judge) and opened.name == folder.name
    }
  }

  claim if succeeds {
    every each in released {
      not each.judges.has(judge)
        or has_true_copy(poem: each) returned true
        or move_in(name: copy_name(each.number)) returned _
    }
  }

  path = folder_of(judge)
  top.make_folders(judges_folder)
  top.make_folders(path, mode: 0o750)
  folder = top.subfolder(path)
  close_to_others(folder)

  theirs = released.filter(poem => poem.judges.has(judge))
  var due = List<Released>()
  for at, poem in theirs {
    invariant every each in due { theirs.has(each) }
    invariant every each in theirs[..at] {
      due.has(each) or has_true_copy(poem: each) returned true
    }

    if not has_true_copy(folder, poem) { due.push(poem) }
  }

  if not due.is_empty() { write_copies(folder, due) }
  if not due.is_empty() or folder.stat()?.modified != neutral_time {
    even_out_times(folder, theirs)
  }
}

// The secretary may have made the folder, and the other judges mustn't be able to read it.
fn close_to_others(folder: io.Folder) {
  mode = file_details.metadata_of(folder).mode
  if mode & 0o007 != 0 { file_details.set_metadata(folder, mode: mode & 0o7770) }
}

fn has_true_copy(folder: io.Folder, poem: Released) -> Bool {
  claim if succeeds and result {
    any io.Folder.read(_, path, _) returned text {
      path == copy_name(poem.number) and text == poem.text
    }
  }

  name = copy_name(poem.number)
  stat = folder.stat(name) else return false
  if stat.kind is not :file or stat.size != poem.text.size or stat.modified != neutral_time {
    return false
  }

  folder.read(name, poem.text.size) == poem.text
}

fn write_copies(folder: io.Folder, poems: [Released]) {
  claim if succeeds {
    every poem in poems { move_in(name: copy_name(poem.number)) returned _ }
  }

  staging = open_staging(folder)
  for poem in poems { stage(staging, poem) }

  names = poems.map(poem => copy_name(poem.number))
  staging.sync_all(names)

  // A judge can block a name that's in use, by making it a folder. Those go first, so that it
  // can't stop a batch partway.
  in_use = Set.of(folder.list_names())
  for at, name in names {
    invariant every done in names[..at] { not in_use.has(done) or move_in(name: done) returned _ }

    if in_use.has(name) { move_in(staging, folder, name) }
  }

  move_in_all_or_none(staging, folder, names.filter(name => not in_use.has(name)))
  folder.remove(staging_folder)  // This also syncs the new names.
}

fn stage(staging: io.Folder, poem: Released) {
  // A copy is a new file that's named by its number, and its poem is all that's written to it.
  claim before io.Folder.create_new(_, name, _, _, _) { name == copy_name(poem.number) }
  claim before io.File.add(_, bytes) { bytes == poem.text and not io.File.add called }
  claim if succeeds { io.File.add returned _ }

  create_neutral_file(staging, copy_name(poem.number), poem.text)
}

// Even a rename can fail on a full disk, if the folder has to grow.
fn move_in_all_or_none(staging: io.Folder, folder: io.Folder, names: [Text]) {
  claim if succeeds {
    every each in names { move_in(name: each) returned _ }
  }

  claim if succeeds { io.Folder.remove never called }

  for at, name in names {
    move_in(staging, folder, name) catch e {
      // If these fail too, the next round finds what's left, as it does after a crash.
      for moved in names[..at] {
        folder.remove(moved, durable: false) catch _ {}
      }

      fail e
    }
  }
}

// A file's change time can't be set, but setting its other times renews it. Doing that to every
// copy keeps it from telling which were the last to arrive or to be revised.
fn even_out_times(folder: io.Folder, poems: [Released]) {
  for poem in poems { set_neutral_times(folder, copy_name(poem.number)) }
  date_folder(folder)
}
