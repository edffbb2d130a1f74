// Writes, reads and removes the booklet in a judge's folder.
import io
import ./booklet { Archive, Page }
import ./judge_folder {
  create_neutral_file, date_folder, folder_of, move_in, open_staging, staging_folder,
}
import ./naming { copy_name }
import ./office { Office }
import ./register { Released }

// Replaces the judge's booklet with one of `poems`, whose copies have just been delivered.
pub fn write(top: io.Folder, judge: Str, poems: [Released]) {
  claim before io.Folder.create_new(place, name, _, _, _) {
    name == booklet.file_name and any open_staging returned opened { opened.name == place.name }
  }

  claim before io.File.add(_, bytes) {
    (last booklet.compose(poems: poems) returned contents and contents == bytes)
      and not io.File.add called
  }

  // It only reaches this judge's folder, and only once it's whole and synced.
  claim before move_in(_, destination, name) {
    name == booklet.file_name
      and io.File.add returned _
      and (after io.File.add returned _ { io.Folder.sync(path: name) returned _ })
      and any io.Folder.subfolder(_, path) returned opened {
        path == folder_of(judge) and opened.name == destination.name
      }
  }

  claim if succeeds { move_in returned _ }

  folder = top.subfolder(folder_of(judge))
  staging = open_staging(folder)
  create_neutral_file(staging, booklet.file_name, booklet.compose(poems))
  staging.sync(booklet.file_name)
  move_in(staging, folder, booklet.file_name)
  folder.remove(staging_folder)  // This also syncs the new name.
  date_folder(folder)
}

pub fn path_of(judge: Str) -> Text { "{folder_of(judge)}/{booklet.file_name}" }

// As with a copy, a booklet that can't be read is the judge's own, and so has no pages.
pub fn read_pages(top: io.Folder, judge: Str, archive: Archive) -> List<Page> {
  archive.pages_of(read_booklet(top, path_of(judge), archive) else return [])
}

// Returns no bytes if there's no booklet, and none if there's no telling what's in it.
fn read_booklet(folder: io.Folder, path: Str, archive: Archive) -> List<u8>? {
  if folder.stat(path)?.kind != :file { return [] }
  folder.read(path, archive.largest_booklet()) catch e {
    if e.reason is :denied | :too_large { return none }
    fail e
  }
}

// What it takes to tell which poems a booklet has, and to ask the secretary for a new one. `issued`
// has every entry's number.
pub data Booklets { archive: read Archive, issued: Set<Int>, office: read Office }

// Removes the booklet in `folder` if it has a poem that the judge shouldn't. `keep` has the names
// of the copies that they should have.
pub fn Booklets.take_back(self, folder: io.Folder, judge: Str, keep: Set<Text>) {
  claim before io.Folder.remove(_, name, _) {
    name == booklet.file_name and Office.add_reminder(judge: judge) called
  }

  claim if succeeds {
    (io.Folder.remove returned _)
      != (last read_booklet returned some(contents)
        and every poem in @archive.poems_in(contents, @issued) {
          keep.has(copy_name(poem.number)) and not poem.is_recalled
        })
  }

  may_stay = read_booklet(folder, booklet.file_name, @archive) is some(contents)
    and @archive.poems_in(contents, @issued)
      .all(poem => keep.has(copy_name(poem.number)) and not poem.is_recalled)
  if may_stay { return }

  // The reminder comes first, so that a crash can't lose it.
  is_new = @office.add_reminder(judge) catch _ {
    // The booklet has to go anyway, and that may make room.
    folder.remove(booklet.file_name, durable: false)
    _ = @office.add_reminder(judge)
    return
  }

  folder.remove(booklet.file_name, durable: false) catch e {
    if is_new and folder.exists(booklet.file_name) { @office.drop_reminder(judge) }
    fail e
  }
}
