// Where the judges' folders are, and how a file gets into one whole and with neutral times.
import file_details
import io
import system { FileTime }

pub const judges_folder = "judges"

// New files are made in this private subfolder, so that a judge never sees part of one, and a full
// disk doesn't deliver part of a batch.
pub const staging_folder = ".incoming"

// Noon on 1 January 2000, which is that date in nearly every time zone.
pub const neutral_time = FileTime.from_seconds(946_728_000)

// Something that couldn't be done in a judge's folder.
pub data Trouble { judge: Text, error: io.Error }

pub fn folder_of(judge: Str) -> Text { "{judges_folder}/{judge}" }

// This includes the folders of those who are no longer listed as judges.
pub fn judges_on_disk(top: io.Folder) -> List<Text> {
  found = top.list(judges_folder) catch io.Error { reason: :missing, .. } { [] }
  found.filter(entry => entry.stat.kind is :folder).map(entry => entry.name)
}

// Returns the names in a judge's folder.
pub fn names_in(top: io.Folder, judge: Str) -> List<Text> {
  top.list_names(folder_of(judge)) catch e {
    // Nothing can have been delivered to what isn't a folder.
    if e.reason is :missing | :not_folder | :link | :invalid { return [] }
    fail e
  }
}

pub fn open_staging(folder: io.Folder) -> io.Folder {
  folder.make_folders(staging_folder, mode: 0o700, durable: false)
  folder.subfolder(staging_folder)
}

pub fn create_neutral_file(staging: io.Folder, name: Str, contents: [u8]) {
  file = staging.create_new(name, none)
  file.add(contents)
  file_details.set_metadata(file, mode: 0o444, modified: neutral_time, accessed: neutral_time)
}

pub fn move_in(staging: io.Folder, folder: io.Folder, name: Str) {
  claim if succeeds { io.Folder.rename(from: name, to: name) returned _ }

  staging.rename(name, name, durable: false, into: folder)
}

// Only its owner can date the folder, and that may be the judge. It tells nothing of one poem.
pub fn date_folder(folder: io.Folder) {
  set_neutral_times(folder, "") catch io.Error { reason: :denied, .. } {}
}

pub fn set_neutral_times(folder: io.Folder, path: Str) {
  file_details.set_metadata(folder, path, modified: neutral_time, accessed: neutral_time)
}
