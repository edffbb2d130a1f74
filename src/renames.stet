// Keeps each draft's file name up to date as the poet renames files. A draft goes wherever its text
// is. If it has been overwritten by a text that's held or can't be read, it goes with that file.
import ./analysis/likeness { Fingerprint }
import ./digest { digest_of }
import ./entry { Draft, Entry, Upload }
import ./held { Held }

// What a rename leaves alone in each of a folder's files, by name. It tells one that can't be read.
pub type Stamps = Map<Text, Text>

// What's in a poet's folder, and what was known of it when it was last taken in.
pub data Survey {
  uploads: [Upload],
  arrived: [Draft],  // the uploads whose texts no entry has, unless it's withdrawn
  unread: [Text],
  stamps: read Stamps,
  last_held: [Held],
  last_stamps: read Stamps,
}

// It has the same texts and the same standing, whatever their files are called.
pub spec fn is_renamed(entry: Entry, was: Entry) -> Bool {
  entry.current.text == was.current.text
    and entry.is_withdrawn == was.is_withdrawn
    and entry.was_withdrawn_after_close == was.was_withdrawn_after_close
    and every text: List<u8> { entry.holds(text) == was.holds(text) }
}

pub fn Survey.follow_renames(self, edit entry: Entry) {
  claim is_renamed(entry, old entry)

  if entry.is_withdrawn { return }
  @follow(edit entry.current)
  for edit draft in entry.earlier { @follow(edit draft) }
}

fn Survey.follow(self, edit draft: Draft) {
  claim draft.text == (old draft).text

  // No other file can keep a poem from being withdrawn, but its own or one with a text that it had.
  claim draft.file == (old draft).file
    or (any upload in @uploads { upload.file == draft.file and upload.text == draft.text })
    or (@stamps.has(draft.file) and @stamps.get(draft.file) == @last_stamps.get((old draft).file))
    or any other in @arrived {
      other.file == draft.file and any held in @last_held {
        held.digest == digest_of(other.text)
          and (held.file == (old draft).file or (old draft).overwritten_by.has(held.digest))
      }
    }

  claim every digest in draft.overwritten_by {
    (old draft).overwritten_by.has(digest)
      or any held in @last_held { held.digest == digest and held.file == (old draft).file }
  }

  if @file_with_text_of(draft) is some(file) {
    draft.file = file
    draft.is_removed = false
    draft.overwritten_by.clear()
  } else if draft.is_removed {
    draft.overwritten_by.clear()
  } else {
    draft.overwritten_by = @held_in_place_of(draft)
    if not @is_still_in_place(draft) and @overwritten_file_of(draft) is some(file) {
      draft.file = file
    }
  }
}

// Of several copies, the draft keeps the one that it had.
fn Survey.file_with_text_of(self, draft: Draft) -> Text? {
  found = @uploads.first_where(upload => upload.file == draft.file and upload.text == draft.text)
    else @uploads.first_where(upload => upload.text == draft.text)
  copy found?.file
}

// Returns the digests of the held texts that have been read from the draft's file.
fn Survey.held_in_place_of(self, draft: Draft) -> List<Text> {
  ours = @last_held.filter(held => held.file == draft.file or draft.overwritten_by.has(held.digest))
  Set.of(ours.map(held => held.digest)).keys()
}

// Returns whether the file that has the overwritten draft's name still counts as its file.
fn Survey.is_still_in_place(self, draft: Draft) -> Bool {
  same_files = @files_with_stamp_of(draft)
  if same_files.has(draft.file) { return true }
  if @arrived.first_where(other => other.file == draft.file) is some(in_place) {
    has_overwritten(in_place, draft) or @is_new_revision(in_place, draft)
  } else {
    @unread.has(draft.file) and same_files.is_empty()
  }
}

// The poet may have put a copy of the held text aside, and gone on working under the old name.
fn Survey.is_new_revision(self, other: Draft, draft: Draft) -> Bool {
  not @last_held.any(held => held.digest == digest_of(other.text))
    and Fingerprint(other.text).likeness(Fingerprint(draft.text)) is not :unrelated
}

// Returns what the overwritten file is called now, going by its stamp or else by its held text.
fn Survey.overwritten_file_of(self, draft: Draft) -> Text? {
  copy @files_with_stamp_of(draft).first()
    else @arrived.first_where(other => has_overwritten(other, draft))?.file
}

fn Survey.files_with_stamp_of(self, draft: Draft) -> List<Text> {
  @stamps.keys().filter(file => @stamps.get(file) == @last_stamps.get(draft.file))
}

fn has_overwritten(other: Draft, draft: Draft) -> Bool {
  draft.overwritten_by.any(digest => digest == digest_of(other.text))
}
