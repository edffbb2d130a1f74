// One poet's entries, and how they follow the files in that poet's folder.
import bytes { Bytes }
import ./analysis/likeness { Likeness }
import ./analysis/screening { Doubt, Screen }
import ./bulk { Memo, is_bulky }
import ./deadline { Deadline }
import ./digest { digest_of }
import ./entry { Draft, Entry, Position, Upload }
import ./findings { Findings }
import ./held { Held }
import ./kinship { Guess, Kinship, guess_kinship }
import ./matcher { Matcher, Sample }
import ./renames { Stamps, Survey, is_renamed }

part portfolio/admission, portfolio/approvals, portfolio/closing

pub type Portfolio {
  pub readonly entries: List<Entry> = [],
  held: List<Held> = [],
  arrivals: Int = 0,
  stamps: Stamps = Map(),  // from when the folder was last taken in
  // What it took long to work out about bulky texts.
  findings: Findings = Findings(),
  likenesses: Memo<Likeness> = Map(),
  // The secretary's decisions, by the digests of their texts. A ruling is dropped once it's used.
  waived: Map<Text, List<Doubt>> = Map(),
  rulings: Map<Text, Kinship> = Map(),
  pub readonly deadline: Deadline? = none,  // while the entries are closed
}
  // An entry's number is tied to its position, so entries are never dropped or reordered.
  claim every pub method { keeps_positions(old @entries, @entries) }
  // Only an approval adds to the secretary's decisions.
  claim every method except [approve] { identical(@waived, old @waived) }
  claim every method except [approve] {
    every digest, kinship in @rulings { (old @rulings).get(digest) == kinship }
  }
  claim every method except [approve, close] {
    every digest: Text {
      if @lets_in(digest) { (old self).lets_in(digest) }
    }
  }
  claim every method except [close, reopen] { @deadline?.at == (old @deadline)?.at }

// Every position is still there, and none of them has gained a text that another one had.
pub spec fn keeps_positions(was: [Entry], now: [Entry]) -> Bool {
  now.size >= was.size and every position in 0..was.size {
    every text: List<u8> {
      if now[position].holds(text) and not was[position].holds(text) {
        every other in was { not other.holds(text) }
      }
    }
  }
}

// Every position is still there, and any text that's new to an entry is one of `texts`.
spec fn gains_only(was: [Entry], now: [Entry], texts: [List<u8>]) -> Bool {
  now.size >= was.size and every position, entry in now {
    every text: List<u8> {
      if entry.holds(text) and not (position < was.size and was[position].holds(text)) {
        texts.has(text)
      }
    }
  }
}

spec fn gains_nothing(was: [Entry], now: [Entry]) -> Bool {
  now.size == was.size and every position, entry in now {
    every text: List<u8> {
      if entry.holds(text) { was[position].holds(text) }
    }
  }
}

pub Portfolio is Bytes

pub fn Portfolio.new(closed_at: Moment? = none) -> Portfolio {
  Portfolio { deadline: closed_at.map(at => Deadline(at)) }
}

// Brings the entries up to date with a settled folder. `uploads` are oldest first, and `unread`
// names the files that are there but couldn't be read.
pub fn Portfolio.take_in(
  edit self,
  uploads: [Upload],
  unread: [Text],
  screen: Screen,
  stamps: Stamps = Map(),
) {
  // An entry is withdrawn unless its text, or a file of its name, is still in the folder. After the
  // close, an earlier draft's will do.
  claim every entry in @entries {
    entry.is_withdrawn
      or entry.current.has_trace(uploads, unread)
      or (@deadline is not none and any draft in entry.earlier { draft.has_trace(uploads, unread) })
  }

  // After the close, only an approval adds a poem or changes the text that's judged.
  claim if old @deadline is not none { keeps_judged_texts(old self, @entries) }

  // Nor does a poem lose its judged text, even by being withdrawn.
  claim if old @deadline is not none { loses_no_judged_text(old @entries, @entries) }

  // And a poem whose judged text is in the folder stays in, or comes back unless another has it.
  claim every position, was in old @entries {
    if was.has_judged_text() and was.current.is_among(uploads) {
      not @entries[position].is_withdrawn
        or (was.is_withdrawn and (old self).is_entered(was.current.text))
    }
  }

  // No text is made up or altered on the way in.
  claim gains_only(old @entries, @entries, uploads.map(upload => upload.text))

  // A text only gets in from a .txt file, or once the secretary has approved it.
  claim every text: List<u8> {
    if @has_text(text) and not (old self).has_text(text) {
      @waived.has(digest_of(text))
        or any upload in uploads { upload.text == text and is_named_txt(upload.file) }
    }
  }

  arrived = @as_drafts(uploads.filter(upload => not @is_entered(upload.text)))
  for draft in arrived { @findings.learn(draft.text, screen) }
  new_texts = arrived.filter(draft => not @has_text(draft.text))
  old_texts = arrived.filter(draft => @has_text(draft.text))
  @bring_back_entries(arrived)
  @follow_renames(uploads, arrived, unread, stamps)
  @admit(new_texts, screen)
  prove every draft in new_texts { uploads.map(upload => upload.text).has(draft.text) }
  prove gains_only(old @entries, @entries, uploads.map(upload => upload.text))

  // While a file's new text is held or can't be read, its accepted text stands.
  undecided = arrived.filter(draft => not @is_entered(draft.text)).map(draft => draft.file) + unread
  @drop_missing_drafts(uploads, undecided)
  @hold_late_drafts(old_texts, uploads, screen)
  @end_exceptions()
}

// Gives each upload its turn. A text keeps its turn while it's held, so that it can't displace a
// later draft.
fn Portfolio.as_drafts(edit self, uploads: [Upload]) -> List<Draft> {
  claim identical(@entries, old @entries)
  claim every draft in result {
    any upload in uploads { upload.file == draft.file and upload.text == draft.text }
  }

  claim every upload in uploads {
    any draft in result { draft.text == upload.text }
  }

  var drafts = List<Draft>()
  for upload in uploads {
    digest = digest_of(upload.text)
    arrival = @held.first_where(held => held.digest == digest)?.arrival else @next_arrival()
    drafts.push(Draft { file: upload.file, text: upload.text, arrival })
  }

  drafts
}

fn Portfolio.next_arrival(edit self) -> Int {
  @arrivals += 1
  @arrivals
}

// Brings back the withdrawn entries that may return.
fn Portfolio.bring_back_entries(edit self, arrived: [Draft]) {
  claim gains_nothing(old @entries, @entries)
  claim if @deadline is not none { loses_no_judged_text(old @entries, @entries) }
  claim if @deadline is not none { keeps_judged_texts(old self, @entries) }
  claim every position, was in old @entries {
    now = @entries[position]
    if not was.is_withdrawn {
      not now.is_withdrawn and now.current.text == was.current.text
    } else if was.has_judged_text() and arrived.any(draft => draft.text == was.current.text) {
      not now.is_withdrawn and arrived.any(draft => draft.text == now.current.text)
    }
  }

  for edit entry in @entries {
    if not entry.is_withdrawn { continue }
    if @deadline is some(deadline) {
      entry.bring_back_after_close(arrived, deadline)
    } else {
      entry.bring_back(arrived)
    }
  }
}

// This needs `held` and `stamps` as they were when the folder was last taken in.
fn Portfolio.follow_renames(
  edit self,
  uploads: [Upload],
  arrived: [Draft],
  unread: [Text],
  stamps: Stamps,
) {
  claim @entries.size == (old @entries).size
    and every position, was in old @entries { is_renamed(@entries[position], was) }

  survey = Survey { uploads, arrived, unread, stamps, last_held: @held, last_stamps: @stamps }
  for edit entry in @entries { survey.follow_renames(edit entry) }
  @stamps = stamps
}

fn Portfolio.drop_missing_drafts(edit self, uploads: [Upload], undecided: [Text]) {
  claim gains_nothing(old @entries, @entries)
  claim if @deadline is not none { loses_no_judged_text(old @entries, @entries) }
  claim if @deadline is not none { keeps_judged_texts(old self, @entries) }
  claim every entry in @entries {
    entry.is_withdrawn
      or entry.current.stands(uploads, undecided)
      or (@deadline is not none and any draft in entry.earlier { draft.stands(uploads, undecided) })
  }

  claim every position, was in old @entries {
    if was.current.is_among(uploads) { @entries[position].is_withdrawn == was.is_withdrawn }
  }

  for edit entry in @entries { entry.drop_missing_drafts(uploads, undecided, @deadline) }
}

// Remembers the findings for the texts that each round asks about, and forgets the rest.
// `in_booklets` has the poet's earlier drafts that a booklet may have.
pub fn Portfolio.renew_findings(edit self, in_booklets: [[u8]], screen: Screen) {
  claim identical(self, Portfolio { ..old self, findings: @findings })

  current =
    @entries.filter_map(entry => if entry.is_withdrawn { none } else { entry.current.text[..] })
  @findings.renew(current + in_booklets, @held.map(held => held.digest), screen)
}

// Returns the entry that has this text as one of its drafts.
pub fn Portfolio.position_of(self, text: [u8]) -> Position? {
  claim (result is not none) == any entry in @entries { entry.holds(text) }

  @entries.find_where(entry => entry.has_draft(draft => draft.text == text))
}

// Returns whether the upload has the text of a draft, or has overwritten one.
pub fn Portfolio.knows(self, upload: Upload) -> Bool {
  @has_text(upload.text) or @live_entry_named(upload.file) is not none
}

fn Portfolio.has_text(self, text: [u8]) -> Bool {
  claim result == any entry in @entries { entry.holds(text) }

  @position_of(text) is not none
}

fn Portfolio.is_entered(self, text: [u8]) -> Bool {
  @entries.any(entry => not entry.is_withdrawn and entry.has_draft(draft => draft.text == text))
}

fn Portfolio.live_entry_named(self, file: Str) -> Position? {
  @entries.find_where(entry => {
    not entry.is_withdrawn and entry.has_draft(draft => draft.is_named(file))
  })
}
