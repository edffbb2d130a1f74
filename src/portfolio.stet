// One poet's entries, and how they follow the files in that poet's folder.
import bytes { Bytes }
import ./bulk { digest_of, is_bulky }
import ./deadline { Deadline }
import ./entry { Draft, Entry, Upload }
import ./findings { Findings }
import ./kinship { Guess, Kinship, guess_kinship }
import ./matcher { Answers, Matcher, Sample }
import ./renames { Stamps, Survey, is_renamed }
import ./screening { Doubt, Screen }

part portfolio/admission

// Where an entry is in its portfolio.
pub type Position = Size

// A text that the secretary has to look at. `resembles` has the entries that it may or may not
// revise, and is empty if that's clear.
pub data Held {
  file: Text,
  digest: Text,
  arrival: Int,
  doubts: List<Doubt>,
  resembles: List<Position> = [],
  missed_close: Moment? = none,  // when the entries were closed, if it's late
}

pub type Portfolio {
  pub readonly entries: List<Entry> = [],
  held: List<Held> = [],
  arrivals: Int = 0,
  stamps: Stamps = Map(),  // from when the folder was last taken in
  // What it took long to work out about bulky texts.
  findings: Findings = Findings(),
  likenesses: Answers = Map(),
  // The secretary's decisions, by the digests of their texts. A ruling is dropped once it's used.
  waived: Map<Text, List<Doubt>> = Map(),
  rulings: Map<Text, Kinship> = Map(),
  pub readonly deadline: Deadline? = none,  // while the entries are closed
}
  // An entry's number is tied to its position, so entries are never dropped or reordered.
  claim every pub method { keeps_positions(old @entries, @entries) }
  // Only an approval adds to the secretary's decisions.
  claim every method except [approve] { identical(@waived, old @waived) }
  claim every method except [approve] {
    every digest, kinship in @rulings { (old @rulings).get(digest) == kinship }
  }
  claim every method except [approve, close] {
    every digest: Text {
      if @lets_in(digest) { (old self).lets_in(digest) }
    }
  }
  claim every method except [close, reopen] { @deadline?.at == (old @deadline)?.at }

// The secretary has approved this text, and it may get in though the entries are closed.
pub spec fn Portfolio.lets_in(self, digest: Str) -> Bool {
  @deadline is some(deadline) and deadline.approved.has(digest)
}

// Each judged text is one that its entry already had as such, or one that the secretary has let in.
pub spec fn keeps_judged_texts(was: Portfolio, now: [Entry]) -> Bool {
  every position, entry in now {
    not entry.has_judged_text()
      or was.lets_in(digest_of(entry.current.text))
      or (position < was.entries.size
        and was.entries[position].has_judged_text()
        and was.entries[position].current.text == entry.current.text)
  }
}

pub spec fn Portfolio.waives(self, digest: Str, doubt: Doubt) -> Bool {
  @waived.get(digest) is some(waived) and waived.has(doubt)
}

spec fn loses_no_judged_text(was: [Entry], now: [Entry]) -> Bool {
  now.size >= was.size and every position, entry in was {
    if entry.has_judged_text() { now[position].has_judged_text() }
  }
}

// Every position is still there, and none of them has gained a text that another one had.
pub spec fn keeps_positions(was: [Entry], now: [Entry]) -> Bool {
  now.size >= was.size and every position in 0..was.size {
    every text: List<u8> {
      if now[position].holds(text) and not was[position].holds(text) {
        every other in was { not other.holds(text) }
      }
    }
  }
}

// Every position is still there, and any text that's new to an entry is one of `texts`.
spec fn gains_only(was: [Entry], now: [Entry], texts: [List<u8>]) -> Bool {
  now.size >= was.size and every position, entry in now {
    every text: List<u8> {
      if entry.holds(text) and not (position < was.size and was[position].holds(text)) {
        texts.has(text)
      }
    }
  }
}

spec fn gains_nothing(was: [Entry], now: [Entry]) -> Bool {
  now.size == was.size and every position, entry in now {
    every text: List<u8> {
      if entry.holds(text) { was[position].holds(text) }
    }
  }
}

pub Portfolio is Bytes

pub fn Portfolio.new(closed_at: Moment? = none) -> Portfolio {
  Portfolio { deadline: closed_at.map(at => Deadline(at)) }
}

pub fn Portfolio.close(edit self, now: Moment) {
  claim @deadline?.at == now

  // No entry is added, changed or taken away, and just those that aren't withdrawn are judged.
  claim @entries.size == (old @entries).size and every position, was in old @entries {
    @entries[position] == Entry { ..was, was_withdrawn_after_close: false }
  }

  // An earlier approval only counts for a text that's still held, and was on time.
  claim every digest: Text {
    if @lets_in(digest) {
      any held in old @held {
        held.digest == digest and held.missed_close is none and (old self).has_approved(held)
      }
    }
  }

  on_time = @held.filter(held => held.missed_close is none)
  approved = on_time.filter(held => @has_approved(held))
  @deadline = Deadline(now, on_time.map(held => held.digest), approved.map(held => held.digest))
  for edit entry in @entries { entry.was_withdrawn_after_close = false }

  // A folder that hasn't been read since an earlier close mustn't keep the codes from that one.
  for edit held in @held {
    if held.missed_close is not none { held.missed_close = now }
  }
}

// A text stays held from its approval until its folder is next taken in.
fn Portfolio.has_approved(self, held: Held) -> Bool {
  held.doubts.all(doubt => @waived.get(held.digest)?.has(doubt) == true)
    and (held.resembles.is_empty() or @rulings.has(held.digest))
}

pub fn Portfolio.reopen(edit self) { @deadline = none }

// Brings the entries up to date with a settled folder. `uploads` are oldest first, and `unread`
// names the files that are there but couldn't be read.
pub fn Portfolio.take_in(
  edit self,
  uploads: [Upload],
  unread: [Text],
  screen: Screen,
  stamps: Stamps = Map(),
) {
  // An entry is withdrawn unless its text, or a file of its name, is still in the folder. After the
  // close, an earlier draft's will do.
  claim every entry in @entries {
    entry.is_withdrawn
      or entry.current.has_trace(uploads, unread)
      or (@deadline is not none and any draft in entry.earlier { draft.has_trace(uploads, unread) })
  }

  // After the close, only an approval adds a poem or changes the text that's judged.
  claim if old @deadline is not none { keeps_judged_texts(old self, @entries) }

  // Nor does a poem lose its judged text, even by being withdrawn.
  claim if old @deadline is not none { loses_no_judged_text(old @entries, @entries) }

  // And a poem whose judged text is in the folder stays in, or comes back unless another has it.
  claim every position, was in old @entries {
    if was.has_judged_text() and was.current.is_among(uploads) {
      not @entries[position].is_withdrawn
        or (was.is_withdrawn and (old self).is_entered(was.current.text))
    }
  }

  // No text is made up or altered on the way in.
  claim gains_only(old @entries, @entries, uploads.map(upload => upload.text))

  // A text only gets in from a .txt file, or once the secretary has approved it.
  claim every text: List<u8> {
    if @has_text(text) and not (old self).has_text(text) {
      @waived.has(digest_of(text))
        or any upload in uploads { upload.text == text and is_named_txt(upload.file) }
    }
  }

  arrived = @as_drafts(uploads.filter(upload => not @is_entered(upload.text)))
  for draft in arrived { @findings.learn(draft.text, screen) }
  new_texts = arrived.filter(draft => not @has_text(draft.text))
  old_texts = arrived.filter(draft => @has_text(draft.text))
  @bring_back_entries(arrived)
  @follow_renames(uploads, arrived, unread, stamps)
  @admit(new_texts, screen)
  prove every draft in new_texts { uploads.map(upload => upload.text).has(draft.text) }
  prove gains_only(old @entries, @entries, uploads.map(upload => upload.text))

  // While a file's new text is held or can't be read, its accepted text stands.
  undecided = arrived.filter(draft => not @is_entered(draft.text)).map(draft => draft.file) + unread
  @drop_missing_drafts(uploads, undecided)
  @hold_late_drafts(old_texts, uploads, screen)
  @end_exceptions()
}

// Brings back the withdrawn entries that may return.
fn Portfolio.bring_back_entries(edit self, arrived: [Draft]) {
  claim gains_nothing(old @entries, @entries)
  claim if @deadline is not none { loses_no_judged_text(old @entries, @entries) }
  claim if @deadline is not none { keeps_judged_texts(old self, @entries) }
  claim every position, was in old @entries {
    now = @entries[position]
    if not was.is_withdrawn {
      not now.is_withdrawn and now.current.text == was.current.text
    } else if was.has_judged_text() and arrived.any(draft => draft.text == was.current.text) {
      not now.is_withdrawn and arrived.any(draft => draft.text == now.current.text)
    }
  }

  for edit entry in @entries {
    if not entry.is_withdrawn { continue }
    if @deadline is some(deadline) {
      entry.bring_back_after_close(arrived, deadline)
    } else {
      entry.bring_back(arrived)
    }
  }
}

// This needs `held` and `stamps` as they were when the folder was last taken in.
fn Portfolio.follow_renames(
  edit self,
  uploads: [Upload],
  arrived: [Draft],
  unread: [Text],
  stamps: Stamps,
) {
  claim @entries.size == (old @entries).size
    and every position, was in old @entries { is_renamed(@entries[position], was) }

  survey = Survey { uploads, arrived, unread, stamps, last_held: @held, last_stamps: @stamps }
  for edit entry in @entries { survey.follow_renames(edit entry) }
  @stamps = stamps
}

fn Portfolio.drop_missing_drafts(edit self, uploads: [Upload], undecided: [Text]) {
  claim gains_nothing(old @entries, @entries)
  claim if @deadline is not none { loses_no_judged_text(old @entries, @entries) }
  claim if @deadline is not none { keeps_judged_texts(old self, @entries) }
  claim every entry in @entries {
    entry.is_withdrawn
      or entry.current.stands(uploads, undecided)
      or (@deadline is not none and any draft in entry.earlier { draft.stands(uploads, undecided) })
  }

  claim every position, was in old @entries {
    if was.current.is_among(uploads) { @entries[position].is_withdrawn == was.is_withdrawn }
  }

  for edit entry in @entries { entry.drop_missing_drafts(uploads, undecided, @deadline) }
}

// Holds the accepted drafts that only the close keeps from being judged. `returned` has those of
// withdrawn entries.
fn Portfolio.hold_late_drafts(edit self, returned: [Draft], uploads: [Upload], screen: Screen) {
  claim identical(self, Portfolio { ..old self, held: @held })

  missed_close = @deadline?.at else return
  var late = returned.filter(draft => not @is_entered(draft.text))
  for entry in @entries {
    if entry.is_withdrawn or not entry.current.is_removed { continue }
    next = entry.earlier.last() else continue
    if next.is_among(uploads) { late.push(next) }
  }

  for draft in late {
    Draft { file, text, arrival, .. } = draft
    doubts = @open_doubts(text, screen)
    @held.push(Held { file, digest: digest_of(text), arrival, doubts, missed_close })
  }
}

// An approval lets a text in once, and a text that has become late stays late.
fn Portfolio.end_exceptions(edit self) {
  claim identical(@entries, old @entries)

  edit deadline = @deadline else return
  if not deadline.has_exceptions() { return }
  for entry in @entries {
    if entry.is_withdrawn { continue }
    for draft in entry.drafts() { deadline.forget(digest_of(draft.text)) }
  }

  for held in @held {
    if held.missed_close is not none { deadline.forget(held.digest) }
  }
}

// Remembers the findings for the texts that each round asks about, and forgets the rest. `printed`
// has the poet's earlier drafts that a booklet may have.
pub fn Portfolio.renew_findings(edit self, printed: [[u8]], screen: Screen) {
  claim identical(self, Portfolio { ..old self, findings: @findings })

  current =
    @entries.filter_map(entry => if entry.is_withdrawn { none } else { entry.current.text[..] })
  @findings.renew(current + printed, @held.map(held => held.digest), screen)
}

// An accepted text is screened again whenever it's to be shown, since the secretary may have
// listed more of the poet's details.
pub fn Portfolio.is_cleared(self, text: [u8], screen: Screen) -> Bool {
  // Every doubt about a cleared text is one that the secretary has waived for that text.
  claim result == every doubt in @findings.about(text, screen) { @has_waived(text, doubt) }
  claim is_bulky(text) or result == every doubt in screen.doubts(text) { @has_waived(text, doubt) }

  @open_doubts(text, screen).is_empty()
}

fn Portfolio.open_doubts(self, text: [u8], screen: Screen) -> List<Doubt> {
  doubts = @findings.about(text, screen)
  if doubts.is_empty() { return [] }
  waived = @waived.get(digest_of(text)) else return doubts
  doubts.filter(doubt => not waived.has(doubt))
}

fn Portfolio.has_waived(self, text: [u8], doubt: Doubt) -> Bool {
  claim result == @waives(digest_of(text), doubt)

  @waived.get(digest_of(text)) is some(waived) and waived.has(doubt)
}

pub table Refusal | message: LogLine {
  needs_ruling    | "it may be a revision, so add --new or --revises ENTRY"
  already_sorted  | "it's already an entry, so leave out --new and --revises"
  no_such_entry   | "that poet has no such entry"
  not_a_draft     | "that file isn't one of several drafts of an entry"
}

// Waives the doubts about a text from `questions`, and any lateness. The next `take_in` accepts it.
pub fn Portfolio.approve(edit self, held: Held, ruling: Kinship?) {
  claim every digest: Text {
    every doubt: Doubt {
      @waives(digest, doubt)
        == ((old self).waives(digest, doubt)
          or (succeeds and digest == held.digest and held.doubts.has(doubt)))
    }
  }

  claim every digest: Text {
    if @lets_in(digest) {
      (old self).lets_in(digest) or (succeeds and digest == held.digest)
    }
  }

  if ruling is some(kinship) {
    is_late_draft = held.missed_close is not none
      and @entries.any(entry => entry.has_draft(draft => digest_of(draft.text) == held.digest))
    if is_late_draft or not @held.has(held) { fail Refusal.already_sorted }
    if kinship is :revises(position) and not 0 <= position < @entries.size {
      fail Refusal.no_such_entry
    }

    @rulings[held.digest] = kinship
  } else if not held.resembles.is_empty() {
    fail Refusal.needs_ruling
  }

  @waived.get_or_insert(held.digest, []).extend(held.doubts)
  if edit @deadline is some(deadline) and @held.has(held) {
    deadline.approve(held.digest)
    if not deadline.is_on_time(held.digest) { @renew_turn(held) }
  }
}

// Gives a late text a new turn, so that it becomes the judged one. What was sent after it and
// hasn't been approved moves too, and so is still the later draft if the entries are reopened.
fn Portfolio.renew_turn(edit self, approved: Held) {
  deadline = @deadline else return
  @held.sort_by(held => held.arrival)
  for edit held in @held {
    is_behind = held.arrival > approved.arrival and not deadline.approved.has(held.digest)
    if held.digest == approved.digest or is_behind {
      @arrivals += 1
      held.arrival = @arrivals
    }
  }
}

// Makes a new entry of a file that was mistaken for a draft. The other drafts keep the old entry,
// whose position is returned.
pub fn Portfolio.separate(edit self, file: Str) -> Position {
  position = @live_entry_named(file) else fail Refusal.not_a_draft
  var drafts = @entries[position].drafts()
  if drafts.count(each => not each.is_removed) < 2 { fail Refusal.not_a_draft }
  draft =
    drafts.remove(drafts.find_where(each => each.is_named(file)) else panic("it was just found"))
  @entries[position].set_drafts(drafts)
  @entries.push(Entry { current: draft })
  position
}

// With many fewer, a poet could search for a harmless text and a signed one that share a code.
const code_digits = 32

// Returns what the secretary types to approve this text. It changes with the text and with the
// reasons for holding it, so an approval can't apply to something that the secretary hasn't seen.
pub fn Held.code(self, poet: Str) -> Text {
  lateness = @missed_close.map(at => " after {at.ms()}") else ""
  copy digest_of("{poet}/{@digest} {@doubts} {@resembles}{lateness}").first_bytes(code_digits)
}

// Returns the texts that weren't accepted, and the entries that are no longer cleared.
pub fn Portfolio.questions(self, screen: Screen) -> List<Held> {
  var questions = copy @held
  for entry in @entries {
    Draft { file, text, arrival, .. } = entry.current
    if entry.is_withdrawn { continue }
    doubts = @open_doubts(text, screen)
    if not doubts.is_empty() {
      questions.push(Held { file, digest: digest_of(text), arrival, doubts })
    }
  }

  questions
}

// Returns the entry that has this text as one of its drafts.
pub fn Portfolio.position_of(self, text: [u8]) -> Position? {
  claim (result is not none) == any entry in @entries { entry.holds(text) }

  @entries.find_where(entry => entry.has_draft(draft => draft.text == text))
}

// Returns whether the upload has the text of a draft, or has overwritten one.
pub fn Portfolio.knows(self, upload: Upload) -> Bool {
  @has_text(upload.text) or @live_entry_named(upload.file) is not none
}

fn Portfolio.has_text(self, text: [u8]) -> Bool {
  claim result == any entry in @entries { entry.holds(text) }

  @position_of(text) is not none
}

fn Portfolio.is_entered(self, text: [u8]) -> Bool {
  @entries.any(entry => not entry.is_withdrawn and entry.has_draft(draft => draft.text == text))
}

// Gives each upload its turn. A text keeps its turn while it's held, so that it can't displace a
// later draft.
fn Portfolio.as_drafts(edit self, uploads: [Upload]) -> List<Draft> {
  claim identical(@entries, old @entries)
  claim every draft in result {
    any upload in uploads { upload.file == draft.file and upload.text == draft.text }
  }

  claim every upload in uploads {
    any draft in result { draft.text == upload.text }
  }

  var drafts = List<Draft>()
  for upload in uploads {
    digest = digest_of(upload.text)
    arrival = @held.first_where(held => held.digest == digest)?.arrival else @next_arrival()
    drafts.push(Draft { file: upload.file, text: upload.text, arrival })
  }

  drafts
}

// Returns when the entries were closed, if that makes this text late.
fn Portfolio.missed_close(self, digest: Str, has_other_reasons: Bool) -> Moment? {
  deadline = try @deadline
  if deadline.is_missed_by(digest, has_other_reasons) { deadline.at } else { none }
}

fn Portfolio.next_arrival(edit self) -> Int {
  @arrivals += 1
  @arrivals
}

fn Portfolio.live_entry_named(self, file: Str) -> Position? {
  @entries.find_where(entry => {
    not entry.is_withdrawn and entry.has_draft(draft => draft.is_named(file))
  })
}
