// What the secretary is asked about, and what they decide.
part of portfolio

// Returns the texts that weren't accepted, and the entries that are no longer cleared.
pub fn Portfolio.questions(self, screen: Screen) -> List<Held> {
  var questions = copy @held
  for entry in @entries {
    Draft { file, text, arrival, .. } = entry.current
    if entry.is_withdrawn { continue }
    doubts = @open_doubts(text, screen)
    if not doubts.is_empty() {
      questions.push(Held { file, digest: digest_of(text), arrival, doubts })
    }
  }

  questions
}

// An accepted text is screened again whenever it's to be shown, since the secretary may have
// listed more of the poet's details.
pub fn Portfolio.is_cleared(self, text: [u8], screen: Screen) -> Bool {
  // Every doubt about a cleared text is one that the secretary has waived for that text.
  claim result == every doubt in @findings.about(text, screen) { @has_waived(text, doubt) }
  claim is_bulky(text) or result == every doubt in screen.doubts(text) { @has_waived(text, doubt) }

  @open_doubts(text, screen).is_empty()
}

fn Portfolio.open_doubts(self, text: [u8], screen: Screen) -> List<Doubt> {
  doubts = @findings.about(text, screen)
  if doubts.is_empty() { return [] }
  waived = @waived.get(digest_of(text)) else return doubts
  doubts.filter(doubt => not waived.has(doubt))
}

pub spec fn Portfolio.waives(self, digest: Str, doubt: Doubt) -> Bool {
  @waived.get(digest) is some(waived) and waived.has(doubt)
}

fn Portfolio.has_waived(self, text: [u8], doubt: Doubt) -> Bool {
  claim result == @waives(digest_of(text), doubt)

  @waived.get(digest_of(text)) is some(waived) and waived.has(doubt)
}

pub table Refusal | message: LogLine {
  needs_ruling    | "it may be a revision, so add --new or --revises ENTRY"
  already_sorted  | "it's already an entry, so leave out --new and --revises"
  no_such_entry   | "that poet has no such entry"
  not_a_draft     | "that file isn't one of several drafts of an entry"
}

pub Refusal is Shown {
  fn text(self) -> LogLine { @message }
}

// Waives the doubts about a text from `questions`, and any lateness. The next `take_in` accepts it.
pub fn Portfolio.approve(edit self, held: Held, ruling: Kinship?) {
  claim every digest: Text {
    every doubt: Doubt {
      @waives(digest, doubt)
        == ((old self).waives(digest, doubt)
          or (succeeds and digest == held.digest and held.doubts.has(doubt)))
    }
  }

  claim every digest: Text {
    if @lets_in(digest) {
      (old self).lets_in(digest) or (succeeds and digest == held.digest)
    }
  }

  if ruling is some(kinship) {
    is_late_draft = held.missed_close is not none
      and @entries.any(entry => entry.has_draft(draft => digest_of(draft.text) == held.digest))
    if is_late_draft or not @held.has(held) { fail Refusal.already_sorted }
    if kinship is :revises(position) and not 0 <= position < @entries.size {
      fail Refusal.no_such_entry
    }

    @rulings[held.digest] = kinship
  } else if not held.resembles.is_empty() {
    fail Refusal.needs_ruling
  }

  @waived.get_or_insert(held.digest, []).extend(held.doubts)
  if edit @deadline is some(deadline) and @held.has(held) {
    deadline.approve(held.digest)
    if not deadline.is_on_time(held.digest) { @renew_turn(held) }
  }
}

// A text stays held from its approval until its folder is next taken in.
fn Portfolio.has_approved(self, held: Held) -> Bool {
  held.doubts.all(doubt => @waived.get(held.digest)?.has(doubt) == true)
    and (held.resembles.is_empty() or @rulings.has(held.digest))
}

// Makes a new entry of a file that was mistaken for a draft. The other drafts keep the old entry,
// whose position is returned.
pub fn Portfolio.separate(edit self, file: Str) -> Position {
  position = @live_entry_named(file) else fail Refusal.not_a_draft
  var drafts = @entries[position].drafts()
  if drafts.count(each => not each.is_removed) < 2 { fail Refusal.not_a_draft }
  draft =
    drafts.remove(drafts.find_where(each => each.is_named(file)) else panic("it was just found"))
  @entries[position].set_drafts(drafts)
  @entries.push(Entry { current: draft })
  position
}
