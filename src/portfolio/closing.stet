// Closing the entries, and holding what comes after that.
part of portfolio

// The secretary has approved this text, and it may get in though the entries are closed.
pub spec fn Portfolio.lets_in(self, digest: Str) -> Bool {
  @deadline is some(deadline) and deadline.approved.has(digest)
}

// Each judged text is one that its entry already had as such, or one that the secretary has let in.
pub spec fn keeps_judged_texts(was: Portfolio, now: [Entry]) -> Bool {
  every position, entry in now {
    not entry.has_judged_text()
      or was.lets_in(digest_of(entry.current.text))
      or (position < was.entries.size
        and was.entries[position].has_judged_text()
        and was.entries[position].current.text == entry.current.text)
  }
}

spec fn loses_no_judged_text(was: [Entry], now: [Entry]) -> Bool {
  now.size >= was.size and every position, entry in was {
    if entry.has_judged_text() { now[position].has_judged_text() }
  }
}

pub fn Portfolio.close(edit self, now: Moment) {
  claim @deadline?.at == now

  // No entry is added, changed or taken away, and just those that aren't withdrawn are judged.
  claim @entries.size == (old @entries).size and every position, was in old @entries {
    @entries[position] == Entry { ..was, was_withdrawn_after_close: false }
  }

  // An earlier approval only counts for a text that's still held, and was on time.
  claim every digest: Text {
    if @lets_in(digest) {
      any held in old @held {
        held.digest == digest and held.missed_close is none and (old self).has_approved(held)
      }
    }
  }

  on_time = @held.filter(held => held.missed_close is none)
  approved = on_time.filter(held => @has_approved(held))
  @deadline = Deadline(now, on_time.map(held => held.digest), approved.map(held => held.digest))
  for edit entry in @entries { entry.was_withdrawn_after_close = false }

  // A folder that hasn't been read since an earlier close mustn't keep the codes from that one.
  for edit held in @held {
    if held.missed_close is not none { held.missed_close = now }
  }
}

pub fn Portfolio.reopen(edit self) { @deadline = none }

// Returns when the entries were closed, if that makes this text late.
fn Portfolio.missed_close(self, digest: Str, has_other_reasons: Bool) -> Moment? {
  deadline = try @deadline
  if deadline.is_missed_by(digest, has_other_reasons) { deadline.at } else { none }
}

// Holds the accepted drafts that only the close keeps from being judged. `returned` has those of
// withdrawn entries.
fn Portfolio.hold_late_drafts(edit self, returned: [Draft], uploads: [Upload], screen: Screen) {
  claim identical(self, Portfolio { ..old self, held: @held })

  missed_close = @deadline?.at else return
  var late = returned.filter(draft => not @is_entered(draft.text))
  for entry in @entries {
    if entry.is_withdrawn or not entry.current.is_removed { continue }
    next = entry.earlier.last() else continue
    if next.is_among(uploads) { late.push(next) }
  }

  for draft in late {
    Draft { file, text, arrival, .. } = draft
    doubts = @open_doubts(text, screen)
    @held.push(Held { file, digest: digest_of(text), arrival, doubts, missed_close })
  }
}

// Gives a late text a new turn, so that it becomes the judged one. What was sent after it and
// hasn't been approved moves too, and so is still the later draft if the entries are reopened.
fn Portfolio.renew_turn(edit self, approved: Held) {
  deadline = @deadline else return
  @held.sort_by(held => held.arrival)
  for edit held in @held {
    is_behind = held.arrival > approved.arrival and not deadline.approved.has(held.digest)
    if held.digest == approved.digest or is_behind {
      @arrivals += 1
      held.arrival = @arrivals
    }
  }
}

// An approval lets a text in once, and a text that has become late stays late.
fn Portfolio.end_exceptions(edit self) {
  claim identical(@entries, old @entries)

  edit deadline = @deadline else return
  if not deadline.has_exceptions() { return }
  for entry in @entries {
    if entry.is_withdrawn { continue }
    for draft in entry.drafts() { deadline.forget(digest_of(draft.text)) }
  }

  for held in @held {
    if held.missed_close is not none { deadline.forget(held.digest) }
  }
}
