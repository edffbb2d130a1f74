// What becomes of a text that no entry has: it's a new entry or a revision, or else it's held.
part of portfolio

type Verdict = accept(Kinship) | hold(Held)

// What's held is decided again each time, so `drafts` has those texts too.
fn Portfolio.admit(edit self, drafts: [Draft], screen: Screen) {
  claim gains_only(old @entries, @entries, drafts.map(draft => draft.text))
  claim every text: List<u8> {
    if @has_text(text) and not (old self).has_text(text) { not @may_be_stray(text, drafts) }
  }

  claim if @deadline is not none { keeps_judged_texts(old self, @entries) }
  claim loses_no_judged_text(old @entries, @entries)
  claim takes_none_away(old @entries, @entries, drafts)

  // A text is only accepted as what the secretary ruled it to be, or on a guess that was sure.
  claim before Portfolio.accept(_, draft, kinship) {
    (old @rulings).get(digest_of(draft.text)) == kinship
      or (last guess_kinship returned :sure(guessed) and guessed == kinship)
  }

  @held.clear()
  remembered = replace(edit @likenesses, Map())
  if drafts.is_empty() { return }
  var matcher = Matcher(@entries, remembered)
  for draft in drafts {
    invariant gains_only(old @entries, @entries, drafts.map(each => each.text))
    invariant every text: List<u8> {
      if @has_text(text) and not (old self).has_text(text) { not @may_be_stray(text, drafts) }
    }

    // A draft is only accepted after the close if it was approved, and it displaces no other entry.
    invariant if @deadline is not none { keeps_judged_texts(old self, @entries) }
    invariant takes_none_away(old @entries, @entries, drafts)

    if @has_text(draft.text) { continue }  // It's a copy of one that was just accepted.

    var sample = Sample(draft.text)
    digest = digest_of(draft.text)
    guess: Guess = if @rulings.get(digest) is some(kinship) {
      :sure(kinship)
    } else {
      overwritten = @entry_overwritten_by(draft.file, digest)
      guess_kinship(matcher.compare(edit sample, @entries, overwritten is none), overwritten)
    }

    match @verdict(draft, digest, guess, drafts, screen) {
      :hold(held) => @held.push(held)
      :accept(kinship) => {
        _ = @rulings.swap_remove(digest)
        @accept(draft, kinship)
        matcher.add(sample, kinship)
      }
    }
  }

  @compare_ahead(drafts, edit matcher)
  @likenesses = matcher.finish()
}

// An entry that was in is still in, with the same current draft or else one of `drafts`.
spec fn takes_none_away(was: [Entry], now: [Entry], drafts: [Draft]) -> Bool {
  now.size >= was.size and every position, entry in was {
    entry.is_withdrawn
      or (not now[position].is_withdrawn
        and (now[position].current == entry.current or drafts.has(now[position].current)))
  }
}

// Returns the entry whose file the text has replaced, though that may have been renamed since.
fn Portfolio.entry_overwritten_by(self, file: Str, digest: Str) -> Position? {
  @live_entry_named(file) else @entries.find_where(entry => {
    not entry.is_withdrawn and entry.has_draft(draft => draft.overwritten_by.has(digest))
  })
}

// A draft is accepted if there's no doubt about it or about its kinship, and it isn't late.
fn Portfolio.verdict(
  self,
  draft: Draft,
  digest: Str,
  guess: Guess,
  drafts: [Draft],
  screen: Screen,
) -> Verdict {
  var doubts = @open_doubts(draft.text, screen)
  if @may_be_stray(draft.text, drafts) { doubts.push(:not_named_txt) }
  missed_close = @missed_close(digest, not doubts.is_empty() or guess is :unsure(_))
  is_free = doubts.is_empty() and missed_close is none
  held = Held { file: draft.file, digest, arrival: draft.arrival, doubts, missed_close }
  match guess {
    :sure(kinship) => if is_free { :accept(kinship) } else { :hold(held) }
    :unsure(resembles) => :hold(Held { ..held, resembles })
  }
}

// A new text may be a log or the like, unless one of the files that have it is named as a poem.
fn Portfolio.may_be_stray(self, text: [u8], drafts: [Draft]) -> Bool {
  not drafts.any(draft => is_named_txt(draft.file) and draft.text == text)
    and not @has_waived(text, :not_named_txt)
}

fn is_named_txt(file: Str) -> Bool { file.lower_ascii().ends_with(".txt") }

fn Portfolio.accept(edit self, draft: Draft, kinship: Kinship) {
  claim identical(@rulings, old @rulings)

  // A new entry never takes another's position, even a withdrawn one's.
  claim if kinship is :new_entry { @entries == old @entries + [Entry { current: draft }] }
  claim if kinship is :revises(revised) {
    @entries.size == (old @entries).size and every position, entry in old @entries {
      position == revised or @entries[position] == entry
    }
  }

  claim if kinship is :revises(revised) {
    @entries[revised].follows((old @entries)[revised], draft)
  }

  match kinship {
    :new_entry => @entries.push(Entry { current: draft })
    :revises(position) => @entries[position].add_draft(draft)
  }
}

// The next round compares each held text with the drafts that were accepted after it. For a bulky
// text that's slow, so the matcher learns those answers now, and a round with nothing new is quick.
fn Portfolio.compare_ahead(self, drafts: [Draft], edit matcher: Matcher) {
  is_all_held = @held.size == drafts.size
  if is_all_held or not drafts.any(draft => is_bulky(draft.text)) { return }
  for draft in drafts {
    if @has_text(draft.text) { continue }
    var sample = Sample(draft.text)
    is_new_file = @entry_overwritten_by(draft.file, sample.digest) is none
    _ = matcher.compare(edit sample, @entries, is_new_file)
  }
}
