// One poem and its drafts, and what becomes of it as those come and go.
import ./deadline { Deadline }
import ./digest { digest_of }

// A file in the poet's folder.
pub data Upload { file: Text, text: List<u8> }

// A text that was accepted. A text that the poet sent later has a higher `arrival`.
// After the close, a judged draft can outlast its file, and then has no hold on that name.
pub data Draft {
  file: Text,
  text: List<u8>,
  arrival: Int,
  is_removed: Bool = false,
  overwritten_by: List<Text> = [],  // the digests of the held texts that were read from its file
}

pub fn Draft.is_named(self, file: Str) -> Bool { @file == file and not @is_removed }

pub fn Draft.is_among(self, uploads: [Upload]) -> Bool {
  uploads.any(upload => upload.text == @text)
}

// `undecided` names the files whose texts are held or can't be read.
pub fn Draft.stands(self, uploads: [Upload], undecided: [Text]) -> Bool {
  undecided.any(file => @is_named(file)) or @is_among(uploads)
}

pub spec fn Draft.has_trace(self, uploads: [Upload], unread: [Text]) -> Bool {
  unread.has(@file) or uploads.any(upload => upload.text == @text or upload.file == @file)
}

// Where an entry is in its portfolio.
pub type Position = Size

// A poem. A withdrawn one keeps its last drafts, so that they're known again if they come back.
pub data Entry {
  current: Draft,
  earlier: List<Draft> = [],
  is_withdrawn: Bool = false,
  was_withdrawn_after_close: Bool = false,  // so that `current` is still its judged text
}

// While the entries are closed, this is true of every entry that the judges have or may get back.
pub spec fn Entry.has_judged_text(self) -> Bool { not @is_withdrawn or @was_withdrawn_after_close }

pub spec fn Entry.holds(self, text: [u8]) -> Bool {
  @current.text == text or any draft in @earlier { draft.text == text }
}

// Oldest first.
pub fn Entry.drafts(self) -> List<Draft> { @earlier + [@current] }

pub fn Entry.has_draft(self, test: fn(Draft) -> Bool) -> Bool {
  test(@current) or @earlier.any(test)
}

// The entry is in, and its current draft is the new one or else the one that it already had.
pub spec fn Entry.follows(self, was: Entry, added: Draft) -> Bool {
  not @is_withdrawn and (@current == added or (not was.is_withdrawn and @current == was.current))
}

pub fn Entry.add_draft(edit self, draft: Draft) {
  claim @follows(old self, draft)
  claim every text: List<u8> {
    if @holds(text) { (old self).holds(text) or text == draft.text }
  }

  if @is_withdrawn {
    self = Entry { current: draft }
  } else if draft.arrival >= @current.arrival {
    @earlier.push(replace(edit @current, draft))
  } else {
    @earlier.push(draft)
    @earlier.sort_by(each => each.arrival)
  }
}

pub fn Entry.set_drafts(edit self, take drafts: List<Draft>) {
  claim every text: List<u8> {
    if @holds(text) {
      (old self).holds(text) or any draft in old drafts { draft.text == text }
    }
  }

  claim (old drafts).is_empty() or (not @is_withdrawn and (old drafts).has(@current))

  @is_withdrawn = drafts.is_empty()
  drafts.sort_by(draft => draft.arrival)
  @current = drafts.pop() else return
  @earlier = drafts
}

// A withdrawn entry is back if any of its drafts is. Those take new turns, like any that arrive.
pub fn Entry.bring_back(edit self, arrived: [Draft]) {
  claim every text: List<u8> {
    if @holds(text) { (old self).holds(text) }
  }

  claim if arrived.any(draft => draft.text == (old @current).text) {
    not @is_withdrawn and arrived.any(draft => draft.text == @current.text)
  }

  @set_drafts(@drafts().filter_map(had => arrived.first_where(draft => draft.text == had.text)))
}

// After the close, it's only back if its judged text is, or one that the secretary has approved.
// The other drafts keep their old turns.
pub fn Entry.bring_back_after_close(edit self, arrived: [Draft], deadline: Deadline) {
  claim every text: List<u8> {
    if @holds(text) { (old self).holds(text) }
  }

  claim self == old self or not @is_withdrawn
  claim self == old self
    or deadline.approved.has(digest_of(@current.text))
    or (old @was_withdrawn_after_close and @current.text == (old @current).text)
  claim if old @was_withdrawn_after_close
      and arrived.any(draft => draft.text == (old @current).text) {
    not @is_withdrawn and arrived.any(draft => draft.text == @current.text)
  }

  back = @drafts().filter_map(had => {
    draft = try arrived.first_where(each => each.text == had.text)
    Draft { ..draft, arrival: had.arrival }
  })

  approved = arrived.filter(draft => {
    @has_draft(had => had.text == draft.text) and deadline.approved.has(digest_of(draft.text))
  })

  judged = approved.max_by(draft => draft.arrival)
    else back.first_where(draft => @was_withdrawn_after_close and draft.text == @current.text)
    else return
  self = Entry { current: judged, earlier: back.filter(draft => draft.text != judged.text) }
}

pub fn Entry.drop_missing_drafts(
  edit self,
  uploads: [Upload],
  undecided: [Text],
  deadline: read Deadline?,
) {
  claim @is_withdrawn
    or @current.stands(uploads, undecided)
    or (deadline is not none and any draft in @earlier { draft.stands(uploads, undecided) })
  claim if (old @current).is_among(uploads) { @is_withdrawn == old @is_withdrawn }
  claim if deadline is not none { @has_judged_text() == (old self).has_judged_text() }
  claim if deadline is some(closed) and @has_judged_text() {
    @current.text == (old @current).text or closed.approved.has(digest_of(@current.text))
  }

  claim every text: List<u8> {
    if @holds(text) { (old self).holds(text) }
  }

  if @is_withdrawn { return }
  var left = @earlier.filter(draft => draft.stands(uploads, undecided))
  if not @current.stands(uploads, undecided) {
    next = left.last() else {
      @is_withdrawn = true
      @was_withdrawn_after_close = deadline is not none
      return
    }

    if deadline is some(closed) and not closed.approved.has(digest_of(next.text)) {
      @current.is_removed = true
    } else {
      @current = left.remove(left.size - 1)
    }
  }

  @earlier = left
}
