// The close of the entries, and which of one poet's texts may still get in after it.
import bytes { Bytes }

// Texts are known by their digests.
pub type Deadline {
  pub readonly at: Moment,
  on_time: Set<Text> = Set(),                // what was held at the close, until its reasons lapse
  pub readonly approved: Set<Text> = Set(),  // what has been approved, until it gets in
}

pub Deadline is Bytes

pub fn Deadline.new(at: Moment, held: [Text] = [], approved: [Text] = []) -> Deadline {
  Deadline { at, on_time: Set.of(held), approved: Set.of(approved) }
}

// `has_other_reasons` says whether the text would be held if the entries were open.
pub fn Deadline.is_missed_by(self, digest: Str, has_other_reasons: Bool) -> Bool {
  not @approved.has(digest) and not (has_other_reasons and @is_on_time(digest))
}

pub fn Deadline.is_on_time(self, digest: Str) -> Bool { @on_time.has(digest) }

pub fn Deadline.approve(edit self, digest: Str) { @approved.add(digest) }

// Makes the text like any other that comes after the close.
pub fn Deadline.forget(edit self, digest: Str) {
  _ = @on_time.swap_remove(digest)
  _ = @approved.swap_remove(digest)
}

pub fn Deadline.has_exceptions(self) -> Bool { not (@on_time.is_empty() and @approved.is_empty()) }
