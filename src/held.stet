// A text that's waiting for the secretary, and the code by which they approve it.
import ./analysis/screening { Doubt }
import ./digest { digest_of }
import ./entry { Position }

// `resembles` has the entries that it may or may not revise, and is empty if that's clear.
pub data Held {
  file: Text,
  digest: Text,
  arrival: Int,
  doubts: List<Doubt>,
  resembles: List<Position> = [],
  missed_close: Moment? = none,  // when the entries were closed, if it's late
}

// With many fewer, a poet could search for a harmless text and a signed one that share a code.
const code_digits = 32

// Returns what the secretary types to approve this text. It changes with the text and with the
// reasons for holding it, so an approval can't apply to something that the secretary hasn't seen.
pub fn Held.code(self, poet: Str) -> Text {
  lateness = @missed_close.map(at => " after {at.ms()}") else ""
  copy digest_of("{poet}/{@digest} {@doubts} {@resembles}{lateness}").first_bytes(code_digits)
}
