// Compares new texts with a poet's drafts. What's held is sorted again in every round, so the
// answers for bulky files are kept from one round to the next.
import ./bulk { digest_of, is_bulky }
import ./likeness { Fingerprint, Likeness }

// A text whose fingerprint is only taken if it's needed.
pub type Sample { text: List<u8>, pub readonly digest: Text, is_bulky: Bool, taken: Fingerprint? }

pub fn Sample.new(text: [u8]) -> Sample {
  Sample { text, digest: digest_of(text), is_bulky: is_bulky(text), taken: none }
}

fn Sample.fingerprint(edit self) -> edit Fingerprint {
  if @taken is none { @taken = Fingerprint(@text) }
  @taken else panic("it was just taken")
}

pub type Answers = Map<Text, Likeness>

// `answers` has those that were asked for in this round, and `earlier` those from the last.
pub type Matcher { earlier: Answers, pub readonly answers: Answers = Map() }

pub fn Matcher.new(take earlier: Answers) -> Matcher { Matcher { earlier } }

// Returns the poem's closest match with any of an entry's `drafts`, of which one has the `current`
// text.
pub fn Matcher.closest(
  edit self,
  edit poem: Sample,
  edit drafts: [Sample],
  current: [u8],
  is_new_file: Bool,
) -> Likeness {
  var best = Likeness.unrelated
  for edit draft in drafts {
    has_bulk = poem.is_bulky or draft.is_bulky
    var likeness = @answer(if has_bulk { "{poem.digest} {draft.digest}" } else { none }, () => {
      poem.fingerprint().likeness(draft.fingerprint())
    })

    if likeness is :same_poem and is_new_file {
      question = if has_bulk or is_bulky(current) {
        "{poem.digest} {draft.digest} {digest_of(current)}"
      } else {
        none
      }

      likeness = @answer(
        question,
        () => poem.fingerprint().likeness_as_new_file(draft.fingerprint(), current),
      )
    }

    match likeness {
      :same_poem => return :same_poem
      :related => best = :related
      :unrelated => {}
    }
  }

  best
}

// With no `question`, the answer isn't worth keeping.
fn Matcher.answer(edit self, question: Text?, work_out: fn() -> Likeness) -> Likeness {
  key = bulk.key_of(question else return work_out())
  likeness = @answers.get(key) else @earlier.get(key) else work_out()
  @answers[key] = likeness
  likeness
}
