// Compares new texts with a poet's drafts. What's held is compared again in every round, so the
// answers for bulky files are kept from one round to the next.
import ./analysis/likeness { Fingerprint, Likeness }
import ./bulk { Memo, Renewal, is_bulky, key_of }
import ./digest { digest_of }
import ./entry { Entry }
import ./kinship { Kinship }

// A text whose fingerprint is only taken if it's needed.
pub type Sample { text: List<u8>, pub readonly digest: Text, is_bulky: Bool, taken: Fingerprint? }

pub fn Sample.new(text: [u8]) -> Sample {
  Sample { text, digest: digest_of(text), is_bulky: is_bulky(text), taken: none }
}

fn Sample.fingerprint(edit self) -> edit Fingerprint {
  if @taken is none { @taken = Fingerprint(@text) }
  @taken else panic("it was just taken")
}

// `samples` has each entry's drafts.
pub type Matcher { samples: List<List<Sample>>, renewal: Renewal<Likeness> }

pub fn Matcher.new(entries: [Entry], take memo: Memo<Likeness>) -> Matcher {
  samples = entries.map(entry => entry.drafts().map(draft => Sample(draft.text)))
  Matcher { samples, renewal: Renewal(memo) }
}

// Keeps the matcher in step with the entries, when a text has been accepted.
pub fn Matcher.add(edit self, take sample: Sample, kinship: Kinship) {
  match kinship {
    :new_entry => @samples.push([sample])
    :revises(position) => @samples[position].push(sample)
  }
}

// Returns how alike the poem is to each entry.
pub fn Matcher.compare(
  edit self,
  edit poem: Sample,
  entries: [Entry],
  is_new_file: Bool,
) -> List<Likeness> {
  var likenesses = List<Likeness>()
  for position, entry in entries {
    edit drafts = @samples[position]
    likenesses.push(closest(edit poem, edit drafts, entry.current.text, is_new_file, edit @renewal))
  }

  likenesses
}

// Returns the answers to keep for the next round.
pub fn Matcher.finish(take self) -> Memo<Likeness> { @renewal.finish() }

// Returns the poem's closest match with any of an entry's `drafts`, of which one has the `current`
// text.
fn closest(
  edit poem: Sample,
  edit drafts: [Sample],
  current: [u8],
  is_new_file: Bool,
  edit renewal: Renewal<Likeness>,
) -> Likeness {
  var best = Likeness.unrelated
  for edit draft in drafts {
    has_bulk = poem.is_bulky or draft.is_bulky
    var question: Text? = if has_bulk { "{poem.digest} {draft.digest}" } else { none }
    var likeness =
      answer(edit renewal, question, () => poem.fingerprint().likeness(draft.fingerprint()))

    if likeness is :same_poem and is_new_file {
      if has_bulk or is_bulky(current) {
        question = "{poem.digest} {draft.digest} {digest_of(current)}"
      }

      likeness = answer(edit renewal, question, () => {
        poem.fingerprint().likeness_as_new_file(draft.fingerprint(), current)
      })
    }

    match likeness {
      :same_poem => return :same_poem
      :related => best = :related
      :unrelated => {}
    }
  }

  best
}

// With no `question`, the answer isn't worth keeping.
fn answer(
  edit renewal: Renewal<Likeness>,
  question: Text?,
  work_out: fn() -> Likeness,
) -> Likeness {
  renewal.answer(key_of(question else return work_out()), work_out)
}
